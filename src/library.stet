// The saved manuscripts. Positions count from 0 here, and only the protocol counts notes from 1.
import server/saved_state
import server/store
import ./names { Name }
import ./notes { Note }
import ./refusal { Refusal }
import ./tracking { Change }

// Notes are saved in pages, so that a change doesn't rewrite a whole manuscript.
const page_size = 64
const max_pages = 160_000  // That's about ten million notes.

pub data Manuscript { size: Size = 0, is_finished: Bool = false }

// A manuscript's last page is never full, so it may be empty.
data Page { notes: List<Note> = [], revision: Int = 1 }

data PageIndexes { revision: store.Index<Int> }

PageIndexes is store.Indexes<(Name, Int), Page> {
  fn add_keys(edit self, _key: (Name, Int), page: Page) { @revision.add(page.revision) }
}

// Each page that's written takes the library's next revision, which is how scholars find it.
pub type Library {
  pub readonly revision: Int = 1,
  manuscripts: store.Table<Name, Manuscript> = store.Table(max_rows: max_pages),
  pages: store.Table<(Name, Int), Page, store.InMemory, PageIndexes> =
    store.Table(max_rows: max_pages),
}

pub Library is store.Tables

pub Library is saved_state.Stored {
  fn rules(before: Library, after: Library, edit tx: saved_state.Tx) {
    are_announced = after.pages.all_changes(before.pages, (_, _, written) => {
      page = written else return true
      before.revision < page.revision <= after.revision
    })

    tx.guard_rule("a page that changes gets a new revision", are_announced)
  }
}

pub const database = saved_state.Database<Library>.new()

pub fn Library.new() -> Library { Library {} }

// ## Reading

pub fn Library.manuscript(self, name: Name) -> Manuscript {
  @manuscripts.get(name) else fail Refusal.missing
}

// Returns the notes from `start` up to `end`, all of which have to exist.
pub fn Library.notes(self, name: Name, start: Size, end: Size) -> List<Note> {
  var found = List<Note>()
  first_page = start / page_size
  for row in @pages.all().from((name, first_page)).through((name, end / page_size)) {
    found.extend(row.value().notes)
  }

  skipped = first_page * page_size
  copy found[start - skipped..end - skipped]
}

// Returns what has changed in each manuscript since a revision. Since 0, that's everything.
pub fn Library.changes_since(self, revision: Int) -> Map<Name, Change> {
  var changes = Map<Name, Change>()
  for (name, number) in @pages.all_by(it => it.revision).after(revision).keys() {
    manuscript = @manuscripts.get(name) else panic("a page belongs to a manuscript")
    start = number * page_size
    end = min(start + page_size, manuscript.size)
    changes[name] = Change {
      start: min(start, changes.get(name)?.start else start),
      end: max(end, changes.get(name)?.end else end),
      size: manuscript.size,
      is_finished: manuscript.is_finished,
    }
  }

  changes
}

// ## Writing

// Adds notes at the end of a manuscript, or begins a new one, and returns its new size. The scribe
// says where that end is, so that a message that's sent twice can't be added twice.
pub fn Library.append(edit self, name: Name, position: Size, added: [Note]) -> Size {
  manuscript = @manuscripts.get(name) else Manuscript {}
  if manuscript.is_finished { fail Refusal.finished }
  if position != manuscript.size { fail Refusal.next(manuscript.size + 1) }

  size = position + added.size
  new_pages = size / page_size + 1 - @pages.count_under(name)
  if @pages.size() + new_pages > max_pages { fail Refusal.full }

  tail = @page(name, position / page_size) + added
  for i in 0..=tail.size / page_size {
    @put_page(name, position / page_size + i, tail[i * page_size..].first_items(page_size))
  }

  @manuscripts.put(name, Manuscript { size })
  size
}

// Replaces notes that are already there, even in a finished manuscript, and returns its size.
pub fn Library.correct(edit self, name: Name, position: Size, corrected: [Note]) -> Size {
  size = @manuscript(name).size
  if position + corrected.size > size { fail Refusal.number }

  for i, note in corrected {
    number = (position + i) / page_size
    var page = @page(name, number)
    page[(position + i) % page_size] = note
    @put_page(name, number, page)
  }

  size
}

// Removes the notes from `position` on, so that they can be typed again, and returns the new size.
// The manuscript is no longer finished.
pub fn Library.erase(edit self, name: Name, position: Size) -> Size {
  if position > @manuscript(name).size { fail Refusal.number }

  last = position / page_size
  for key in @pages.all().under(name).after((name, last)).keys() { @pages.remove(key) }
  @put_page(name, last, @page(name, last)[..position % page_size])
  @manuscripts.put(name, Manuscript { size: position, is_finished: false })
  position
}

// Says that no notes will follow, so that matches near the end needn't wait. Returns the size.
pub fn Library.finish(edit self, name: Name) -> Size {
  size = @manuscript(name).size
  @manuscripts.put(name, Manuscript { size, is_finished: true })

  // Scholars only look at pages that have a new revision.
  last = size / page_size
  @put_page(name, last, @page(name, last))
  size
}

// A page that hasn't been written yet has no notes.
fn Library.page(self, name: Name, number: Int) -> List<Note> {
  @pages.get((name, number))?.notes else []
}

fn Library.put_page(edit self, name: Name, number: Int, notes: [Note]) {
  @revision += 1
  @pages.put((name, number), Page { notes, revision: @revision })
}
