// The saved manuscripts, and how to read them. Positions count from 0 here, and only the protocol
// counts notes from 1.
import server/saved_state
import server/store
import ./names { Name }
import ./notes { Note }
import ./phrases { Phrase }
import ./refusal { Refusal }
import ./shelves { Shelves }
import ./tracking { Change, Melodies }
import ./verdicts { Reading }

part library/definitions, library/writes, proofs/library

// Notes are saved in pages, so that a change doesn't rewrite a whole manuscript.
const page_size = 64
const max_pages = 160_000  // That's about ten million notes.

// `version` counts the writes to a manuscript. One that was saved without a version starts at 1.
pub data Manuscript {
  size: Size = 0,
  is_finished: Bool = false,
  version: Int = 1,
  is_free: Bool = false,  // No manuscript has this name now.
}

// A manuscript that hasn't been begun is like an empty one. A name that a rename frees is the same,
// but keeps a version, so that a late write can't act on the next manuscript to have that name.
const not_begun: Manuscript = Manuscript { version: 0, is_free: true }

// A manuscript's last page is never full, so it may be empty.
data Page { notes: List<Note> = [], revision: Int = 1 }

data PageIndexes { revision: store.Index<Int> }

PageIndexes is store.Indexes<(Name, Int), Page> {
  fn add_keys(edit self, _key: (Name, Int), page: Page) { @revision.add(page.revision) }
}

// Each page that's written takes the library's next revision, which is how scholars find it. A
// page's key is its shelf and its number.
pub type Library {
  pub readonly revision: Int = 1,
  manuscripts: store.Table<Name, Manuscript> = store.Table(max_rows: max_pages),
  pages: store.Table<(Name, Int), Page, store.InMemory, PageIndexes> =
    store.Table(max_rows: max_pages),
  pub readonly shelves: Shelves = Shelves(),
}

pub Library is store.Tables

pub Library is saved_state.Stored {
  fn rules(before: Library, after: Library, edit tx: saved_state.Tx) {
    are_announced = after.pages.all_changes(before.pages, (_, _, written) => {
      page = written else return true
      before.revision < page.revision <= after.revision
    })

    are_counted = after.manuscripts.all_changes(before.manuscripts, (name, was, now) => {
      counted = now else return false
      next = (was?.version else 0) + 1
      is_new_name =
        not counted.is_free and after.shelves.shelf_of(name) != before.shelves.shelf_of(name)
      counted.version == next or (is_new_name and counted.version > next)
    })

    tx.guard_rule("a page that changes gets a new revision", are_announced)
    tx.guard_rule("a manuscript that changes gets its next version", are_counted)
    if not tx.skips_proof {
      proved require if before.is_valid() { after.is_valid() and after.follows(before) }
      proved require if before.shelves.is_valid() {
        after.shelves.is_valid() and after.repeats_no_version_of(before)
      }
    }
  }
}

pub const database = saved_state.Database<Library>.new()

pub fn Library.new() -> Library { Library {} }

// ## Reading

// Unlike `manuscript`, this has an answer for a name that's free.
fn Library.entry(self, name: Name) -> Manuscript { @manuscripts.get(name) else not_begun }

pub fn Library.manuscript(self, name: Name) -> Manuscript {
  found = @entry(name)
  if found.is_free { fail Refusal.missing }
  found
}

pub fn Library.version(self, name: Name) -> Int { @entry(name).version }

// Returns the notes from `start` up to `end`, all of which have to exist.
pub fn Library.notes(self, name: Name, start: Size, end: Size) -> List<Note> {
  claim if @is_valid() and start <= end <= @state_of(name).size {
    result == @melody(name)[start..end]
  }

  var found = List<Note>()
  first_page = start / page_size
  for number in first_page..end / page_size + 1 {
    invariant if @is_valid() and start <= end <= @state_of(name).size {
      found == @melody(name)[first_page * page_size..min(number * page_size, @state_of(name).size)]
    }

    found.extend(@page(name, number))
  }

  skipped = first_page * page_size
  copy found[start - skipped..end - skipped]
}

// Returns what has changed in each manuscript since a revision, by the name that it has now. Since
// 0, that's everything. Both names of a rename are listed, even if no note has changed.
pub fn Library.changes_since(self, revision: Int) -> Map<Name, Change> {
  claim every earlier: Library {
    if @is_valid() and earlier.is_valid() and @follows(earlier) and earlier.revision == revision {
      every name: Name { @has_changed_by(earlier, name, result.get(name)) }
    }
  } by {
    prove every name: Name { @has_changed_by(earlier, name, result.get(name)) } by {
      changes_are_covered(self, earlier, name, result.get(name))
    }
  }

  var changes = Map<Name, Change>()
  keys = @pages.all_by(it => it.revision).after(revision).keys()
  prove every name: Name {
    every number: Int {
      if @is_newer(name, number, revision) { keys.has((@shelves.shelf_of(name), number)) }
    }
  }

  for at, (shelf, number) in keys {
    invariant every key in keys[..at] {
      owner = @shelves.name_on(key.0)
      @covers_page(changes.get(owner), owner, key.1)
    }

    invariant every other, change in changes { @fits(change, other) }

    name = @shelves.name_on(shelf)
    manuscript = @manuscripts.get(name) else panic("a page belongs to a manuscript")
    start = number * page_size
    end = min(start + page_size, manuscript.size)
    changes[name] = Change {
      start: min(start, changes.get(name)?.start else start),
      end: max(end, changes.get(name)?.end else end),
      size: manuscript.size,
      is_finished: manuscript.is_finished,
    }
  }

  prove every name: Name {
    if @shelves.is_valid() { @covers_newer_pages(changes.get(name), name, revision) }
  }

  changes
}

// How many of an earlier library's pages have been rewritten or removed since. Whoever holds on to
// that library keeps those in memory.
pub fn Library.pages_lost_since(self, earlier: Library) -> Int {
  earlier.pages.size() - @pages.all_by(it => it.revision).through(earlier.revision).count()
}

// A page that hasn't been written yet has no notes.
fn Library.page(self, name: Name, number: Int) -> List<Note> {
  @pages.get((@shelves.shelf_of(name), number))?.notes else []
}
