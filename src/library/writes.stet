// The writes that scribes make. Each is checked in full before it changes anything.
part of library

pub type Write =
  | append(position: Size, notes: List<Note>)
  | correct(position: Size, notes: List<Note>)
  | erase(position: Size)
  | finish
  | rename(new_name: Name)

// Makes a scribe's write, and returns the manuscript's size. If there's a `version`, the write is
// only for that version of the manuscript.
pub fn Library.write(edit self, name: Name, version: Int?, write: Write) -> Size {
  spec current = (old self).state_of(name).version
  claim (fails Refusal.stale(_)) == (version is not none and version != current)
  claim if fails Refusal.stale(reported) { reported == current }
  claim if fails { identical(self, old self) }
  claim if succeeds {
    match write {
      :rename(new_name) => @has_counted_rename(old self, name, new_name)
      else => @has_counted_write(old self, name)
    }
  }

  claim if (old self).is_valid() { @is_valid() and @follows(old self) }

  // However late or often a write arrives, it only changes the manuscript that its scribe saw.
  claim every seen: Library {
    if succeeds
        and version == seen.state_of(name).version
        and (old self).repeats_no_version_of(seen) {
      (old self).is_untouched(seen, name)
    }
  }

  @check_version(name, version)
  match write {
    :append(position, added) => @append(name, position, added)
    :correct(position, corrected) => @correct(name, position, corrected)
    :erase(position) => @erase(name, position)
    :finish => @finish(name)
    :rename(new_name) => @rename(name, new_name)
  }
}

fn Library.check_version(self, name: Name, version: Int?) {
  if version is some(given) and given != @version(name) { fail Refusal.stale(@version(name)) }
}

// Adds notes at the end of a manuscript, or begins a new one, and returns its new size. The scribe
// says where that end is, so that a message that's sent twice can't be added twice.
pub fn Library.append(edit self, name: Name, position: Size, added: [Note]) -> Size {
  claim if (old self).is_valid() and succeeds {
    @is_valid() and @follows(old self) and @melody(name) == (old self).melody(name) + added
  }

  claim if succeeds {
    @has_counted_write(old self, name)
      and @state_of(name).size == result
      and not @state_of(name).is_finished
  }

  // Notes are only added where the scribe says, so a message that has been saved is refused.
  claim if succeeds { position == (old self).state_of(name).size }
  claim if position == (old self).state_of(name).size
      and not (old self).state_of(name).is_finished {
    succeeds or fails Refusal.full
  }

  claim if fails { identical(self, old self) and not (fails Refusal.stale(_)) }

  manuscript = @entry(name)
  if manuscript.is_finished { fail Refusal.finished }
  if position != manuscript.size { fail Refusal.next(manuscript.size + 1) }

  size = position + added.size
  new_pages = size / page_size + 1 - @pages.count_under(@shelves.shelf_of(name))
  if @pages.size() + new_pages > max_pages { fail Refusal.full }

  tail = @page(name, position / page_size) + added
  for i in 0..tail.size / page_size + 1 {
    invariant identical(@manuscripts, old @manuscripts) and @differs_only_in(old self, name)
    invariant @revision >= old @revision
    invariant every number: Int {
      at = number - position / page_size
      if 0 <= at < i {
        @page_of(name, number) is some(page)
          and old @revision < page.revision <= @revision
          and page.notes == tail[at * page_size..min((at + 1) * page_size, tail.size)]
      } else {
        @page_of(name, number) == (old self).page_of(name, number)
      }
    }

    @put_page(name, position / page_size + i, tail[i * page_size..].first_items(page_size))
  }

  @put_next_version(name, size, is_finished: false)
  size
}

// Replaces notes that are already there, even in a finished manuscript, and returns its size.
pub fn Library.correct(edit self, name: Name, position: Size, corrected: [Note]) -> Size {
  spec was = (old self).melody(name)
  claim if (old self).is_valid() and succeeds {
    @is_valid()
      and @follows(old self)
      and @melody(name) == was[..position] + corrected + was[position + corrected.size..]
  }

  claim if succeeds {
    @has_counted_write(old self, name)
      and @has_same_end(old self, name)
      and @state_of(name).size == result
  }

  claim succeeds == ((old self).has(name) and position + corrected.size <= was.size)
  claim if fails { identical(self, old self) and not (fails Refusal.stale(_)) }

  Manuscript { size, is_finished, .. } = @manuscript(name)
  if position + corrected.size > size { fail Refusal.number }

  for i, note in corrected {
    invariant if (old self).is_valid() { @is_valid() and @has_renewed_pages(old self) }
    invariant every at in 0..size {
      @note_at(name, at)
        == if position <= at < position + i {
          corrected[at - position]
        } else {
          (old self).note_at(name, at)
        }
    }

    number = (position + i) / page_size
    var page = @page(name, number)
    page[(position + i) % page_size] = note
    @put_page(name, number, page)
  }

  @put_next_version(name, size, is_finished)
  size
}

// Removes the notes from `position` on, so that they can be typed again, and returns the new size.
// The manuscript is no longer finished.
pub fn Library.erase(edit self, name: Name, position: Size) -> Size {
  claim if (old self).is_valid() and succeeds {
    @is_valid() and @follows(old self) and @melody(name) == (old self).melody(name)[..position]
  }

  claim if succeeds {
    @has_counted_write(old self, name)
      and @state_of(name).size == result
      and not @state_of(name).is_finished
  }

  claim succeeds == ((old self).has(name) and position <= (old self).state_of(name).size)
  claim if fails { identical(self, old self) and not (fails Refusal.stale(_)) }

  size = position + @notes_to_erase(name, position)
  (shelf, last) = (@shelves.shelf_of(name), position / page_size)
  for removed in last + 1..size / page_size + 1 {
    invariant identical(@manuscripts, old @manuscripts) and @revision == old @revision
    invariant every other: Name {
      every number: Int {
        @pages.row((other, number))
          == if other == shelf and last < number < removed {
            none
          } else {
            (old @pages).row((other, number))
          }
      }
    }

    @pages.remove((shelf, removed))
  }

  @put_page(name, last, @page(name, last)[..position % page_size])
  @put_next_version(name, position, is_finished: false)
  position
}

fn Library.notes_to_erase(self, name: Name, position: Size) -> Size {
  Size.of(@manuscript(name).size - position) else fail Refusal.number
}

// About how much memory the store needs for an erasure, by measurement. It keeps several copies of
// each removed page's key until the change is saved. An erasure that would be refused needs none.
pub fn Library.bytes_to_erase(self, name: Name, version: Int?, position: Size) -> Int {
  erased = {
    @check_version(name, version)
    @notes_to_erase(name, position)
  } catch Refusal(_) {
    return 0
  }

  erased / page_size * (280 + 5 * @shelves.shelf_of(name).size)
}

// Says that no notes will follow, so that matches near the end needn't wait. Returns the size.
pub fn Library.finish(edit self, name: Name) -> Size {
  claim if (old self).is_valid() and succeeds {
    @is_valid() and @follows(old self) and @melody(name) == (old self).melody(name)
  }

  claim if succeeds {
    @has_counted_write(old self, name)
      and @state_of(name).size == result
      and @state_of(name).is_finished
  }

  claim succeeds == (old self).has(name)
  claim if fails { identical(self, old self) and not (fails Refusal.stale(_)) }

  size = @manuscript(name).size
  @put_next_version(name, size, is_finished: true)
  @renew_last_page(name, size)
  size
}

// Gives a manuscript a name that's free, and returns its size. This takes the same time and room
// however long it is. The old name is left with the new one's shelf, which has one empty page.
pub fn Library.rename(edit self, name: Name, new_name: Name) -> Size {
  spec was = (old self).state_of(name)
  claim if (old self).is_valid() and succeeds {
    @is_valid()
      and @follows(old self)
      and @melody(new_name) == (old self).melody(name)
      and @melody(name).size == 0
  }

  claim if succeeds {
    @has_counted_rename(old self, name, new_name)
      and @has(new_name)
      and not @has(name)
      and @state_of(new_name).is_finished == was.is_finished
      and result == was.size
  }

  // No manuscript is lost, either by having another put in its place or as a side effect.
  claim every kept: Name {
    if (old self).is_valid() and kept != name and (old self).has(kept) {
      @state_of(kept) == (old self).state_of(kept) and @melody(kept) == (old self).melody(kept)
    }
  }

  claim (fails Refusal.missing) == not (old self).has(name)
  claim (fails Refusal.exists) == ((old self).has(name) and (old self).has(new_name))
  claim if (old self).has(name) and not (old self).has(new_name) { succeeds or fails Refusal.full }
  claim if fails { identical(self, old self) and not (fails Refusal.stale(_)) }

  manuscript = @manuscript(name)
  target = @entry(new_name)
  if not target.is_free { fail Refusal.exists }
  if not @manuscripts.has(new_name) and @pages.size() >= max_pages { fail Refusal.full }

  // Neither the manuscript nor its new name has had this version before.
  version = max(manuscript.version, target.version) + 1
  @manuscripts.put(new_name, Manuscript { ..manuscript, version })
  @manuscripts.put(name, Manuscript { ..not_begun, version: manuscript.version + 1 })

  @shelves.swap(name, new_name)
  @renew_last_page(name, 0)
  @renew_last_page(new_name, manuscript.size)
  manuscript.size
}

fn Library.put_next_version(edit self, name: Name, size: Size, is_finished: Bool) {
  @manuscripts.put(name, Manuscript { size, is_finished, version: @version(name) + 1 })
}

fn Library.put_page(edit self, name: Name, number: Int, notes: [Note]) {
  @revision += 1
  @pages.put((@shelves.shelf_of(name), number), Page { notes, revision: @revision })
}

// Scholars only look at pages that have a new revision.
fn Library.renew_last_page(edit self, name: Name, size: Size) {
  last = size / page_size
  @put_page(name, last, @page(name, last))
}
