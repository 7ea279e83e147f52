// What the pages stand for, in the terms that the library's claims use. None of this is compiled.
part of library

// ## Manuscripts

pub spec fn Library.state_of(self, name: Name) -> Manuscript {
  @manuscripts.row(name) else not_begun
}

spec fn Library.has(self, name: Name) -> Bool { not @state_of(name).is_free }

spec fn Library.page_of(self, name: Name, number: Int) -> Page? {
  @pages.row((@shelves.shelf_of(name), number))
}

spec fn Library.page_notes(self, name: Name, number: Int) -> [Note] {
  if @page_of(name, number) is some(page) { page.notes } else { [] }
}

spec fn Library.note_at(self, name: Name, position: Int) -> Note {
  @page_notes(name, position / page_size).get(position % page_size) else Note { step: 0 }
}

pub spec fn Library.melody(self, name: Name) -> [Note] {
  opaque

  claim result.size == @state_of(name).size
  claim every i in 0..result.size { result[i] == @note_at(name, i) }

  range_list(0, @state_of(name).size).map(i => @note_at(name, i))
}

pub spec fn Library.reading(self, phrase: Phrase, name: Name) -> Reading {
  Reading { phrase, melody: @melody(name), is_whole: @state_of(name).is_finished }
}

// Each manuscript has just the pages that its size calls for, and all but the last are full.
pub spec fn Library.is_valid(self) -> Bool {
  @revision >= 0 and @has_valid_names() and every name: Name {
    every number: Int {
      size = @state_of(name).size
      is_needed = @manuscripts.row(name) is not none and 0 <= number <= size / page_size
      match @page_of(name, number) {
        some(page) => is_needed
          and page.notes.size == min(page_size, size - number * page_size)
          and 0 < page.revision <= @revision
        none => not is_needed
      }
    }
  }
}

// A free name has no notes, and one that has never been used is on its own shelf.
spec fn Library.has_valid_names(self) -> Bool {
  @shelves.is_valid() and every name: Name {
    (@has(name) or (@state_of(name).size == 0 and not @state_of(name).is_finished))
      and (@manuscripts.row(name) is not none or @shelves.shelf_of(name) == name)
  }
}

// ## Changes since a revision

// Each page that differs from an earlier library's has a newer revision than that library. So does
// the last page of each manuscript that has been resized, finished, reopened or renamed.
pub spec fn Library.follows(self, earlier: Library) -> Bool {
  @has_renewed_pages(earlier) and every name: Name {
    @has_same_end(earlier, name)
      or @is_newer(name, @state_of(name).size / page_size, earlier.revision)
  }
}

spec fn Library.has_same_end(self, earlier: Library, name: Name) -> Bool {
  (was, now) = (earlier.manuscripts.row(name), @manuscripts.row(name))
  now?.size == was?.size
    and now?.is_finished == was?.is_finished
    and @shelves.shelf_of(name) == earlier.shelves.shelf_of(name)
}

spec fn Library.has_renewed_pages(self, earlier: Library) -> Bool {
  earlier.revision <= @revision and every shelf: Name {
    every number: Int {
      if @pages.row((shelf, number)) is some(page) and page.revision <= earlier.revision {
        earlier.pages.row((shelf, number)) == some(page)
      }
    }
  }
}

spec fn Library.is_newer(self, name: Name, number: Int, revision: Int) -> Bool {
  @page_of(name, number) is some(page) and page.revision > revision
}

// A new phrase starts from here.
pub spec fn nothing_yet() -> Library { Library { revision: 0 } }

pub spec fn Library.melodies_since(self, earlier: Library, name: Name) -> Melodies {
  former = @shelves.former_name(earlier.shelves, name)
  Melodies {
    was: earlier.melody(former),
    was_finished: earlier.state_of(former).is_finished,
    now: @melody(name),
  }
}

// The manuscript has the same notes as it had under its former name, except for what `change`
// covers. If there's no change, it has the same name too.
pub spec fn Library.has_changed_by(self, earlier: Library, name: Name, change: Change?) -> Bool {
  is_finished = @state_of(name).is_finished
  match change {
    some(it) => it.describes(@melodies_since(earlier, name)) and it.is_finished == is_finished
    none => @shelves.former_name(earlier.shelves, name) == name
      and @melody(name) == earlier.melody(name)
      and is_finished == earlier.state_of(name).is_finished
  }
}

// No other manuscript has changed.
pub spec fn Library.differs_only_in(self, earlier: Library, name: Name) -> Bool {
  @manuscripts.differs_only_at(earlier.manuscripts, name)
    and identical(@shelves, earlier.shelves)
    and every other: Name {
      every number: Int {
        other == @shelves.shelf_of(name)
          or @pages.row((other, number)) == earlier.pages.row((other, number))
      }
    }
}

// ## Versions

// This manuscript has its next version, and no other has changed.
pub spec fn Library.has_counted_write(self, earlier: Library, name: Name) -> Bool {
  @has(name)
    and @state_of(name).version == earlier.state_of(name).version + 1
    and @differs_only_in(earlier, name)
}

// The old name has its next version, and the new one is past both names' versions. No other name's
// manuscript has changed.
pub spec fn Library.has_counted_rename(self, earlier: Library, name: Name, new_name: Name) -> Bool {
  (was, target) = (earlier.state_of(name), earlier.state_of(new_name))
  @state_of(name).version == was.version + 1
    and @state_of(new_name).version == max(was.version, target.version) + 1
    and if earlier.shelves.is_valid() {
      @shelves.is_valid() and every other: Name {
        other == name or other == new_name or @is_untouched(earlier, other)
      }
    }
}

// No name's version has gone down, and nothing has changed under one that has the same version.
pub spec fn Library.repeats_no_version_of(self, earlier: Library) -> Bool {
  every name: Name {
    @state_of(name).version > earlier.state_of(name).version or @is_untouched(earlier, name)
  }
}

spec fn Library.is_untouched(self, earlier: Library, name: Name) -> Bool {
  @manuscripts.row(name) == earlier.manuscripts.row(name)
    and every number: Int { @page_of(name, number) == earlier.page_of(name, number) }
}
