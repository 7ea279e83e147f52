// Why what holds for each change to the library holds for any number of them.
part of library

pub proof fn new_library_is_valid() { claim Library {}.is_valid() }

// A scholar may skip any number of revisions.
pub proof fn follows_over_several_changes(first: Library, second: Library, third: Library) {
  require second.is_valid(), third.is_valid(), second.follows(first), third.follows(second)
  claim third.follows(first)
}

pub proof fn every_library_follows_nothing(library: Library) {
  require library.is_valid()
  claim nothing_yet().is_valid() and library.follows(nothing_yet())
}

// No version repeats, however many changes ago a scribe saw it.
pub proof fn no_version_repeats_over_several_changes(
  first: Library,
  second: Library,
  third: Library,
) {
  require second.repeats_no_version_of(first), third.repeats_no_version_of(second)
  claim third.repeats_no_version_of(first)
}

// ## Why `changes_since` misses nothing

spec fn Library.fits(self, change: Change, name: Name) -> Bool {
  change.size == @state_of(name).size and change.is_finished == @state_of(name).is_finished
}

spec fn Library.covers_page(self, change: Change?, name: Name, number: Int) -> Bool {
  change is some(it)
    and it.start <= number * page_size
    and it.end >= min((number + 1) * page_size, @state_of(name).size)
}

spec fn Library.covers_newer_pages(self, change: Change?, name: Name, revision: Int) -> Bool {
  (if change is some(it) { @fits(it, name) } else { true }) and every number: Int {
    if @is_newer(name, number, revision) { @covers_page(change, name, number) }
  }
}

proof fn old_page_is_unchanged(library: Library, earlier: Library, name: Name, position: Int) {
  spec former = library.shelves.former_name(earlier.shelves, name)

  require library.is_valid(), earlier.is_valid(), library.follows(earlier)
  require 0 <= position < library.state_of(name).size
  require not library.is_newer(name, position / page_size, earlier.revision)

  claim position < earlier.state_of(former).size
    and library.note_at(name, position) == earlier.note_at(former, position)
}

proof fn changes_are_covered(library: Library, earlier: Library, name: Name, change: Change?) {
  require library.is_valid(), earlier.is_valid(), library.follows(earlier)
  require library.covers_newer_pages(change, name, earlier.revision)
  claim library.has_changed_by(earlier, name, change)

  size = library.state_of(name).size
  former = library.shelves.former_name(earlier.shelves, name)
  (start, end) = (change?.start else 0, change?.end else 0)
  prove every position in 0..size {
    if position < start or position >= end {
      position < earlier.state_of(former).size
        and library.melody(name)[position] == earlier.melody(former)[position]
    }
  }

  // The note before the change was there already, so the change starts within the earlier melody.
  if start > 0 { old_page_is_unchanged(library, earlier, name, start - 1) }
}
