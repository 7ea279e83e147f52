fn scale(start: Int, end: Int) -> List<Note> {
  List.filled_by(end - start, i => Note { step: i8((start + i) % 199 - 99) })
}

test "notes read back as they were added, wherever the pages end" (counts: List<u8>, at: u16) {
  var library = Library.new(), size = 0
  for count in counts {
    expect library.append("a", size, scale(size, size + count)) == size + count
    _ = library.append("ab", size, List.filled(count, Note { step: 0 }))
    size += count
  }

  cut = at % (size + 1)
  expect library.notes("a", 0, cut) == scale(0, cut)
  expect library.notes("a", cut, size) == scale(cut, size)
}

test "notes have to carry on from the end" {
  var library = Library.new()
  expect library.append("a", 1, scale(0, 3)) fails :next(1)
  expect library.manuscript("a") fails :missing
  _ = library.append("a", 0, scale(0, 3))
  expect library.append("a", each(0, 2, 4), scale(0, 3)) fails :next(4)
}

test "a renamed manuscript keeps its notes, and shares none with the next to have its old name" {
  var library = Library.new()
  size = each(0, 1, 63, 64, 65, 200)
  _ = library.append("a", 0, scale(0, size))
  expect library.rename("a", "b") == size
  expect library.manuscript("a") fails :missing

  expect library.append("a", 0, scale(7, 137)) == 130
  expect library.append("b", size, scale(size, 300)) == 300
  expect library.erase("a", 70) == 70
  expect library.notes("a", 0, 70) == scale(7, 77) and library.notes("b", 0, 300) == scale(0, 300)
}

test "a rename repeats no version of the manuscript, or of either name" {
  var library = Library.new()
  for i in 0..5 { _ = library.append("a", i, scale(0, 1)) }
  _ = library.append("c", 0, scale(0, 1))

  _ = library.rename("a", "b")
  expect (library.version("a"), library.version("b")) == (6, 6)
  _ = library.rename("c", "a")
  expect (library.version("c"), library.version("a")) == (2, 7)
  _ = library.rename("a", "c")
  expect (library.version("a"), library.version("c")) == (8, 8)
}

test "a rename is listed under both names, and leaves only the last page to be searched again" {
  var library = Library.new()
  _ = library.append("a", 0, scale(0, 200))
  before = library.revision
  _ = library.rename("a", "b")
  expect library.changes_since(before) == Map.of_pairs([
    (Name("a"), Change { start: 0, end: 0, size: 0, is_finished: false }),
    (Name("b"), Change { start: 192, end: 200, size: 200, is_finished: false }),
  ])

  after = library.revision
  _ = library.correct("b", 70, scale(0, 1))
  expect library.changes_since(after)
    == Map.of_pairs([(Name("b"), Change { start: 64, end: 128, size: 200, is_finished: false })])
}

test "notes are refused just when they need a page past the limit, and erasing makes room" {
  set_time_limit(120s)
  var library = Library.new()
  _ = library.append("a", 0, scale(0, 60))
  for i in 0..159_997 { _ = library.append("m{i}", 0, scale(0, 1)) }

  // Two of the 160,000 pages are left, and a manuscript's last page is never full.
  expect library.append("a", 60, scale(60, 192)) fails :full
  expect library.append("b", 0, scale(0, 128)) fails :full
  expect library.append("a", 60, scale(60, 190)) == 190
  expect library.append("a", 190, scale(190, 191)) == 191
  expect library.append("a", 191, scale(191, 192)) fails :full
  expect library.append("b", 0, scale(0, 1)) fails :full
  expect library.write("b", 1, :append(0, scale(0, 1))) fails :stale(0)

  expect library.correct("a", 0, scale(1, 192)) == 191
  expect library.finish("a") == 191
  expect library.erase("a", 127) == 127
  expect library.append("b", 0, scale(0, 63)) == 63
}

test "a rename is refused as full just when its new name needs a page past the limit" {
  set_time_limit(120s)
  var library = Library.new()
  _ = library.append("a", 0, scale(0, 640))
  for i in 0..159_988 { _ = library.append("m{i}", 0, scale(0, 1)) }

  // One page is left, and the name that's freed keeps it.
  expect library.rename("a", "b") == 640
  expect library.append("c", 0, scale(0, 1)) fails :full
  expect library.rename("b", "c") fails :full
  expect library.rename("b", "m0") fails :exists
  expect library.rename("a", "c") fails :missing

  expect library.rename("b", "a") == 640
  expect library.append("b", 0, scale(0, 64)) fails :full
  expect library.append("b", 0, scale(0, 63)) == 63
  expect library.append("a", 640, scale(640, 704)) fails :full
  expect library.append("a", 640, scale(640, 703)) == 703
}

test "a page counts as lost once it's rewritten or removed, however often, and a new one doesn't" {
  var library = Library.new()
  _ = library.append("a", 0, scale(0, 640))
  earlier = copy library
  _ = library.append("b", 0, scale(0, 640))
  expect library.pages_lost_since(earlier) == 0

  _ = library.correct("a", 60, scale(0, 10))
  expect library.pages_lost_since(earlier) == 2
  _ = library.erase("a", 320)
  expect library.pages_lost_since(earlier) == 8
  _ = library.append("a", 320, scale(0, 640))
  expect library.pages_lost_since(earlier) == 8
}

test "an erasure needs memory for the pages that it removes, and none if it would be refused" {
  var library = Library.new()
  _ = library.append("a", 0, scale(0, 640))
  expect library.bytes_to_erase("a", each(some(1), none), 0) == 10 * 285
  expect library.bytes_to_erase("a", none, 320) == 5 * 285
  expect library.bytes_to_erase("a", none, each(640, 641, 9_000)) == 0
  expect library.bytes_to_erase("a", 2, 0) == 0
  expect library.bytes_to_erase("b", none, 0) == 0
}
