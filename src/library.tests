fn scale(start: Int, end: Int) -> List<Note> {
  List.filled_by(end - start, i => Note { step: i8((start + i) % 199 - 99) })
}

test "notes read back as they were added, wherever the pages end" (counts: List<u8>, at: u16) {
  var library = Library.new(), size = 0
  for count in counts {
    expect library.append("a", size, scale(size, size + count)) == size + count
    _ = library.append("ab", size, List.filled(count, Note { step: 0 }))
    size += count
  }

  cut = at % (size + 1)
  expect library.notes("a", 0, cut) == scale(0, cut)
  expect library.notes("a", cut, size) == scale(cut, size)
}

test "notes have to carry on from the end" {
  var library = Library.new()
  expect library.append("a", 1, scale(0, 3)) fails :next(1)
  expect library.manuscript("a") fails :missing
  _ = library.append("a", 0, scale(0, 3))
  expect library.append("a", each(0, 2, 4), scale(0, 3)) fails :next(4)
}

test "notes are refused just when they need a page past the limit, and erasing makes room" {
  set_time_limit(120s)
  var library = Library.new()
  _ = library.append("a", 0, scale(0, 60))
  for i in 0..159_997 { _ = library.append("m{i}", 0, scale(0, 1)) }

  // Two of the 160,000 pages are left, and a manuscript's last page is never full.
  expect library.append("a", 60, scale(60, 192)) fails :full
  expect library.append("b", 0, scale(0, 128)) fails :full
  expect library.append("a", 60, scale(60, 190)) == 190
  expect library.append("a", 190, scale(190, 191)) == 191
  expect library.append("a", 191, scale(191, 192)) fails :full
  expect library.append("b", 0, scale(0, 1)) fails :full
  expect library.write("b", 1, :append(0, scale(0, 1))) fails :stale(0)

  expect library.correct("a", 0, scale(1, 192)) == 191
  expect library.finish("a") == 191
  expect library.erase("a", 127) == 127
  expect library.append("b", 0, scale(0, 63)) == 63
}
