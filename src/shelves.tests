test "a shelf is passed on from name to name, and can be found from either end" {
  var shelves = Shelves()
  shelves.swap("a", "b", 5)
  shelves.swap("b", "c", 7)

  rows: List<(Name, Name, Int)> = [("a", "b", 5), ("b", "c", 7), ("c", "a", 7), ("d", "d", 0)]
  for (name, shelf, revision) in rows {
    expect shelves.shelf_of(name) == shelf and shelves.name_on(shelf) == name
    expect shelves.moved_at(name) == revision
  }
}
