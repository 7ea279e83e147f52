test "a shelf is passed on from name to name, and can be found from either end" {
  var shelves = Shelves()
  shelves.swap("a", "b")
  earlier = copy shelves
  shelves.swap("b", "c")

  rows: List<(Name, Name, Name)> = [
    ("a", "b", "a"),
    ("b", "c", "c"),
    ("c", "a", "b"),
    ("d", "d", "d"),
  ]
  for (name, shelf, former) in rows {
    expect shelves.shelf_of(name) == shelf and shelves.name_on(shelf) == name
    expect shelves.former_name(earlier, name) == former
  }
}
