import ./model { melody_of }

fn catch_up(edit following: Following, name: Name, library: Library) -> List<(Name, News)> {
  following.accept(name, following.look(name, library))
}

test "a connection follows at most 64 phrases" {
  var following = Following()
  for i in 0..64 { following.follow("p{i}", Phrase([1], 0)) }
  expect following.follow("more", Phrase([1], 0)) fails :full
}

test "the quota of matches covers all of a connection's phrases and manuscripts" {
  var library = Library(), following = Following(max_matches: 3)
  following.follow("up", Phrase([1], 0))
  following.follow("down", Phrase([-1], 0))
  _ = library.append("a", 0, melody_of([1, -1]))
  _ = library.append("b", 0, melody_of([1]))
  expect catch_up(edit following, "up", library).size == 2
  expect catch_up(edit following, "down", library).size == 1

  // A match that's found again isn't counted again.
  _ = library.append("b", 1, melody_of([0]))
  expect catch_up(edit following, "up", library).all(((_, news)) => news.found.is_empty())

  _ = library.append("b", 2, melody_of([-1]))
  expect following.look("down", library) fails TooManyMatches {}
  expect following.unfollow("up")
  expect catch_up(edit following, "down", library)[0].1.found.size == 1
}
