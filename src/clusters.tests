// Chooses among (start, end, cost) in a melody of 20 notes, and returns the starts and `settled`.
fn starts(spans: [(Int, Int, Int)]) -> (List<Int>, Int) {
  choice = choose(spans.map(((start, end, cost)) => Candidate { start, end, cost }), 20)
  (choice.best.map(chosen => Int(chosen.start)), choice.settled)
}

expect starts([]) == ([], 20)
expect starts([(0, 4, 2), (1, 5, 1), (2, 6, 2)]) == ([1], 20)

test "a tie goes to the match that ends first, and then to the shorter" {
  expect starts([(2, 6, 1), (0, 5, 1), (1, 5, 1)]) == ([1], 20)
}

test "a match that only overlaps a loser is kept" {
  expect starts([(0, 4, 2), (3, 7, 1), (6, 10, 0)]) == ([0, 6], 20)
}

test "a match waits for one that's being typed only if that could be cheaper" {
  expect starts([(12, 18, 1), (17, 21, 1)]) == ([12], 20)
  expect starts([(12, 18, 1), (17, 21, 0)]) == ([], 12)
  expect starts([(0, 4, 3), (8, 13, 2), (12, 18, 1), (17, 21, 0)]) == ([0], 8)
}
