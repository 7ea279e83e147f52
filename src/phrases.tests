import ./model { phrase_of }

expect phrase_of(List.filled(64, Step(1)), 10).longest_match() == 74
expect phrase_of(List.filled(65, Step(1)), 0) fails :long

test "a phrase that would match anything is refused" {
  expect phrase_of([], 0) fails :loose
  expect phrase_of([1, -1], 2) fails :loose
  expect phrase_of([1, -1], 2, Prices { missing: 2 }) fails :loose
  expect phrase_of([1, -1], 2, Prices { missing: 2, altered: 2 }).tolerance == 2
}
