import random
import ./model {
  cost_of, melody_of, phrase_of, PhraseSample, random_melody, rhythm_of, RhythmSample, SmallStep,
  sung,
}
import ./notes { Step }

// Returns a letter for each row: Same, Altered, Ornament or Missing.
fn kinds(steps: [Step], passage: [Int], prices: Prices = Prices {}) -> Text {
  align(phrase_of(steps, 3, prices), melody_of(passage)).rows
    .map(row => match row {
      :same(_, _, _) => "S"
      :altered(_, _, _) => "A"
      :ornament(_) => "O"
      :missing(_) => "M"
    })
    .join("")
}

expect kinds([1, 2, -1, 0], [1, 2, -1, 0]) == "SSSS"
expect kinds([1, 2, -1, 0], [1, 3, -1, 0]) == "SASS"

test "an ornament or a missing note is one difference, though it changes the next step too" {
  expect kinds([1, 2, -1, 0], [1, 1, 1, -1, 0]) == "SOSSS"
  expect kinds([1, 2, -1, 0], [1, 2, 1, -2, 0]) == "SSOSS"
  expect kinds([1, 2, -1, 0], [1, 1, 0]) == "SMSS"
  expect kinds([1, 2, -1, 0], [1, 2, -1]) == "SSSM"
}

test "prices decide between two readings" {
  expect kinds([1, 2, -1, 0], [1, 3, -2, 0], Prices { ornament: 2 }) == "SAAS"
  expect kinds([1, 2, -1, 0], [1, 3, -2, 0], Prices { altered: 2 }) == "SOMSS"
}

test "an alignment is the cheapest there is" (sample: PhraseSample, steps: [SmallStep; 9]) {
  (phrase, melody) = (sample.phrase(), melody_of(steps.map(step => Int(step))))
  for size in 1..=melody.size {
    cost = cost_of(phrase, melody[..size]) else continue
    expect align(phrase, melody[..size]).cost == cost
  }
}

// ## Rhythm

// Returns the numbers of the rows that are charged for being shorter, and for being longer.
fn charged(passage: Str) -> (List<Int>, List<Int>) {
  rows = align(
    rhythm_of("+1 +3 +5 +7 +9", 9, Prices { missing: 3, altered: 9, ornament: 2 }),
    sung(passage),
  ).rows
  var shorter = List<Int>(), longer = List<Int>()
  for at, row in rows {
    if row is :same(_, _, :shorter) { shorter.push(at + 1) }
    if row is :same(_, _, :longer) { longer.push(at + 1) }
  }

  (shorter, longer)
}

expect charged("+1:98/99 +3 +5:99/98 +7:99 +9:1/99") == ([1, 5], [3, 4])

test "an ornament excuses both its neighbours for being shorter, and nothing else" {
  expect charged("+1:1/2 +3:1/2 +20 -15:1/2 +7:1/2 +9") == ([1, 5], [])
  expect charged("+1 +3:2 +20 -15:2 +7 +9") == ([], [2, 4])
  expect charged("+20 -19:1/2 +3:1/2 +5 +7 +9") == ([3], [])
}

test "a missing step excuses both its neighbours for being longer, and nothing else" {
  expect charged("+1:2 +3:2 +12:2 +9:2") == ([], [1, 5])
  expect charged("+1 +3:1/2 +12:1/2 +9") == ([2, 4], [])
  expect charged("+4:2 +5:2 +7:2") == ([], [3])
}

test "an excuse needn't be in the next row, if no pair comes between" {
  expect charged("+1 +3:2 +20 -8:1/2 +9") == ([], [])
}

test "an alignment is the cheapest there is, rhythm included" (sample: RhythmSample, seed: u32) {
  var rng = random.new(seed)
  (phrase, melody) = (sample.phrase(), random_melody(edit rng, 20))
  for start in 0..12 {
    for end in start + 1..=start + 9 {
      cost = cost_of(phrase, melody[start..end]) else continue
      expect align(phrase, melody[start..end]).cost == cost
    }
  }
}
