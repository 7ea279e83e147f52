import ./model { cost_of, melody_of, phrase_of, PhraseSample, SmallStep }
import ./notes { Step }

// Returns a letter for each row: Same, Altered, Ornament or Missing.
fn kinds(steps: [Step], passage: [Int], prices: Prices = Prices {}) -> Text {
  align(phrase_of(steps, 3, prices), melody_of(passage)).rows
    .map(row => match row {
      :same(_, _) => "S"
      :altered(_, _) => "A"
      :ornament(_) => "O"
      :missing(_) => "M"
    })
    .join("")
}

expect kinds([1, 2, -1, 0], [1, 2, -1, 0]) == "SSSS"
expect kinds([1, 2, -1, 0], [1, 3, -1, 0]) == "SASS"

test "an ornament or a missing note is one difference, though it changes the next step too" {
  expect kinds([1, 2, -1, 0], [1, 1, 1, -1, 0]) == "SOSSS"
  expect kinds([1, 2, -1, 0], [1, 2, 1, -2, 0]) == "SSOSS"
  expect kinds([1, 2, -1, 0], [1, 1, 0]) == "SMSS"
  expect kinds([1, 2, -1, 0], [1, 2, -1]) == "SSSM"
}

test "prices decide between two readings" {
  expect kinds([1, 2, -1, 0], [1, 3, -2, 0], Prices { ornament: 2 }) == "SAAS"
  expect kinds([1, 2, -1, 0], [1, 3, -2, 0], Prices { altered: 2 }) == "SOMSS"
}

test "an alignment is the cheapest there is" (sample: PhraseSample, steps: [SmallStep; 9]) {
  (phrase, melody) = (sample.phrase(), melody_of(steps.map(step => Int(step))))
  for size in 1..=melody.size {
    cost = cost_of(phrase, melody[..size]) else continue
    expect align(phrase, melody[..size]).cost == cost
  }
}
