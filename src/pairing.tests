import ./model { least_cost_to_go_on, rhythm_of, sung }
import ./phrases { Prices }

// If this cost were too high a match would be sent too soon, and if too low it would wait
// needlessly.
test "the cost to go on is just what the cheapest further notes would come to" {
  prices = Prices { ornament: each(1, 3), missing: each(1, 3), altered: 2, rhythm: each(2, 99) }
  (phrase, notes) = (rhythm_of("+1 0 +1", 2, prices), sung("0:1/2 0 0:2 +1:1/2 +1 +1:2"))
  for size in 1..=3 {
    for digits in 0..6.pow(size) {
      passage = List.filled_by(size, i => notes[digits / 6.pow(i) % 6])
      least = find_anchors(phrase, passage)
        .filter(anchor => anchor.steps < phrase.steps.size)
        .map(anchor => Int(anchor.cost_to_go_on(phrase, size)))
        .filter(cost => cost <= phrase.tolerance)
        .min()
      expect least == least_cost_to_go_on(phrase, passage)
    }
  }
}
