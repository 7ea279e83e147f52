// A slow, plain version of the rules in README.md, for tests to compare with. It calls none of the
// broker's matching code.
import ./notes { Note, Step }
import ./phrases { Phrase, PhraseStep, Prices }

// With so few steps, generated melodies are full of near matches and ties.
pub type SmallStep = i8 where -1 <= it <= 1
type SmallPrice = Int where 1 <= it <= 3

pub data PhraseSample {
  steps: [SmallStep; 5],
  size: Int where 1 <= it <= 5,
  tolerance: Int where 0 <= it <= 4,
  prices: [SmallPrice; 3],
}

pub fn PhraseSample.phrase(self) -> Phrase {
  prices = Prices { ornament: @prices[0], missing: @prices[1], altered: @prices[2] }
  widest = @size * min(prices.missing, prices.altered) - 1
  phrase_of(@steps[..@size].map(step => Step(step)), min(@tolerance, widest), prices) catch _ {
    panic("the tolerance was made to fit")
  }
}

// A phrase that has no rhythm.
pub fn phrase_of(
  steps: [Step],
  tolerance: phrases.Tolerance,
  prices: Prices = Prices {},
) -> Phrase {
  Phrase(steps.map(step => PhraseStep { step }), tolerance, prices)
}

pub fn melody_of(steps: [Int]) -> List<Note> { steps.map(step => Note { step: Step(step) }) }

// Tries every alignment of a whole passage, and returns the least cost if it's within the
// tolerance.
pub fn cost_of(phrase: Phrase, passage: [Note]) -> Int? {
  least_cost(passage, phrase.steps, phrase.prices, phrase.tolerance)
}

// Tries each choice of the first pair. The passage's last note has to be paired.
fn least_cost(passage: [Note], steps: [PhraseStep], prices: Prices, budget: Int) -> Int? {
  if passage.is_empty() {
    cost = steps.size * prices.missing
    return if cost <= budget { cost } else { none }
  }

  var costs = List<Int>()
  for i in 0..passage.size {
    for j in 0..steps.size {
      is_same =
        passage[..i + 1].sum(note => Int(note.step)) == steps[..j + 1].sum(it => Int(it.step))
      cost = i * prices.ornament + j * prices.missing + if is_same { 0 } else { prices.altered }
      if cost > budget { continue }
      rest = least_cost(passage[i + 1..], steps[j + 1..], prices, budget - cost) else continue
      costs.push(cost + rest)
    }
  }

  costs.min()
}

// Returns (start, end, cost) for the best of each cluster in a whole melody, in order of position.
pub fn matches_in(phrase: Phrase, melody: [Note]) -> List<(Int, Int, Int)> {
  var left = List<(Int, Int, Int)>(), found = List<(Int, Int, Int)>()
  for start in 0..melody.size {
    // Each note beyond the phrase's size is an ornament, and costs at least 1.
    for end in start + 1..=min(melody.size, start + phrase.steps.size + phrase.tolerance) {
      if cost_of(phrase, melody[start..end]) is some(cost) { left.push((start, end, cost)) }
    }
  }

  while left.min_by(((start, end, cost)) => (cost, end, end - start)) is some(best) {
    found.push(best)
    left = left.filter(((start, end, _)) => end <= best.0 or start >= best.1)
  }

  found.sorted()
}
