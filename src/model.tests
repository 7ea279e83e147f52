// A slow, plain version of the rules in README.md, for tests to compare with. It calls none of the
// broker's matching code.
import random
import ./notes { Note, Step, Term }
import ./phrases { Length, Phrase, PhraseStep, Prices, Tolerance }

// With so few steps, generated melodies are full of near matches and ties.
pub type SmallStep = i8 where -1 <= it <= 1
type SmallPrice = Int where 1 <= it <= 3
type LengthChoice = Int where 0 <= it <= 3

pub data PhraseSample {
  steps: [SmallStep; 5],
  size: Int where 1 <= it <= 5,
  tolerance: Int where 0 <= it <= 4,
  prices: [SmallPrice; 3],
}

pub fn PhraseSample.phrase(self) -> Phrase {
  prices = Prices { ornament: @prices[0], missing: @prices[1], altered: @prices[2] }
  widest = @size * min(prices.missing, prices.altered) - 1
  phrase_of(@steps[..@size].map(step => Step(step)), min(@tolerance, widest), prices) catch _ {
    panic("the tolerance was made to fit")
  }
}

// A sample with a rhythm, in which a step's duration is one of `durations`, or else `*`.
pub data RhythmSample { plain: PhraseSample, lengths: [LengthChoice; 5], price: SmallPrice }

const durations: [(Term, Term); 3] = [(1, 1), (1, 2), (3, 2)]

pub fn RhythmSample.phrase(self) -> Phrase {
  plain = @plain.phrase()
  steps = List.filled_by(plain.steps.size, i => PhraseStep {
    step: plain.steps[i].step,
    length: durations.get(@lengths[i]).map(((beats, divisor)) => Length.exactly(beats, divisor))
      else :free,
  })

  Phrase(steps, plain.tolerance, Prices { ..plain.prices, rhythm: @price }) catch _ {
    panic("rhythm doesn't make a phrase loose")
  }
}

// The test that calls this runs twice: without the rhythm, and with it.
pub fn RhythmSample.each_phrase(self) -> Phrase {
  if each(false, true) { @phrase() } else { @plain.phrase() }
}

pub fn random_melody(edit rng: random.Rng, size: Size) -> List<Note> {
  List.filled_by(size, _ => {
    (beats, divisor) = durations[rng.below(durations.size)]
    Note { step: Step(rng.below(3) - 1), beats, divisor }
  })
}

// Reads notes that are written as a scribe would.
pub fn sung(text: Str) -> List<Note> {
  text.words().map(word => notes.parse_note(word) else panic("{word} isn't a note"))
}

// A phrase with just the steps and durations of these notes.
pub fn rhythm_of(text: Str, tolerance: Tolerance, prices: Prices = Prices {}) -> Phrase {
  steps = sung(text).map(it => PhraseStep { step: it.step, length: :exactly(it.beats, it.divisor) })
  Phrase(steps, tolerance, prices)
}

// A phrase that has no rhythm.
pub fn phrase_of(steps: [Step], tolerance: Tolerance, prices: Prices = Prices {}) -> Phrase {
  Phrase(steps.map(step => PhraseStep { step }), tolerance, prices)
}

pub fn melody_of(steps: [Int]) -> List<Note> { steps.map(step => Note { step: Step(step) }) }

// Tries every alignment of a whole passage, and returns the least cost if it's within the
// tolerance.
pub fn cost_of(phrase: Phrase, passage: [Note]) -> Int? {
  least_cost(passage, phrase.steps, phrase.prices, phrase.tolerance, LastPair {})
}

// How a note's duration differs from its step's.
data Difference { is_shorter: Bool = false, is_longer: Bool = false }

fn difference(note: Note, step: PhraseStep) -> Difference {
  :exactly(beats, divisor) = step.length else return Difference {}
  excess = F64(note.beats) / F64(note.divisor) - F64(beats) / F64(divisor)
  Difference { is_shorter: excess < 0.0, is_longer: excess > 0.0 }
}

fn Difference.is_charged(self, ornaments_beside: Int, missing_beside: Int) -> Bool {
  (@is_shorter and ornaments_beside == 0) or (@is_longer and missing_beside == 0)
}

// The pair before the rest of a passage, and the ornaments and missing steps just before that pair.
data LastPair { difference: Difference = Difference {}, ornaments: Int = 0, missing: Int = 0 }

fn LastPair.cost(self, prices: Prices, ornaments_after: Int, missing_after: Int) -> Int {
  is_charged = @difference.is_charged(@ornaments + ornaments_after, @missing + missing_after)
  if is_charged { prices.rhythm } else { 0 }
}

// Tries each choice of the first pair. The passage's last note has to be paired.
fn least_cost(
  passage: [Note],
  steps: [PhraseStep],
  prices: Prices,
  budget: Int,
  last: LastPair,
) -> Int? {
  if passage.is_empty() {
    cost = steps.size * prices.missing + last.cost(prices, 0, steps.size)
    return if cost <= budget { cost } else { none }
  }

  var costs = List<Int>()
  for i in 0..passage.size {
    for j in 0..steps.size {
      is_same =
        passage[..i + 1].sum(note => Int(note.step)) == steps[..j + 1].sum(it => Int(it.step))
      cost = i * prices.ornament
        + j * prices.missing
        + last.cost(prices, i, j)
        + if is_same { 0 } else { prices.altered }
      if cost > budget { continue }
      pair = LastPair { difference: difference(passage[i], steps[j]), ornaments: i, missing: j }
      rest = least_cost(passage[i + 1..], steps[j + 1..], prices, budget - cost, pair) else continue
      costs.push(cost + rest)
    }
  }

  costs.min()
}

// Returns (start, end, cost) for the best of each cluster in a whole melody, in order of position.
pub fn matches_in(phrase: Phrase, melody: [Note]) -> List<(Int, Int, Int)> {
  var left = List<(Int, Int, Int)>(), found = List<(Int, Int, Int)>()
  for start in 0..melody.size {
    // Each note beyond the phrase's size is an ornament, and costs at least 1.
    for end in start + 1..=min(melody.size, start + phrase.steps.size + phrase.tolerance) {
      if cost_of(phrase, melody[start..end]) is some(cost) { left.push((start, end, cost)) }
    }
  }

  while left.min_by(((start, end, cost)) => (cost, end, end - start)) is some(best) {
    found.push(best)
    left = left.filter(((start, end, _)) => end <= best.0 or start >= best.1)
  }

  found.sorted()
}

// Tries going on with or without an ornament, then any small step, and then each ending of the
// phrase.
pub fn least_cost_to_go_on(phrase: Phrase, passage: [Note]) -> Int? {
  var costs = List<Int>()
  for from in 0..phrase.steps.size {
    var ending = phrase.steps[from..].map(it => match it.length {
      :exactly(beats, divisor) => Note { step: it.step, beats, divisor }
      :free | :unstated => Note { step: it.step }
    })

    for step in -9..=9 {
      ending[0].step = Step(step)
      for ornaments in 0..=1 {
        longer = passage + List.filled(ornaments, Note { step: 0 }) + ending
        if cost_of(phrase, longer) is some(cost) { costs.push(cost) }
      }
    }
  }

  costs.min()
}

// Like `matches_in`, but more notes may follow, so this leaves out what they could displace.
pub fn certain_matches_in(phrase: Phrase, melody: [Note]) -> List<(Int, Int, Int)> {
  var all = List<(Int, Int, Int)>()
  var found = List<(Int, Int, Int)>()
  var waiting = List<(Int, Int, Int)>()
  for start in 0..melody.size {
    for end in start + 1..=melody.size {
      if cost_of(phrase, melody[start..end]) is some(cost) { all.push((start, end, cost)) }
    }

    if least_cost_to_go_on(phrase, melody[start..]) is some(cost) {
      all.push((start, melody.size + 1, cost))
    }
  }

  for it in all.sorted_by(((start, end, cost)) => (cost, end, end - start)) {
    if found.any(better => better.0 < it.1 and it.0 < better.1) { continue }
    if it.1 > melody.size or waiting.any(better => better.0 < it.1 and it.0 < better.1) {
      waiting.push(it)
    } else {
      found.push(it)
    }
  }

  found.sorted()
}
