// What it costs to match a passage with a phrase. These definitions are only for claims, and share
// no code with the search. Any cost over the tolerance is given as tolerance + 1.
import ./notes { Note }
import ./phrases { Phrase }

part proofs/costs

// How far the first `notes` notes rise in all.
pub spec fn rise(melody: [Note], notes: Int) -> Int {
  require 0 <= notes <= melody.size
  claim -99 * notes <= result <= 99 * notes

  melody[..notes].sum(note => Int(note.step))
}

pub spec fn phrase_rise(phrase: Phrase, steps: Int) -> Int {
  require 0 <= steps <= phrase.steps.size
  claim -99 * steps <= result <= 99 * steps

  phrase.steps[..steps].sum(it => Int(it.step))
}

// The cost of pairing note number `notes` with step number `steps`, if the pair before that is
// (from_notes, from_steps). The notes in between are ornaments, and the steps are missing.
pub spec fn link_cost(
  phrase: Phrase,
  melody: [Note],
  from_notes: Int,
  from_steps: Int,
  notes: Int,
  steps: Int,
) -> Int {
  require 0 <= from_notes < notes <= melody.size, 0 <= from_steps < steps <= phrase.steps.size
  claim result >= 0

  sung = rise(melody, notes) - rise(melody, from_notes)
  expected = phrase_rise(phrase, steps) - phrase_rise(phrase, from_steps)
  (notes - from_notes - 1) * phrase.prices.ornament
    + (steps - from_steps - 1) * phrase.prices.missing
    + if sung == expected { 0 } else { phrase.prices.altered }
}

// The least cost of aligning the first `notes` notes with the first `steps` steps, so that the last
// of each are paired.
pub spec fn paired_cost(phrase: Phrase, melody: [Note], notes: Int, steps: Int) -> Int {
  opaque

  require 0 <= notes <= melody.size, 0 <= steps <= phrase.steps.size
  decreases (notes, 1, 0, 0)
  claim 0 <= result <= phrase.tolerance + 1

  if notes == 0 and steps == 0 { return 0 }
  least_by_pair_before(phrase, melody, notes, steps, notes, 0)
}

// Tries each choice of the pair before that one, up to but not including (n, s).
spec fn least_by_pair_before(
  phrase: Phrase,
  melody: [Note],
  notes: Int,
  steps: Int,
  n: Int,
  s: Int,
) -> Int {
  require 0 <= n <= notes <= melody.size, 0 <= s <= steps <= phrase.steps.size, n < notes or s == 0
  decreases (notes, 0, n, s)
  claim 0 <= result <= phrase.tolerance + 1

  if s == 0 {
    if n == 0 { return phrase.tolerance + 1 }
    return least_by_pair_before(phrase, melody, notes, steps, n - 1, steps)
  }

  min(
    least_by_pair_before(phrase, melody, notes, steps, n, s - 1),
    paired_cost(phrase, melody, n, s - 1) + link_cost(phrase, melody, n, s - 1, notes, steps),
  )
}

// The least cost of a whole passage. Its last note is paired, and any steps after that are missing.
pub spec fn match_cost(phrase: Phrase, passage: [Note]) -> Int {
  opaque

  claim 0 <= result <= phrase.tolerance + 1
  claim every steps in 0..=phrase.steps.size { result <= cost_if_ended(phrase, passage, steps) }
  claim result > phrase.tolerance
    or any steps in 0..=phrase.steps.size { result == cost_if_ended(phrase, passage, steps) }

  var least: Int = phrase.tolerance + 1
  for steps in 0..phrase.steps.size + 1 {
    least = min(least, cost_if_ended(phrase, passage, steps))
  }

  least
}

pub spec fn cost_if_ended(phrase: Phrase, passage: [Note], steps: Int) -> Int {
  require 0 <= steps <= phrase.steps.size

  paired_cost(phrase, passage, passage.size, steps)
    + (phrase.steps.size - steps) * phrase.prices.missing
}

// What a passage has cost already if it's to go on, so that one of the phrase's steps is still to
// be paired with a note that hasn't been typed.
pub spec fn cost_so_far(phrase: Phrase, passage: [Note]) -> Int {
  opaque

  claim 0 <= result <= phrase.tolerance + 1
  claim every notes in 0..=passage.size {
    every steps in 0..phrase.steps.size {
      result <= cost_if_continued(phrase, passage, notes, steps)
    }
  }

  claim result > phrase.tolerance or any notes in 0..=passage.size {
    any steps in 0..phrase.steps.size { result == cost_if_continued(phrase, passage, notes, steps) }
  }

  var least: Int = phrase.tolerance + 1
  for notes in 0..passage.size + 1 {
    invariant 0 <= least <= phrase.tolerance + 1
    invariant every n in 0..notes {
      every s in 0..phrase.steps.size { least <= cost_if_continued(phrase, passage, n, s) }
    }

    invariant least > phrase.tolerance or any n in 0..=passage.size {
      any s in 0..phrase.steps.size { least == cost_if_continued(phrase, passage, n, s) }
    }

    for steps in 0..phrase.steps.size {
      invariant 0 <= least <= phrase.tolerance + 1
      invariant every n in 0..notes {
        every s in 0..phrase.steps.size { least <= cost_if_continued(phrase, passage, n, s) }
      }

      invariant every s in 0..steps { least <= cost_if_continued(phrase, passage, notes, s) }
      invariant least > phrase.tolerance or any n in 0..=passage.size {
        any s in 0..phrase.steps.size { least == cost_if_continued(phrase, passage, n, s) }
      }

      least = min(least, cost_if_continued(phrase, passage, notes, steps))
    }
  }

  least
}

pub spec fn cost_if_continued(phrase: Phrase, passage: [Note], notes: Int, steps: Int) -> Int {
  require 0 <= notes <= passage.size, 0 <= steps <= phrase.steps.size

  paired_cost(phrase, passage, notes, steps) + (passage.size - notes) * phrase.prices.ornament
}
