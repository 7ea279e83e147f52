// What it costs to match a passage with a phrase. These definitions are only for claims, and share
// no code with the search. Any cost over the tolerance is given as tolerance + 1.
import ./notes { Note }
import ./phrases { Phrase, PhraseStep }
import ./timing { Timing }

part proofs/costs, proofs/rhythm

// How far the first `notes` notes rise in all.
pub spec fn rise(melody: [Note], notes: Int) -> Int {
  require 0 <= notes <= melody.size
  claim -99 * notes <= result <= 99 * notes

  melody[..notes].sum(note => Int(note.step))
}

pub spec fn phrase_rise(phrase: Phrase, steps: Int) -> Int {
  require 0 <= steps <= phrase.steps.size
  claim -99 * steps <= result <= 99 * steps

  phrase.steps[..steps].sum(it => Int(it.step))
}

// What a paired note is charged for, if it has this many ornaments and missing steps beside it.
pub spec fn timing_of(note: Note, step: PhraseStep, ornaments: Int, missing: Int) -> Timing {
  :exactly(beats, divisor) = step.length else return :fits
  excess = note.beats * divisor - beats * note.divisor
  if excess < 0 and ornaments == 0 { return :shorter }
  if excess > 0 and missing == 0 { :longer } else { :fits }
}

// What note number `notes` owes for its duration if it's paired with step number `steps`, and the
// pair before that is (from_notes, from_steps). What comes after it may still excuse that.
pub spec fn owed_by_link(
  phrase: Phrase,
  melody: [Note],
  from_notes: Int,
  from_steps: Int,
  notes: Int,
  steps: Int,
) -> Timing {
  require 0 <= from_notes < notes <= melody.size, 0 <= from_steps < steps <= phrase.steps.size

  timing_of(
    melody[notes - 1],
    phrase.steps[steps - 1],
    notes - from_notes - 1,
    steps - from_steps - 1,
  )
}

// What a pair pays of what it owes, if this many ornaments and missing steps come after it.
pub spec fn charge(phrase: Phrase, owed: Timing, ornaments: Int, missing: Int) -> Int {
  if (owed is :shorter and ornaments == 0) or (owed is :longer and missing == 0) {
    phrase.prices.rhythm
  } else {
    0
  }
}

// The cost of pairing note number `notes` with step number `steps`, if the pair before that is
// (from_notes, from_steps). The notes in between are ornaments, and the steps are missing. This
// leaves out durations.
pub spec fn link_cost(
  phrase: Phrase,
  melody: [Note],
  from_notes: Int,
  from_steps: Int,
  notes: Int,
  steps: Int,
) -> Int {
  require 0 <= from_notes < notes <= melody.size, 0 <= from_steps < steps <= phrase.steps.size
  claim result >= 0

  sung = rise(melody, notes) - rise(melody, from_notes)
  expected = phrase_rise(phrase, steps) - phrase_rise(phrase, from_steps)
  (notes - from_notes - 1) * phrase.prices.ornament
    + (steps - from_steps - 1) * phrase.prices.missing
    + if sung == expected { 0 } else { phrase.prices.altered }
}

// The least cost of aligning the first `notes` notes with the first `steps` steps, so that the last
// of each are paired and that pair owes `owed`. It includes the durations of all the earlier pairs.
pub spec fn paired_cost(
  phrase: Phrase,
  melody: [Note],
  notes: Int,
  steps: Int,
  owed: Timing,
) -> Int {
  opaque

  require 0 <= notes <= melody.size, 0 <= steps <= phrase.steps.size
  decreases (notes, 1, 0, 0)
  claim 0 <= result <= phrase.tolerance + 1

  if notes == 0 and steps == 0 and owed is :fits { return 0 }
  least_by_pair_before(phrase, melody, notes, steps, owed, notes, 0)
}

// The least cost up to that pair with its own duration too, once it's known what comes after it.
pub spec fn settled_cost(
  phrase: Phrase,
  melody: [Note],
  notes: Int,
  steps: Int,
  ornaments: Int,
  missing: Int,
) -> Int {
  require 0 <= notes <= melody.size, 0 <= steps <= phrase.steps.size
  decreases (notes, 2, 0, 0)
  claim 0 <= result <= phrase.tolerance + 1
  claim every owed: Timing {
    result
      <= paired_cost(phrase, melody, notes, steps, owed) + charge(phrase, owed, ornaments, missing)
  }

  claim any owed: Timing {
    result
      == paired_cost(phrase, melody, notes, steps, owed) + charge(phrase, owed, ornaments, missing)
  }

  min(
    paired_cost(phrase, melody, notes, steps, :fits),
    min(
      paired_cost(phrase, melody, notes, steps, :shorter)
        + charge(phrase, :shorter, ornaments, missing),
      paired_cost(phrase, melody, notes, steps, :longer)
        + charge(phrase, :longer, ornaments, missing),
    ),
  )
}

// Tries each choice of the pair before that one, up to but not including (n, s).
spec fn least_by_pair_before(
  phrase: Phrase,
  melody: [Note],
  notes: Int,
  steps: Int,
  owed: Timing,
  n: Int,
  s: Int,
) -> Int {
  require 0 <= n <= notes <= melody.size, 0 <= s <= steps <= phrase.steps.size, n < notes or s == 0
  decreases (notes, 0, n, s)
  claim 0 <= result <= phrase.tolerance + 1

  if s == 0 {
    if n == 0 { return phrase.tolerance + 1 }
    return least_by_pair_before(phrase, melody, notes, steps, owed, n - 1, steps)
  }

  least = least_by_pair_before(phrase, melody, notes, steps, owed, n, s - 1)
  if owed_by_link(phrase, melody, n, s - 1, notes, steps) != owed { return least }
  min(least, cost_by_link(phrase, melody, n, s - 1, notes, steps))
}

// The least cost up to the pair (notes, steps), if the pair before it is (n, s).
pub spec fn cost_by_link(
  phrase: Phrase,
  melody: [Note],
  n: Int,
  s: Int,
  notes: Int,
  steps: Int,
) -> Int {
  require 0 <= n < notes <= melody.size, 0 <= s < steps <= phrase.steps.size
  decreases (n, 3, 0, 0)
  claim result >= 0

  settled_cost(phrase, melody, n, s, notes - n - 1, steps - s - 1)
    + link_cost(phrase, melody, n, s, notes, steps)
}

// The least cost of a whole passage. Its last note is paired, and any steps after that are missing.
pub spec fn match_cost(phrase: Phrase, passage: [Note]) -> Int {
  opaque

  claim 0 <= result <= phrase.tolerance + 1
  claim every steps in 0..=phrase.steps.size { result <= cost_if_ended(phrase, passage, steps) }
  claim result > phrase.tolerance
    or any steps in 0..=phrase.steps.size { result == cost_if_ended(phrase, passage, steps) }

  var least: Int = phrase.tolerance + 1
  for steps in 0..phrase.steps.size + 1 {
    least = min(least, cost_if_ended(phrase, passage, steps))
  }

  least
}

pub spec fn cost_if_ended(phrase: Phrase, passage: [Note], steps: Int) -> Int {
  require 0 <= steps <= phrase.steps.size

  missing = phrase.steps.size - steps
  settled_cost(phrase, passage, passage.size, steps, 0, missing) + missing * phrase.prices.missing
}

// What a passage has cost already if it's to go on, so that one of the phrase's steps is still to
// be paired with a note that hasn't been typed.
pub spec fn cost_so_far(phrase: Phrase, passage: [Note]) -> Int {
  opaque

  claim 0 <= result <= phrase.tolerance + 1
  claim every notes in 0..=passage.size {
    every steps in 0..phrase.steps.size {
      result <= cost_if_continued(phrase, passage, notes, steps)
    }
  }

  claim result > phrase.tolerance or any notes in 0..=passage.size {
    any steps in 0..phrase.steps.size { result == cost_if_continued(phrase, passage, notes, steps) }
  }

  var least: Int = phrase.tolerance + 1
  for notes in 0..passage.size + 1 {
    invariant 0 <= least <= phrase.tolerance + 1
    invariant every n in 0..notes {
      every s in 0..phrase.steps.size { least <= cost_if_continued(phrase, passage, n, s) }
    }

    invariant least > phrase.tolerance or any n in 0..=passage.size {
      any s in 0..phrase.steps.size { least == cost_if_continued(phrase, passage, n, s) }
    }

    for steps in 0..phrase.steps.size {
      invariant 0 <= least <= phrase.tolerance + 1
      invariant every n in 0..notes {
        every s in 0..phrase.steps.size { least <= cost_if_continued(phrase, passage, n, s) }
      }

      invariant every s in 0..steps { least <= cost_if_continued(phrase, passage, notes, s) }
      invariant least > phrase.tolerance or any n in 0..=passage.size {
        any s in 0..phrase.steps.size { least == cost_if_continued(phrase, passage, n, s) }
      }

      least = min(least, cost_if_continued(phrase, passage, notes, steps))
    }
  }

  least
}

// The pair (notes, steps) is the last so far. The next may come directly, or else after an ornament
// or a missing step that excuses this one's duration, if the phrase has a step to spare.
pub spec fn cost_if_continued(phrase: Phrase, passage: [Note], notes: Int, steps: Int) -> Int {
  require 0 <= notes <= passage.size, 0 <= steps <= phrase.steps.size

  ornaments = passage.size - notes
  directly = settled_cost(phrase, passage, notes, steps, ornaments, 0)
  ornamented =
    settled_cost(phrase, passage, notes, steps, ornaments + 1, 0) + phrase.prices.ornament
  shortened = settled_cost(phrase, passage, notes, steps, ornaments, 1) + phrase.prices.missing
  ornaments * phrase.prices.ornament + min(
    min(directly, ornamented),
    if steps + 1 < phrase.steps.size { shortened } else { directly },
  )
}
