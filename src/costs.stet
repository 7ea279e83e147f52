// What it costs to match a passage with a phrase. These definitions are only for claims, and share
// no code with the search. Any cost over the tolerance is given as tolerance + 1.
import ./notes { Note }
import ./phrases { Phrase }

// How far the first `notes` notes rise in all.
pub spec fn rise(melody: [Note], notes: Int) -> Int {
  require 0 <= notes <= melody.size
  claim -99 * notes <= result <= 99 * notes

  melody[..notes].sum(note => Int(note.step))
}

pub spec fn phrase_rise(phrase: Phrase, steps: Int) -> Int {
  require 0 <= steps <= phrase.steps.size
  claim -99 * steps <= result <= 99 * steps

  phrase.steps[..steps].sum(step => Int(step))
}

// The cost of pairing note number `notes` with step number `steps`, if the pair before that is
// (from_notes, from_steps). The notes in between are ornaments, and the steps are missing.
pub spec fn link_cost(
  phrase: Phrase,
  melody: [Note],
  from_notes: Int,
  from_steps: Int,
  notes: Int,
  steps: Int,
) -> Int {
  require 0 <= from_notes < notes <= melody.size, 0 <= from_steps < steps <= phrase.steps.size
  claim result >= 0

  sung = rise(melody, notes) - rise(melody, from_notes)
  expected = phrase_rise(phrase, steps) - phrase_rise(phrase, from_steps)
  (notes - from_notes - 1) * phrase.prices.ornament
    + (steps - from_steps - 1) * phrase.prices.missing
    + if sung == expected { 0 } else { phrase.prices.altered }
}

// The least cost of aligning the first `notes` notes with the first `steps` steps, so that the last
// of each are paired.
pub spec fn paired_cost(phrase: Phrase, melody: [Note], notes: Int, steps: Int) -> Int {
  opaque

  require 0 <= notes <= melody.size, 0 <= steps <= phrase.steps.size
  decreases (notes, 1, 0, 0)
  claim 0 <= result <= phrase.tolerance + 1

  if notes == 0 and steps == 0 { return 0 }
  least_by_pair_before(phrase, melody, notes, steps, notes, 0)
}

// Tries each choice of the pair before that one, up to but not including (n, s).
spec fn least_by_pair_before(
  phrase: Phrase,
  melody: [Note],
  notes: Int,
  steps: Int,
  n: Int,
  s: Int,
) -> Int {
  require 0 <= n <= notes <= melody.size, 0 <= s <= steps <= phrase.steps.size, n < notes or s == 0
  decreases (notes, 0, n, s)
  claim 0 <= result <= phrase.tolerance + 1

  if s == 0 {
    if n == 0 { return phrase.tolerance + 1 }
    return least_by_pair_before(phrase, melody, notes, steps, n - 1, steps)
  }

  min(
    least_by_pair_before(phrase, melody, notes, steps, n, s - 1),
    paired_cost(phrase, melody, n, s - 1) + link_cost(phrase, melody, n, s - 1, notes, steps),
  )
}

proof fn tries_each(
  phrase: Phrase,
  melody: [Note],
  notes: Int,
  steps: Int,
  n: Int,
  s: Int,
  a: Int,
  b: Int,
) {
  require 0 <= n <= notes <= melody.size, 0 <= s <= steps <= phrase.steps.size, n < notes or s == 0
  require 0 <= a, 0 <= b < steps, a < n or (a == n and b < s)
  decreases (n, s)
  claim least_by_pair_before(phrase, melody, notes, steps, n, s)
    <= paired_cost(phrase, melody, a, b) + link_cost(phrase, melody, a, b, notes, steps)

  if s == 0 {
    tries_each(phrase, melody, notes, steps, n - 1, steps, a, b)
  } else {
    if a < n or b < s - 1 { tries_each(phrase, melody, notes, steps, n, s - 1, a, b) }
  }
}

proof fn finds_one(phrase: Phrase, melody: [Note], notes: Int, steps: Int, n: Int, s: Int) {
  require 0 <= n <= notes <= melody.size, 0 <= s <= steps <= phrase.steps.size, n < notes or s == 0
  require least_by_pair_before(phrase, melody, notes, steps, n, s) <= phrase.tolerance
  decreases (n, s)
  claim any a in 0..notes {
    any b in 0..steps {
      least_by_pair_before(phrase, melody, notes, steps, n, s)
        == paired_cost(phrase, melody, a, b) + link_cost(phrase, melody, a, b, notes, steps)
    }
  }

  if s == 0 {
    finds_one(phrase, melody, notes, steps, n - 1, steps)
  } else {
    if least_by_pair_before(phrase, melody, notes, steps, n, s)
        == least_by_pair_before(phrase, melody, notes, steps, n, s - 1) {
      finds_one(phrase, melody, notes, steps, n, s - 1)
    }
  }
}

pub proof fn paired_cost_is_least(
  phrase: Phrase,
  melody: [Note],
  n: Int,
  s: Int,
  notes: Int,
  steps: Int,
) {
  require 0 <= n < notes <= melody.size, 0 <= s < steps <= phrase.steps.size
  claim paired_cost(phrase, melody, notes, steps)
    <= paired_cost(phrase, melody, n, s) + link_cost(phrase, melody, n, s, notes, steps)

  tries_each(phrase, melody, notes, steps, notes, 0, n, s)
}

pub proof fn paired_cost_is_reached(phrase: Phrase, melody: [Note], notes: Int, steps: Int) {
  require 0 < notes <= melody.size, 0 <= steps <= phrase.steps.size
  require paired_cost(phrase, melody, notes, steps) <= phrase.tolerance
  claim any n in 0..notes {
    any s in 0..steps {
      paired_cost(phrase, melody, notes, steps)
        == paired_cost(phrase, melody, n, s) + link_cost(phrase, melody, n, s, notes, steps)
    }
  }

  finds_one(phrase, melody, notes, steps, notes, 0)
}

pub proof fn paired_cost_at_start(phrase: Phrase, melody: [Note]) {
  claim paired_cost(phrase, melody, 0, 0) == 0
  claim every steps in 1..=phrase.steps.size {
    paired_cost(phrase, melody, 0, steps) > phrase.tolerance
  }
}

// The least cost of a whole passage. Its last note is paired, and any steps after that are missing.
pub spec fn match_cost(phrase: Phrase, passage: [Note]) -> Int {
  opaque

  claim 0 <= result <= phrase.tolerance + 1
  claim every steps in 0..=phrase.steps.size { result <= cost_if_ended(phrase, passage, steps) }
  claim result > phrase.tolerance
    or any steps in 0..=phrase.steps.size { result == cost_if_ended(phrase, passage, steps) }

  var least: Int = phrase.tolerance + 1
  for steps in 0..phrase.steps.size + 1 {
    least = min(least, cost_if_ended(phrase, passage, steps))
  }

  least
}

pub spec fn cost_if_ended(phrase: Phrase, passage: [Note], steps: Int) -> Int {
  require 0 <= steps <= phrase.steps.size

  paired_cost(phrase, passage, passage.size, steps)
    + (phrase.steps.size - steps) * phrase.prices.missing
}

// What a passage has cost already if it's to go on, so that one of the phrase's steps is still to
// be paired with a note that hasn't been typed.
pub spec fn cost_so_far(phrase: Phrase, passage: [Note]) -> Int {
  opaque

  claim 0 <= result <= phrase.tolerance + 1
  claim every notes in 0..=passage.size {
    every steps in 0..phrase.steps.size {
      result <= cost_if_continued(phrase, passage, notes, steps)
    }
  }

  claim result > phrase.tolerance or any notes in 0..=passage.size {
    any steps in 0..phrase.steps.size { result == cost_if_continued(phrase, passage, notes, steps) }
  }

  var least: Int = phrase.tolerance + 1
  for notes in 0..passage.size + 1 {
    invariant 0 <= least <= phrase.tolerance + 1
    invariant every n in 0..notes {
      every s in 0..phrase.steps.size { least <= cost_if_continued(phrase, passage, n, s) }
    }

    invariant least > phrase.tolerance or any n in 0..=passage.size {
      any s in 0..phrase.steps.size { least == cost_if_continued(phrase, passage, n, s) }
    }

    for steps in 0..phrase.steps.size {
      invariant 0 <= least <= phrase.tolerance + 1
      invariant every n in 0..notes {
        every s in 0..phrase.steps.size { least <= cost_if_continued(phrase, passage, n, s) }
      }

      invariant every s in 0..steps { least <= cost_if_continued(phrase, passage, notes, s) }
      invariant least > phrase.tolerance or any n in 0..=passage.size {
        any s in 0..phrase.steps.size { least == cost_if_continued(phrase, passage, n, s) }
      }

      least = min(least, cost_if_continued(phrase, passage, notes, steps))
    }
  }

  least
}

pub spec fn cost_if_continued(phrase: Phrase, passage: [Note], notes: Int, steps: Int) -> Int {
  require 0 <= notes <= passage.size, 0 <= steps <= phrase.steps.size

  paired_cost(phrase, passage, notes, steps) + (passage.size - notes) * phrase.prices.ornament
}

// The notes after a pair make no difference to its cost.
pub proof fn later_notes_are_ignored(
  phrase: Phrase,
  melody: [Note],
  size: Int,
  notes: Int,
  steps: Int,
) {
  require 0 <= notes <= size <= melody.size, 0 <= steps <= phrase.steps.size
  decreases notes
  claim paired_cost(phrase, melody[..size], notes, steps)
    == paired_cost(phrase, melody, notes, steps)

  if notes == 0 { return }

  prove every n in 0..notes {
    every s in 0..steps {
      paired_cost(phrase, melody[..size], n, s) == paired_cost(phrase, melody, n, s)
        and paired_cost(phrase, melody, notes, steps)
          <= paired_cost(phrase, melody, n, s)
            + link_cost(phrase, melody[..size], n, s, notes, steps)
        and paired_cost(phrase, melody[..size], notes, steps)
          <= paired_cost(phrase, melody, n, s) + link_cost(phrase, melody, n, s, notes, steps)
    }
  } by {
    later_notes_are_ignored(phrase, melody, size, n, s)
    paired_cost_is_least(phrase, melody, n, s, notes, steps)
    paired_cost_is_least(phrase, melody[..size], n, s, notes, steps)
  }

  if paired_cost(phrase, melody, notes, steps) <= phrase.tolerance {
    paired_cost_is_reached(phrase, melody, notes, steps)
  }

  if paired_cost(phrase, melody[..size], notes, steps) <= phrase.tolerance {
    paired_cost_is_reached(phrase, melody[..size], notes, steps)
  }
}

// Each note beyond the number of steps is an ornament.
proof fn extra_notes_cost(phrase: Phrase, melody: [Note], notes: Int, steps: Int) {
  require 0 <= notes <= melody.size, 0 <= steps <= phrase.steps.size
  require paired_cost(phrase, melody, notes, steps) <= phrase.tolerance
  decreases notes
  claim (notes - steps) * phrase.prices.ornament <= paired_cost(phrase, melody, notes, steps)

  if notes == 0 { return }
  paired_cost_is_reached(phrase, melody, notes, steps)
  prove every n in 0..notes {
    every s in 0..steps {
      if paired_cost(phrase, melody, n, s) <= phrase.tolerance {
        (notes - steps) * phrase.prices.ornament
          <= paired_cost(phrase, melody, n, s) + link_cost(phrase, melody, n, s, notes, steps)
      }
    }
  } by {
    extra_notes_cost(phrase, melody, n, s)
  }
}

pub proof fn matches_are_short(phrase: Phrase, passage: [Note]) {
  claim if match_cost(phrase, passage) <= phrase.tolerance {
    passage.size <= phrase.longest_match()
  }

  claim if cost_so_far(phrase, passage) <= phrase.tolerance {
    passage.size < phrase.longest_match()
  }

  prove every notes in 0..=passage.size {
    every steps in 0..=phrase.steps.size {
      if cost_if_continued(phrase, passage, notes, steps) <= phrase.tolerance {
        passage.size - steps <= phrase.tolerance / phrase.prices.ornament
      }
    }
  } by {
    extra_notes_cost(phrase, passage, notes, steps)
  }
}

proof fn later_pair_costs_more(phrase: Phrase, passage: [Note], size: Int, notes: Int, steps: Int) {
  require 0 <= size < notes <= passage.size, 0 <= steps <= phrase.steps.size
  decreases notes
  claim cost_so_far(phrase, passage[..size]) <= paired_cost(phrase, passage, notes, steps)

  if paired_cost(phrase, passage, notes, steps) > phrase.tolerance { return }
  paired_cost_is_reached(phrase, passage, notes, steps)
  prove every n in 0..notes {
    every s in 0..steps {
      cost_so_far(phrase, passage[..size])
        <= paired_cost(phrase, passage, n, s) + link_cost(phrase, passage, n, s, notes, steps)
    }
  } by {
    if n > size {
      later_pair_costs_more(phrase, passage, size, n, s)
    } else {
      later_notes_are_ignored(phrase, passage, size, n, s)
    }
  }
}

// However a passage goes on, it costs at least what it had cost so far.
pub proof fn cost_only_grows(phrase: Phrase, passage: [Note], size: Int) {
  require 0 <= size < passage.size
  claim cost_so_far(phrase, passage[..size]) <= match_cost(phrase, passage)
  claim cost_so_far(phrase, passage[..size]) <= cost_so_far(phrase, passage)

  prove every steps in 0..=phrase.steps.size {
    cost_so_far(phrase, passage[..size]) <= cost_if_ended(phrase, passage, steps)
  } by {
    later_pair_costs_more(phrase, passage, size, passage.size, steps)
  }

  prove every notes in 0..=passage.size {
    every steps in 0..phrase.steps.size {
      cost_so_far(phrase, passage[..size]) <= cost_if_continued(phrase, passage, notes, steps)
    }
  } by {
    if notes > size {
      later_pair_costs_more(phrase, passage, size, notes, steps)
    } else {
      later_notes_are_ignored(phrase, passage, size, notes, steps)
    }
  }
}
