// Facts about costs, for the proofs of the search.
part of costs

// What the pair owes in the alignment that has its `settled_cost`.
pub spec fn settling(
  phrase: Phrase,
  melody: [Note],
  notes: Int,
  steps: Int,
  ornaments: Int,
  missing: Int,
) -> Timing {
  opaque

  require 0 <= notes <= melody.size, 0 <= steps <= phrase.steps.size
  claim settled_cost(phrase, melody, notes, steps, ornaments, missing)
    == paired_cost(phrase, melody, notes, steps, result)
      + charge(phrase, result, ornaments, missing)

  least = settled_cost(phrase, melody, notes, steps, ornaments, missing)
  if least == paired_cost(phrase, melody, notes, steps, :fits) { return :fits }
  shorter = paired_cost(phrase, melody, notes, steps, :shorter)
    + charge(phrase, :shorter, ornaments, missing)
  if least == shorter { :shorter } else { :longer }
}

proof fn tries_each(
  phrase: Phrase,
  melody: [Note],
  notes: Int,
  steps: Int,
  owed: Timing,
  n: Int,
  s: Int,
  a: Int,
  b: Int,
) {
  require 0 <= n <= notes <= melody.size, 0 <= s <= steps <= phrase.steps.size, n < notes or s == 0
  require 0 <= a, 0 <= b < steps, a < n or (a == n and b < s)
  require owed == owed_by_link(phrase, melody, a, b, notes, steps)
  decreases (n, s)
  claim least_by_pair_before(phrase, melody, notes, steps, owed, n, s)
    <= cost_by_link(phrase, melody, a, b, notes, steps)

  if s == 0 {
    tries_each(phrase, melody, notes, steps, owed, n - 1, steps, a, b)
  } else {
    if a < n or b < s - 1 {
      tries_each(phrase, melody, notes, steps, owed, n, s - 1, a, b)
    }
  }
}

proof fn finds_one(
  phrase: Phrase,
  melody: [Note],
  notes: Int,
  steps: Int,
  owed: Timing,
  n: Int,
  s: Int,
) {
  require 0 <= n <= notes <= melody.size, 0 <= s <= steps <= phrase.steps.size, n < notes or s == 0
  require least_by_pair_before(phrase, melody, notes, steps, owed, n, s) <= phrase.tolerance
  decreases (n, s)
  claim any a in 0..notes {
    any b in 0..steps {
      least_by_pair_before(phrase, melody, notes, steps, owed, n, s)
          == cost_by_link(phrase, melody, a, b, notes, steps)
        and owed == owed_by_link(phrase, melody, a, b, notes, steps)
    }
  }

  if s == 0 {
    finds_one(phrase, melody, notes, steps, owed, n - 1, steps)
  } else {
    if least_by_pair_before(phrase, melody, notes, steps, owed, n, s)
        == least_by_pair_before(phrase, melody, notes, steps, owed, n, s - 1) {
      finds_one(phrase, melody, notes, steps, owed, n, s - 1)
    }
  }
}

pub proof fn paired_cost_is_least(
  phrase: Phrase,
  melody: [Note],
  n: Int,
  s: Int,
  notes: Int,
  steps: Int,
) {
  require 0 <= n < notes <= melody.size, 0 <= s < steps <= phrase.steps.size
  claim paired_cost(phrase, melody, notes, steps, owed_by_link(phrase, melody, n, s, notes, steps))
    <= cost_by_link(phrase, melody, n, s, notes, steps)

  owed = owed_by_link(phrase, melody, n, s, notes, steps)
  tries_each(phrase, melody, notes, steps, owed, notes, 0, n, s)
}

pub proof fn paired_cost_is_reached(
  phrase: Phrase,
  melody: [Note],
  notes: Int,
  steps: Int,
  owed: Timing,
) {
  require 0 < notes <= melody.size, 0 <= steps <= phrase.steps.size
  require paired_cost(phrase, melody, notes, steps, owed) <= phrase.tolerance
  claim any n in 0..notes {
    any s in 0..steps {
      paired_cost(phrase, melody, notes, steps, owed)
          == cost_by_link(phrase, melody, n, s, notes, steps)
        and owed == owed_by_link(phrase, melody, n, s, notes, steps)
    }
  }

  finds_one(phrase, melody, notes, steps, owed, notes, 0)
}

pub proof fn paired_cost_at_start(phrase: Phrase, melody: [Note]) {
  claim paired_cost(phrase, melody, 0, 0, :fits) == 0
  claim every steps in 0..=phrase.steps.size {
    every owed: Timing {
      (steps == 0 and owed is :fits)
        or paired_cost(phrase, melody, 0, steps, owed) > phrase.tolerance
    }
  }
}

// The notes after a pair make no difference to its cost.
pub proof fn later_notes_are_ignored(
  phrase: Phrase,
  melody: [Note],
  size: Int,
  notes: Int,
  steps: Int,
) {
  require 0 <= notes <= size <= melody.size, 0 <= steps <= phrase.steps.size
  decreases (notes, 1, 0, 0)
  claim every owed: Timing {
    paired_cost(phrase, melody[..size], notes, steps, owed)
      == paired_cost(phrase, melody, notes, steps, owed)
  } by {
    same_choices(phrase, melody, size, notes, steps, owed, notes, 0)
  }
}

proof fn same_choices(
  phrase: Phrase,
  melody: [Note],
  size: Int,
  notes: Int,
  steps: Int,
  owed: Timing,
  n: Int,
  s: Int,
) {
  require 0 <= n <= notes <= size <= melody.size,
    0 <= s <= steps <= phrase.steps.size,
    n < notes or s == 0
  decreases (notes, 0, n, s)
  claim least_by_pair_before(phrase, melody[..size], notes, steps, owed, n, s)
    == least_by_pair_before(phrase, melody, notes, steps, owed, n, s)

  if s > 0 {
    same_choices(phrase, melody, size, notes, steps, owed, n, s - 1)

    // The pair before this one costs the same in both, by induction.
    later_notes_are_ignored(phrase, melody, size, n, s - 1)
  } else if n > 0 {
    same_choices(phrase, melody, size, notes, steps, owed, n - 1, steps)
  }
}

// Each note beyond the number of steps is an ornament.
proof fn extra_notes_cost(phrase: Phrase, melody: [Note], notes: Int, steps: Int, owed: Timing) {
  require 0 <= notes <= melody.size, 0 <= steps <= phrase.steps.size
  decreases notes
  claim paired_cost(phrase, melody, notes, steps, owed) > phrase.tolerance
    or (notes - steps) * phrase.prices.ornament <= paired_cost(phrase, melody, notes, steps, owed)

  if notes == 0 or paired_cost(phrase, melody, notes, steps, owed) > phrase.tolerance { return }
  paired_cost_is_reached(phrase, melody, notes, steps, owed)
  prove every n in 0..notes {
    every s in 0..steps {
      if cost_by_link(phrase, melody, n, s, notes, steps) <= phrase.tolerance {
        (notes - steps) * phrase.prices.ornament <= cost_by_link(phrase, melody, n, s, notes, steps)
      }
    }
  } by {
    extra_notes_cost(
      phrase,
      melody,
      n,
      s,
      settling(phrase, melody, n, s, notes - n - 1, steps - s - 1),
    )
  }
}

pub proof fn matches_are_short(phrase: Phrase, passage: [Note]) {
  claim if match_cost(phrase, passage) <= phrase.tolerance {
    passage.size <= phrase.longest_match()
  }

  claim if cost_so_far(phrase, passage) <= phrase.tolerance {
    passage.size < phrase.longest_match()
  }

  prove every notes in 0..=passage.size {
    every steps in 0..=phrase.steps.size {
      if cost_if_continued(phrase, passage, notes, steps) <= phrase.tolerance {
        passage.size - steps <= phrase.tolerance / phrase.prices.ornament
      }
    }
  } by {
    // The last pair may owe anything.
    extra_notes_cost(phrase, passage, notes, steps, :fits)
    extra_notes_cost(phrase, passage, notes, steps, :shorter)
    extra_notes_cost(phrase, passage, notes, steps, :longer)  // This completes the cases.
  }

  prove every steps in 0..=phrase.steps.size {
    if cost_if_ended(phrase, passage, steps) <= phrase.tolerance {
      passage.size - steps <= phrase.tolerance / phrase.prices.ornament
    }
  }
}

proof fn later_pair_costs_more(
  phrase: Phrase,
  passage: [Note],
  size: Int,
  notes: Int,
  steps: Int,
  owed: Timing,
) {
  require 0 <= size < notes <= passage.size, 0 <= steps <= phrase.steps.size
  decreases notes
  claim cost_so_far(phrase, passage[..size]) <= paired_cost(phrase, passage, notes, steps, owed)

  if paired_cost(phrase, passage, notes, steps, owed) > phrase.tolerance { return }
  paired_cost_is_reached(phrase, passage, notes, steps, owed)
  prove every n in 0..notes {
    every s in 0..steps {
      cost_so_far(phrase, passage[..size]) <= cost_by_link(phrase, passage, n, s, notes, steps)
    }
  } by {
    if n > size {
      later_pair_costs_more(
        phrase,
        passage,
        size,
        n,
        s,
        settling(phrase, passage, n, s, notes - n - 1, steps - s - 1),
      )
    } else {
      later_notes_are_ignored(phrase, passage, size, n, s)
      prove cost_if_continued(phrase, passage[..size], n, s)
        <= cost_by_link(phrase, passage, n, s, notes, steps)
    }
  }
}

// However a passage goes on, it costs at least what it had cost so far.
pub proof fn cost_only_grows(phrase: Phrase, passage: [Note], size: Int) {
  require 0 <= size < passage.size
  claim cost_so_far(phrase, passage[..size]) <= match_cost(phrase, passage)
  claim cost_so_far(phrase, passage[..size]) <= cost_so_far(phrase, passage)

  prove every steps in 0..=phrase.steps.size {
    cost_so_far(phrase, passage[..size]) <= cost_if_ended(phrase, passage, steps)
  } by {
    later_pair_costs_more(
      phrase,
      passage,
      size,
      passage.size,
      steps,
      settling(phrase, passage, passage.size, steps, 0, phrase.steps.size - steps),
    )
  }

  prove every notes in 0..=passage.size {
    every steps in 0..phrase.steps.size {
      cost_so_far(phrase, passage[..size]) <= cost_if_continued(phrase, passage, notes, steps)
    }
  } by {
    if notes > size {
      later_pair_costs_more(phrase, passage, size, notes, steps, :fits)
      later_pair_costs_more(phrase, passage, size, notes, steps, :shorter)
      later_pair_costs_more(phrase, passage, size, notes, steps, :longer)
    } else {
      later_notes_are_ignored(phrase, passage, size, notes, steps)
      prove cost_if_continued(phrase, passage[..size], notes, steps)
        <= cost_if_continued(phrase, passage, notes, steps)
    }
  }
}
