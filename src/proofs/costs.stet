// Facts about costs, for the proofs of the search.
part of costs

proof fn tries_each(
  phrase: Phrase,
  melody: [Note],
  notes: Int,
  steps: Int,
  n: Int,
  s: Int,
  a: Int,
  b: Int,
) {
  require 0 <= n <= notes <= melody.size, 0 <= s <= steps <= phrase.steps.size, n < notes or s == 0
  require 0 <= a, 0 <= b < steps, a < n or (a == n and b < s)
  decreases (n, s)
  claim least_by_pair_before(phrase, melody, notes, steps, n, s)
    <= paired_cost(phrase, melody, a, b) + link_cost(phrase, melody, a, b, notes, steps)

  if s == 0 {
    tries_each(phrase, melody, notes, steps, n - 1, steps, a, b)
  } else {
    if a < n or b < s - 1 { tries_each(phrase, melody, notes, steps, n, s - 1, a, b) }
  }
}

proof fn finds_one(phrase: Phrase, melody: [Note], notes: Int, steps: Int, n: Int, s: Int) {
  require 0 <= n <= notes <= melody.size, 0 <= s <= steps <= phrase.steps.size, n < notes or s == 0
  require least_by_pair_before(phrase, melody, notes, steps, n, s) <= phrase.tolerance
  decreases (n, s)
  claim any a in 0..notes {
    any b in 0..steps {
      least_by_pair_before(phrase, melody, notes, steps, n, s)
        == paired_cost(phrase, melody, a, b) + link_cost(phrase, melody, a, b, notes, steps)
    }
  }

  if s == 0 {
    finds_one(phrase, melody, notes, steps, n - 1, steps)
  } else {
    if least_by_pair_before(phrase, melody, notes, steps, n, s)
        == least_by_pair_before(phrase, melody, notes, steps, n, s - 1) {
      finds_one(phrase, melody, notes, steps, n, s - 1)
    }
  }
}

pub proof fn paired_cost_is_least(
  phrase: Phrase,
  melody: [Note],
  n: Int,
  s: Int,
  notes: Int,
  steps: Int,
) {
  require 0 <= n < notes <= melody.size, 0 <= s < steps <= phrase.steps.size
  claim paired_cost(phrase, melody, notes, steps)
    <= paired_cost(phrase, melody, n, s) + link_cost(phrase, melody, n, s, notes, steps)

  tries_each(phrase, melody, notes, steps, notes, 0, n, s)
}

pub proof fn paired_cost_is_reached(phrase: Phrase, melody: [Note], notes: Int, steps: Int) {
  require 0 < notes <= melody.size, 0 <= steps <= phrase.steps.size
  require paired_cost(phrase, melody, notes, steps) <= phrase.tolerance
  claim any n in 0..notes {
    any s in 0..steps {
      paired_cost(phrase, melody, notes, steps)
        == paired_cost(phrase, melody, n, s) + link_cost(phrase, melody, n, s, notes, steps)
    }
  }

  finds_one(phrase, melody, notes, steps, notes, 0)
}

pub proof fn paired_cost_at_start(phrase: Phrase, melody: [Note]) {
  claim paired_cost(phrase, melody, 0, 0) == 0
  claim every steps in 1..=phrase.steps.size {
    paired_cost(phrase, melody, 0, steps) > phrase.tolerance
  }
}

// The notes after a pair make no difference to its cost.
pub proof fn later_notes_are_ignored(
  phrase: Phrase,
  melody: [Note],
  size: Int,
  notes: Int,
  steps: Int,
) {
  require 0 <= notes <= size <= melody.size, 0 <= steps <= phrase.steps.size
  decreases notes
  claim paired_cost(phrase, melody[..size], notes, steps)
    == paired_cost(phrase, melody, notes, steps)

  if notes == 0 { return }

  prove every n in 0..notes {
    every s in 0..steps {
      paired_cost(phrase, melody[..size], n, s) == paired_cost(phrase, melody, n, s)
        and paired_cost(phrase, melody, notes, steps)
          <= paired_cost(phrase, melody, n, s)
            + link_cost(phrase, melody[..size], n, s, notes, steps)
        and paired_cost(phrase, melody[..size], notes, steps)
          <= paired_cost(phrase, melody, n, s) + link_cost(phrase, melody, n, s, notes, steps)
    }
  } by {
    later_notes_are_ignored(phrase, melody, size, n, s)
    paired_cost_is_least(phrase, melody, n, s, notes, steps)
    paired_cost_is_least(phrase, melody[..size], n, s, notes, steps)
  }

  if paired_cost(phrase, melody, notes, steps) <= phrase.tolerance {
    paired_cost_is_reached(phrase, melody, notes, steps)
  }

  if paired_cost(phrase, melody[..size], notes, steps) <= phrase.tolerance {
    paired_cost_is_reached(phrase, melody[..size], notes, steps)
  }
}

// Each note beyond the number of steps is an ornament.
proof fn extra_notes_cost(phrase: Phrase, melody: [Note], notes: Int, steps: Int) {
  require 0 <= notes <= melody.size, 0 <= steps <= phrase.steps.size
  require paired_cost(phrase, melody, notes, steps) <= phrase.tolerance
  decreases notes
  claim (notes - steps) * phrase.prices.ornament <= paired_cost(phrase, melody, notes, steps)

  if notes == 0 { return }
  paired_cost_is_reached(phrase, melody, notes, steps)
  prove every n in 0..notes {
    every s in 0..steps {
      if paired_cost(phrase, melody, n, s) <= phrase.tolerance {
        (notes - steps) * phrase.prices.ornament
          <= paired_cost(phrase, melody, n, s) + link_cost(phrase, melody, n, s, notes, steps)
      }
    }
  } by {
    extra_notes_cost(phrase, melody, n, s)
  }
}

pub proof fn matches_are_short(phrase: Phrase, passage: [Note]) {
  claim if match_cost(phrase, passage) <= phrase.tolerance {
    passage.size <= phrase.longest_match()
  }

  claim if cost_so_far(phrase, passage) <= phrase.tolerance {
    passage.size < phrase.longest_match()
  }

  prove every notes in 0..=passage.size {
    every steps in 0..=phrase.steps.size {
      if cost_if_continued(phrase, passage, notes, steps) <= phrase.tolerance {
        passage.size - steps <= phrase.tolerance / phrase.prices.ornament
      }
    }
  } by {
    extra_notes_cost(phrase, passage, notes, steps)
  }
}

proof fn later_pair_costs_more(phrase: Phrase, passage: [Note], size: Int, notes: Int, steps: Int) {
  require 0 <= size < notes <= passage.size, 0 <= steps <= phrase.steps.size
  decreases notes
  claim cost_so_far(phrase, passage[..size]) <= paired_cost(phrase, passage, notes, steps)

  if paired_cost(phrase, passage, notes, steps) > phrase.tolerance { return }
  paired_cost_is_reached(phrase, passage, notes, steps)
  prove every n in 0..notes {
    every s in 0..steps {
      cost_so_far(phrase, passage[..size])
        <= paired_cost(phrase, passage, n, s) + link_cost(phrase, passage, n, s, notes, steps)
    }
  } by {
    if n > size {
      later_pair_costs_more(phrase, passage, size, n, s)
    } else {
      later_notes_are_ignored(phrase, passage, size, n, s)
    }
  }
}

// However a passage goes on, it costs at least what it had cost so far.
pub proof fn cost_only_grows(phrase: Phrase, passage: [Note], size: Int) {
  require 0 <= size < passage.size
  claim cost_so_far(phrase, passage[..size]) <= match_cost(phrase, passage)
  claim cost_so_far(phrase, passage[..size]) <= cost_so_far(phrase, passage)

  prove every steps in 0..=phrase.steps.size {
    cost_so_far(phrase, passage[..size]) <= cost_if_ended(phrase, passage, steps)
  } by {
    later_pair_costs_more(phrase, passage, size, passage.size, steps)
  }

  prove every notes in 0..=passage.size {
    every steps in 0..phrase.steps.size {
      cost_so_far(phrase, passage[..size]) <= cost_if_continued(phrase, passage, notes, steps)
    }
  } by {
    if notes > size {
      later_pair_costs_more(phrase, passage, size, notes, steps)
    } else {
      later_notes_are_ignored(phrase, passage, size, notes, steps)
    }
  }
}
