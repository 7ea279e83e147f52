// Why `find_anchors` finds each pair at its least cost.
part of pairing

// The ornaments from this anchor up to `position` already cost too much.
spec fn is_spent(phrase: Phrase, anchor: Anchor, position: Int) -> Bool {
  anchor.cost + (position - anchor.notes) * phrase.prices.ornament > phrase.tolerance
}

spec fn slot_for(step: Int, owed: Timing) -> Int {
  2 * step + if owed is :fits { 0 } else { 1 }
}

// `anchors` is `earlier` and then some for the note at `position`, which `latest` finds by slot.
spec fn is_growing(
  phrase: Phrase,
  melody: [Note],
  earlier: [Anchor],
  anchors: [Anchor],
  latest: [Size],
  position: Int,
) -> Bool {
  latest.size == slot_count
    and earlier.size <= anchors.size
    and (every at in 0..earlier.size { anchors[at] == earlier[at] })
    and (every slot in 0..latest.size {
      latest[slot] < anchors.size
        and (latest[slot] < earlier.size
          or slot_for(anchors[latest[slot]].steps - 1, anchors[latest[slot]].owed) == slot)
    })
    and every at in earlier.size..anchors.size {
      anchors[at].notes == position + 1
        and anchors[at].cost <= phrase.tolerance
        and anchors[at].previous < earlier.size
        and 1 <= anchors[at].steps <= phrase.steps.size
        and latest[slot_for(anchors[at].steps - 1, anchors[at].owed)] == at
        and is_linked(phrase, melody, anchors, at)
    }
}

// Extending the anchor at `at` to pair the note at `position` with `step` would gain nothing.
spec fn has_tried(
  phrase: Phrase,
  melody: [Note],
  earlier: [Anchor],
  anchors: [Anchor],
  latest: [Size],
  position: Int,
  at: Int,
  step: Int,
) -> Bool {
  require 0 <= at < earlier.size,
    latest.size == slot_count,
    0 <= step < phrase.steps.size,
    position < melody.size

  from = earlier[at]
  if from.steps > step or from.notes > position { return true }
  total = extended_cost(phrase, melody, from, position + 1, step + 1)
  slot =
    slot_for(step, owed_by_link(phrase, melody, from.notes, from.steps, position + 1, step + 1))
  total > phrase.tolerance
    or (earlier.size <= latest[slot] < anchors.size and anchors[latest[slot]].cost <= total)
}

proof fn note_is_done(
  phrase: Phrase,
  melody: [Note],
  earlier: [Anchor],
  anchors: [Anchor],
  latest: [Size],
  position: Int,
) {
  require 0 <= position < melody.size,
    is_growing(phrase, melody, earlier, anchors, latest, position)
  require every anchor in earlier {
    anchor.notes <= position and is_cheapest(phrase, melody, anchor)
  }

  require has_every_pair(phrase, melody, earlier, position)
  require every at in 0..earlier.size {
    every step in 0..phrase.steps.size {
      has_tried(phrase, melody, earlier, anchors, latest, position, at, step)
    }
  }

  claim every anchor in anchors {
    anchor.notes <= position + 1 and is_cheapest(phrase, melody, anchor)
  }

  claim has_every_pair(phrase, melody, anchors, position + 1)

  prove every steps in 0..=phrase.steps.size {
    every owed: Timing {
      if paired_cost(phrase, melody, position + 1, steps, owed) <= phrase.tolerance {
        steps > 0
          and earlier.size <= latest[slot_for(steps - 1, owed)]
          and anchors[latest[slot_for(steps - 1, owed)]].owed == owed
          and anchors[latest[slot_for(steps - 1, owed)]].cost
            <= paired_cost(phrase, melody, position + 1, steps, owed)
      }
    }
  } by {
    costs.paired_cost_is_reached(phrase, melody, position + 1, steps, owed)
    prove every n in 0..=position {
      every s in 0..steps {
        if costs.cost_by_link(phrase, melody, n, s, position + 1, steps) <= phrase.tolerance {
          any at in 0..earlier.size {
            earlier[at].notes == n
              and earlier[at].steps == s
              and extended_cost(phrase, melody, earlier[at], position + 1, steps)
                == costs.cost_by_link(phrase, melody, n, s, position + 1, steps)
          }
        }
      }
    } by {
      prove paired_cost(
        phrase,
        melody,
        n,
        s,
        costs.settling(phrase, melody, n, s, position - n, steps - s - 1),
      ) <= phrase.tolerance
    }
  }

  prove every at in earlier.size..anchors.size { is_cheapest(phrase, melody, anchors[at]) } by {
    from = earlier[anchors[at].previous]
    costs.paired_cost_is_least(
      phrase,
      melody,
      from.notes,
      from.steps,
      position + 1,
      anchors[at].steps,
    )
  }
}

// Once every anchor is spent, no later note can be paired within the tolerance.
proof fn no_pair_follows(phrase: Phrase, melody: [Note], anchors: [Anchor], position: Int) {
  require 0 <= position <= melody.size, has_every_pair(phrase, melody, anchors, position)
  require every anchor in anchors {
    is_cheapest(phrase, melody, anchor) and is_spent(phrase, anchor, position)
  }

  claim has_every_pair(phrase, melody, anchors, melody.size)

  prove every notes in position + 1..=melody.size {
    every steps in 0..=phrase.steps.size {
      every owed: Timing {
        paired_cost(phrase, melody, notes, steps, owed) > phrase.tolerance
      }
    }
  } by {
    later_pair_is_too_dear(phrase, melody, anchors, position, notes, steps, owed)
  }
}

proof fn later_pair_is_too_dear(
  phrase: Phrase,
  melody: [Note],
  anchors: [Anchor],
  position: Int,
  notes: Int,
  steps: Int,
  owed: Timing,
) {
  require 0 <= position < notes <= melody.size, 0 <= steps <= phrase.steps.size
  require has_every_pair(phrase, melody, anchors, position)
  require every anchor in anchors {
    is_cheapest(phrase, melody, anchor) and is_spent(phrase, anchor, position)
  }

  decreases notes
  claim paired_cost(phrase, melody, notes, steps, owed) > phrase.tolerance

  if paired_cost(phrase, melody, notes, steps, owed) > phrase.tolerance { return }
  costs.paired_cost_is_reached(phrase, melody, notes, steps, owed)
  prove every n in 0..notes {
    every s in 0..steps {
      costs.cost_by_link(phrase, melody, n, s, notes, steps) > phrase.tolerance
    }
  } by {
    earlier = costs.settling(phrase, melody, n, s, notes - n - 1, steps - s - 1)
    if n > position {
      later_pair_is_too_dear(phrase, melody, anchors, position, n, s, earlier)
    }

    prove paired_cost(phrase, melody, n, s, earlier) + (notes - n - 1) * phrase.prices.ornament
      > phrase.tolerance
  }
}
