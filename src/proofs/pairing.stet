// Why `find_anchors` finds each pair at its least cost.
part of pairing

// The ornaments from this anchor up to `position` already cost too much.
spec fn is_spent(phrase: Phrase, anchor: Anchor, position: Int) -> Bool {
  anchor.cost + (position - anchor.notes) * phrase.prices.ornament > phrase.tolerance
}

// `anchors` is `earlier` and then some for the note at `position`, which `latest` finds by step.
spec fn is_growing(
  phrase: Phrase,
  melody: [Note],
  earlier: [Anchor],
  anchors: [Anchor],
  latest: [Size],
  position: Int,
) -> Bool {
  latest.size == max_phrase_size
    and earlier.size <= anchors.size
    and (every at in 0..earlier.size { anchors[at] == earlier[at] })
    and (every step in 0..latest.size {
      latest[step] < anchors.size
        and (latest[step] < earlier.size or anchors[latest[step]].steps == step + 1)
    })
    and every at in earlier.size..anchors.size {
      anchors[at].notes == position + 1
        and anchors[at].cost <= phrase.tolerance
        and anchors[at].previous < earlier.size
        and 1 <= anchors[at].steps <= phrase.steps.size
        and latest[anchors[at].steps - 1] == at
        and is_linked(phrase, melody, anchors, at)
    }
}

// Extending the anchor at `at` to pair the note at `position` with `step` would gain nothing.
spec fn has_tried(
  phrase: Phrase,
  melody: [Note],
  earlier: [Anchor],
  anchors: [Anchor],
  latest: [Size],
  position: Int,
  at: Int,
  step: Int,
) -> Bool {
  require 0 <= at < earlier.size,
    0 <= step < latest.size,
    step < phrase.steps.size,
    position < melody.size

  from = earlier[at]
  if from.steps > step or from.notes > position { return true }
  total = from.cost + link_cost(phrase, melody, from.notes, from.steps, position + 1, step + 1)
  total > phrase.tolerance
    or (earlier.size <= latest[step] < anchors.size and anchors[latest[step]].cost <= total)
}

proof fn note_is_done(
  phrase: Phrase,
  melody: [Note],
  earlier: [Anchor],
  anchors: [Anchor],
  latest: [Size],
  position: Int,
) {
  require 0 <= position < melody.size,
    is_growing(phrase, melody, earlier, anchors, latest, position)
  require every anchor in earlier {
    anchor.notes <= position and is_cheapest(phrase, melody, anchor)
  }

  require has_every_pair(phrase, melody, earlier, position)
  require every at in 0..earlier.size {
    every step in 0..phrase.steps.size {
      has_tried(phrase, melody, earlier, anchors, latest, position, at, step)
    }
  }

  claim every anchor in anchors {
    anchor.notes <= position + 1 and is_cheapest(phrase, melody, anchor)
  }

  claim has_every_pair(phrase, melody, anchors, position + 1)

  prove every steps in 0..=phrase.steps.size {
    if paired_cost(phrase, melody, position + 1, steps) <= phrase.tolerance {
      steps > 0
        and earlier.size <= latest[steps - 1]
        and anchors[latest[steps - 1]].cost <= paired_cost(phrase, melody, position + 1, steps)
    }
  } by {
    costs.paired_cost_is_reached(phrase, melody, position + 1, steps)
  }

  prove every at in earlier.size..anchors.size { is_cheapest(phrase, melody, anchors[at]) } by {
    from = earlier[anchors[at].previous]
    costs.paired_cost_is_least(
      phrase,
      melody,
      from.notes,
      from.steps,
      position + 1,
      anchors[at].steps,
    )
  }
}

// Once every anchor is spent, no later note can be paired within the tolerance.
proof fn no_pair_follows(phrase: Phrase, melody: [Note], anchors: [Anchor], position: Int) {
  require 0 <= position <= melody.size, has_every_pair(phrase, melody, anchors, position)
  require every anchor in anchors {
    is_cheapest(phrase, melody, anchor) and is_spent(phrase, anchor, position)
  }

  claim has_every_pair(phrase, melody, anchors, melody.size)

  prove every notes in position + 1..=melody.size {
    every steps in 0..=phrase.steps.size {
      paired_cost(phrase, melody, notes, steps) > phrase.tolerance
    }
  } by {
    if paired_cost(phrase, melody, notes, steps) <= phrase.tolerance {
      costs.paired_cost_is_reached(phrase, melody, notes, steps)
    }
  }
}
