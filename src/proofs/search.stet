// Why `search` gives each passage its verdict.
part of search

spec fn has_candidate(candidates: [Candidate], start: Int, end: Int, cost: Int) -> Bool {
  any it in candidates { it.start == start and it.end == end and it.cost == cost }
}

spec fn has_span(candidates: [Candidate], start: Int, end: Int) -> Bool {
  any it in candidates { it.start == start and it.end == end }
}

// A passage may be listed several times, once for each step that it could end on.
spec fn are_candidates(reading: Reading, candidates: [Candidate]) -> Bool {
  every it in candidates {
    reading.cost(it.start, it.end) <= it.cost <= reading.phrase.tolerance
  }
}

spec fn has_all_before(reading: Reading, candidates: [Candidate], limit: Int) -> Bool {
  every start in 0..limit {
    every end in 0..=reading.melody.size + 1 {
      if reading.cost(start, end) <= reading.phrase.tolerance {
        has_candidate(candidates, start, end, reading.cost(start, end))
      }
    }
  }
}

proof fn anchor_is_no_cheaper(phrase: Phrase, melody: [Note], anchor: Anchor) {
  require pairing.is_cheapest(phrase, melody, anchor)
  claim costs.cost_if_ended(phrase, melody[..anchor.notes], anchor.steps)
    <= ending_cost(phrase, anchor)
  claim costs.cost_if_continued(phrase, melody, anchor.notes, anchor.steps)
    <= continuing_cost(phrase, anchor, melody.size)

  costs.later_notes_are_ignored(phrase, melody, anchor.notes, anchor.notes, anchor.steps)
}

proof fn some_anchor_ends(
  phrase: Phrase,
  melody: [Note],
  anchors: [Anchor],
  notes: Int,
  steps: Int,
) {
  spec cost = costs.cost_if_ended(phrase, melody[..notes], steps)

  require 0 <= notes <= melody.size, 0 <= steps <= phrase.steps.size, cost <= phrase.tolerance
  require pairing.has_every_pair(phrase, melody, anchors, melody.size)
  require every anchor in anchors { pairing.is_cheapest(phrase, melody, anchor) }

  claim any anchor in anchors {
    anchor.notes == notes and ending_cost(phrase, anchor) == cost
  }

  costs.later_notes_are_ignored(phrase, melody, notes, notes, steps)
}

proof fn some_anchor_goes_on(
  phrase: Phrase,
  melody: [Note],
  anchors: [Anchor],
  notes: Int,
  steps: Int,
) {
  spec cost = costs.cost_if_continued(phrase, melody, notes, steps)

  require 0 <= notes <= melody.size, 0 <= steps <= phrase.steps.size, cost <= phrase.tolerance
  require pairing.has_every_pair(phrase, melody, anchors, melody.size)
  require every anchor in anchors { pairing.is_cheapest(phrase, melody, anchor) }

  claim any anchor in anchors {
    anchor.steps == steps and continuing_cost(phrase, anchor, melody.size) == cost
  }
}

proof fn anchors_give_the_costs(reading: Reading, start: Int, anchors: [Anchor]) {
  spec phrase = reading.phrase
  spec rest = reading.melody[start..]

  require 0 <= start < reading.melody.size
  require pairing.has_every_pair(phrase, rest, anchors, rest.size)
  require every anchor in anchors { pairing.is_cheapest(phrase, rest, anchor) }

  claim every anchor in anchors {
    (anchor.notes == 0 or reading.cost(start, start + anchor.notes) <= ending_cost(phrase, anchor))
      and (anchor.steps == phrase.steps.size
        or cost_so_far(phrase, rest) <= continuing_cost(phrase, anchor, rest.size))
  } by {
    anchor_is_no_cheaper(phrase, rest, anchor)
  }

  claim every end in start + 1..=reading.melody.size {
    if reading.cost(start, end) <= phrase.tolerance {
      any anchor in anchors {
        start + anchor.notes == end and ending_cost(phrase, anchor) == reading.cost(start, end)
      }
    }
  } by {
    prove every steps in 0..=phrase.steps.size {
      if costs.cost_if_ended(phrase, rest[..end - start], steps) <= phrase.tolerance {
        any anchor in anchors {
          start + anchor.notes == end
            and ending_cost(phrase, anchor)
              == costs.cost_if_ended(phrase, rest[..end - start], steps)
        }
      }
    } by {
      some_anchor_ends(phrase, rest, anchors, end - start, steps)
    }
  }

  claim if cost_so_far(phrase, rest) <= phrase.tolerance {
    any anchor in anchors {
      anchor.steps < phrase.steps.size
        and continuing_cost(phrase, anchor, rest.size) == cost_so_far(phrase, rest)
    }
  } by {
    prove every notes in 0..=rest.size {
      every steps in 0..phrase.steps.size {
        if costs.cost_if_continued(phrase, rest, notes, steps) <= phrase.tolerance {
          any anchor in anchors {
            anchor.steps == steps
              and continuing_cost(phrase, anchor, rest.size)
                == costs.cost_if_continued(phrase, rest, notes, steps)
          }
        }
      }
    } by {
      some_anchor_goes_on(phrase, rest, anchors, notes, steps)
    }
  }
}

// What `choose` claims of its answer, if it's given all of a reading's candidates.
spec fn is_judged(reading: Reading, candidates: [Candidate], choice: Choice) -> Bool {
  are_candidates(reading, candidates)
    and has_all_before(reading, candidates, reading.melody.size)
    and (every it in choice.best { candidates.has(it) })
    and (every it in choice.waiting { candidates.has(it) })
    and every it in candidates {
      clusters.is_judged_rightly(it, choice.best, choice.waiting, reading.melody.size)
    }
}

// Listing a passage again at a higher cost changes nothing.
proof fn only_least_cost_counts(reading: Reading, candidates: [Candidate], choice: Choice) {
  require is_judged(reading, candidates, choice)
  claim every it in choice.best { it.cost == reading.cost(it.start, it.end) }

  claim every it in choice.waiting {
    has_candidate(choice.waiting, it.start, it.end, reading.cost(it.start, it.end))
  }
}

proof fn verdict_is_right(
  reading: Reading,
  candidates: [Candidate],
  choice: Choice,
  start: Int,
  end: Int,
) {
  require is_judged(reading, candidates, choice)
  decreases (reading.cost(start, end), max(end, 0), max(end - start, 0))
  claim (reading.verdict(start, end) is :chosen) == has_span(choice.best, start, end)
  claim (reading.verdict(start, end) is :waiting) == has_span(choice.waiting, start, end)

  if reading.cost(start, end) > reading.phrase.tolerance { return }
  only_least_cost_counts(reading, candidates, choice)
  prove every from in 0..end {
    every to in from + 1..=reading.melody.size + 1 {
      if reading.beats(from, to, start, end) {
        (reading.verdict(from, to) is :chosen) == has_span(choice.best, from, to)
          and (reading.verdict(from, to) is :waiting) == has_span(choice.waiting, from, to)
      }
    }
  } by {
    verdict_is_right(reading, candidates, choice, from, to)
  }

  if candidates.first_where(
    it => it.start == start and it.end == end and it.cost == reading.cost(start, end)
  ) is some(own) {
    prove reading.is_beaten_by(:chosen, start, end) == clusters.is_beaten(own, choice.best)
    prove reading.is_beaten_by(:waiting, start, end) == clusters.is_beaten(own, choice.waiting)
  }
}

proof fn choice_is_right(reading: Reading, candidates: [Candidate], choice: Choice) {
  require is_judged(reading, candidates, choice)
  require every it in choice.best { it.end <= choice.settled }
  require every j in 0..choice.best.size {
    every i in 0..j { choice.best[i].end <= choice.best[j].start }
  }

  require every it in choice.waiting { it.start >= choice.settled }
  require choice.settled == reading.melody.size
    or choice.waiting.any(it => it.start == choice.settled)
  claim is_right_choice(reading, choice)

  prove every start in 0..reading.melody.size {
    every end in 0..=reading.melody.size + 1 {
      (reading.verdict(start, end) is :chosen) == has_span(choice.best, start, end)
        and (reading.verdict(start, end) is :waiting) == has_span(choice.waiting, start, end)
    }
  } by {
    verdict_is_right(reading, candidates, choice, start, end)
  }

  prove every it in choice.waiting { reading.verdict(it.start, it.end) is :waiting }
}
