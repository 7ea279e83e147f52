// Finds a phrase's matches in a stretch of a melody.
import ./clusters { Candidate, Choice }
import ./costs { cost_so_far }
import ./notes { Note }
import ./pairing { Anchor, continuing_cost, ending_cost, find_anchors }
import ./phrases { Phrase }
import ./verdicts { Reading }

part proofs/search

// `choice` has just the passages that are chosen, at their least costs and in order, and is settled
// up to the first one that waits.
pub spec fn is_right_choice(reading: Reading, choice: Choice) -> Bool {
  size = reading.melody.size
  (every it in choice.best {
    reading.verdict(it.start, it.end) is :chosen
      and it.cost == reading.cost(it.start, it.end)
      and it.end <= choice.settled
  })
    and (every j in 0..choice.best.size {
      every i in 0..j { choice.best[i].end <= choice.best[j].start }
    })
    and (every start in 0..size {
      every end in 0..=size + 1 {
        match reading.verdict(start, end) {
          :chosen => choice.best.any(it => it.start == start and it.end == end)
          :waiting => start >= choice.settled
          :rejected => true
        }
      }
    })
    and (choice.settled == size
      or any end in 0..=size + 1 { reading.verdict(choice.settled, end) is :waiting })
}

// Returns the matches that are certain. Unless the melody `is_whole`, more notes may follow these.
pub fn search(phrase: Phrase, melody: [Note], is_whole: Bool) -> Choice {
  spec reading = Reading { phrase, melody, is_whole }
  claim is_right_choice(reading, result)

  var candidates = List<Candidate>()
  for start in 0..melody.size {
    rest = melody[start..]
    var least_cost_to_go_on = phrase.tolerance + 1
    anchors = find_anchors(phrase, rest)
    proof anchors_give_the_costs(reading, start, anchors)
    for at, anchor in anchors {
      invariant are_candidates(reading, candidates) and has_all_before(reading, candidates, start)
      invariant every done in anchors[..at] {
        if done.notes > 0 and ending_cost(phrase, done) <= phrase.tolerance {
          has_candidate(candidates, start, start + done.notes, ending_cost(phrase, done))
        }
      }

      invariant cost_so_far(phrase, rest) <= least_cost_to_go_on
      invariant every done in anchors[..at] {
        if done.steps < phrase.steps.size {
          least_cost_to_go_on <= continuing_cost(phrase, done, rest.size)
        }
      }

      cost = anchor.final_cost(phrase)
      if anchor.notes > 0 and cost <= phrase.tolerance {
        candidates.push(Candidate { start, end: start + anchor.notes, cost })
      }

      if anchor.steps < phrase.steps.size {
        least_cost_to_go_on = min(least_cost_to_go_on, anchor.cost_to_go_on(phrase, rest.size))
      }
    }

    prove least_cost_to_go_on == cost_so_far(phrase, rest)
      or cost_so_far(phrase, rest) > phrase.tolerance
    if not is_whole and least_cost_to_go_on <= phrase.tolerance {
      candidates.push(Candidate { start, end: melody.size + 1, cost: least_cost_to_go_on })
    }
  }

  spec all = candidates
  choice = clusters.choose(candidates, melody.size)
  proof choice_is_right(reading, all, choice)
  choice
}
