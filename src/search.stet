// Finds a phrase's matches in a stretch of a melody.
import ./clusters { Candidate, Choice }
import ./notes { Note }
import ./pairing { find_anchors }
import ./phrases { Phrase }

// Returns the matches that are certain. Unless the melody `is_whole`, more notes may follow these.
pub fn search(phrase: Phrase, melody: [Note], is_whole: Bool) -> Choice {
  claim every chosen in result.best { chosen.cost <= phrase.tolerance }

  var candidates = List<Candidate>()
  for start in 0..melody.size {
    rest = melody[start..]
    var least_cost_to_go_on = phrase.tolerance + 1
    for anchor in find_anchors(phrase, rest) {
      cost = anchor.final_cost(phrase)
      if anchor.notes > 0 and cost <= phrase.tolerance {
        candidates.push(Candidate { start, end: start + anchor.notes, cost })
      }

      if anchor.steps < phrase.steps.size {
        least_cost_to_go_on = min(least_cost_to_go_on, anchor.cost_at(phrase, rest.size))
      }
    }

    if not is_whole and least_cost_to_go_on <= phrase.tolerance {
      candidates.push(Candidate { start, end: melody.size + 1, cost: least_cost_to_go_on })
    }
  }

  clusters.choose(candidates, melody.size)
}
