// Finds the cheapest ways to pair the notes at the start of a melody with a phrase's steps.
//
// The notation is relative, so an ornament changes how the next note is written: a passing note
// turns +2 into +1 +1. So does a missing note. A paired note is therefore judged by its distance
// from the previous paired note, and not by its own step, and one difference is charged only once.
import ./notes { Note }
import ./phrases { max_phrase_size, Phrase }

// The cheapest alignment of the first `notes` notes with the first `steps` steps that pairs the
// last of each. The first anchor in a list stands for the note before the passage.
pub data Anchor {
  notes: Size,
  steps: Size,
  cost: Size,
  melody_rise: Int,  // the sum of those notes' steps
  previous: Size,    // the index of the anchor that it extends
}

// The cost of the alignment if the passage ends here, so that the phrase's other steps are missing.
pub fn Anchor.final_cost(self, phrase: Phrase) -> Size {
  @cost + (phrase.steps.size - @steps) * phrase.prices.missing
}

// The cost so far, if all the notes from here up to `position` are ornaments.
pub fn Anchor.cost_at(self, phrase: Phrase, position: Size) -> Size {
  @cost + (position - @notes) * phrase.prices.ornament
}

// Returns every anchor within the tolerance, in order of `notes`. It reads only as far into the
// melody as some alignment survives, which is usually a few notes.
pub fn find_anchors(phrase: Phrase, melody: [Note]) -> List<Anchor> {
  var anchors: List<Anchor> = [Anchor { notes: 0, steps: 0, cost: 0, melody_rise: 0, previous: 0 }]
  var latest = [Size(0); max_phrase_size]  // For each step, the last anchor that pairs it.
  var oldest = 0, melody_rise = 0

  for position, note in melody {
    while anchors[oldest].cost_at(phrase, position) > phrase.tolerance {
      oldest += 1
      if oldest == anchors.size { return anchors }
    }

    melody_rise += note.step
    first_new = anchors.size
    for previous in oldest..first_new {
      from = anchors[previous]
      sung = melody_rise - from.melody_rise
      var cost = from.cost_at(phrase, position), expected = 0

      // Pair this note with each later step in turn. The steps that are passed over are missing.
      for step in from.steps..phrase.steps.size {
        if cost > phrase.tolerance { break }
        expected += phrase.steps[step]
        total = if sung == expected { cost } else { cost + phrase.prices.altered }
        cost += phrase.prices.missing
        if total > phrase.tolerance { continue }

        anchor = Anchor { notes: position + 1, steps: step + 1, cost: total, melody_rise, previous }
        if latest[step] < first_new {
          latest[step] = anchors.size
          anchors.push(anchor)
        } else if total < anchors[latest[step]].cost {
          anchors[latest[step]] = anchor
        }
      }
    }
  }

  anchors
}
