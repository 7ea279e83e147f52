// Finds the cheapest ways to pair the notes at the start of a melody with a phrase's steps.
//
// The notation is relative, so an ornament changes how the next note is written: a passing note
// turns +2 into +1 +1. So does a missing note. A paired note is therefore judged by its distance
// from the previous paired note, and not by its own step, and one difference is charged only once.
import ./costs { link_cost, paired_cost, phrase_rise, rise }
import ./notes { Note }
import ./phrases { max_phrase_size, Phrase }

part proofs/pairing

// The cheapest alignment of the first `notes` notes with the first `steps` steps that pairs the
// last of each. The first anchor in a list stands for the note before the passage.
pub data Anchor {
  notes: Size,
  steps: Size,
  cost: Size,
  melody_rise: Int,  // the sum of those notes' steps
  previous: Size,    // the index of the anchor that it extends
}

// The cost of the alignment if the passage ends here, so that the phrase's other steps are missing.
pub fn Anchor.final_cost(self, phrase: Phrase) -> Size {
  @cost + (phrase.steps.size - @steps) * phrase.prices.missing
}

// The cost so far, if all the notes from here up to `position` are ornaments.
pub fn Anchor.cost_at(self, phrase: Phrase, position: Size) -> Size {
  @cost + (position - @notes) * phrase.prices.ornament
}

// Following `previous` from the anchor at this index spells out an alignment that has its cost.
pub spec fn is_linked(phrase: Phrase, melody: [Note], anchors: [Anchor], at: Int) -> Bool {
  require 0 <= at < anchors.size

  anchor = anchors[at]
  if anchor.notes > melody.size or anchor.steps > phrase.steps.size { return false }
  if anchor.melody_rise != rise(melody, anchor.notes) { return false }
  if anchor.notes == 0 { return anchor.steps == 0 and anchor.cost == 0 }
  if anchor.previous >= at { return false }

  from = anchors[anchor.previous]
  from.notes < anchor.notes
    and from.steps < anchor.steps
    and anchor.cost
      == from.cost + link_cost(phrase, melody, from.notes, from.steps, anchor.notes, anchor.steps)
}

// There's an anchor for each pair among the first `count` notes that's within the tolerance.
pub spec fn has_every_pair(phrase: Phrase, melody: [Note], anchors: [Anchor], count: Int) -> Bool {
  require count <= melody.size

  every notes in 0..=count {
    every steps in 0..=phrase.steps.size {
      if paired_cost(phrase, melody, notes, steps) <= phrase.tolerance {
        any anchor in anchors { anchor.notes == notes and anchor.steps == steps }
      }
    }
  }
}

// The anchor has the least cost that there is for its pair, and that's within the tolerance.
pub spec fn is_cheapest(phrase: Phrase, melody: [Note], anchor: Anchor) -> Bool {
  anchor.notes <= melody.size
    and anchor.steps <= phrase.steps.size
    and anchor.cost == paired_cost(phrase, melody, anchor.notes, anchor.steps)
    and anchor.cost <= phrase.tolerance
}

// Returns every anchor within the tolerance, in order of `notes`. It reads only as far into the
// melody as some alignment survives, which is usually a few notes.
pub fn find_anchors(phrase: Phrase, melody: [Note]) -> List<Anchor> {
  claim has_every_pair(phrase, melody, result, melody.size)
  claim every anchor in result { is_cheapest(phrase, melody, anchor) }
  claim every at in 0..result.size { is_linked(phrase, melody, result, at) }
  claim never panics

  var anchors: List<Anchor> = [Anchor { notes: 0, steps: 0, cost: 0, melody_rise: 0, previous: 0 }]
  var latest = [Size(0); max_phrase_size]  // For each step, the last anchor that pairs it.
  var oldest = 0, melody_rise = 0

  proof costs.paired_cost_at_start(phrase, melody)
  for position, note in melody {
    invariant 0 <= oldest < anchors.size and melody_rise == rise(melody, position)
    invariant every anchor in anchors {
      anchor.notes <= position and is_cheapest(phrase, melody, anchor)
    }

    invariant every at in 0..anchors.size { is_linked(phrase, melody, anchors, at) }
    invariant has_every_pair(phrase, melody, anchors, position)
    invariant every at in 0..oldest { is_spent(phrase, anchors[at], position) }
    invariant every step in 0..max_phrase_size { latest[step] < anchors.size }

    while anchors[oldest].cost_at(phrase, position) > phrase.tolerance {
      invariant 0 <= oldest < anchors.size
      invariant every at in 0..oldest { is_spent(phrase, anchors[at], position) }

      oldest += 1
      if oldest == anchors.size {
        proof no_pair_follows(phrase, melody, anchors, position)
        return anchors
      }
    }

    melody_rise += note.step
    prove melody_rise == rise(melody, position + 1)
    first_new = anchors.size
    spec earlier = anchors
    for previous in oldest..first_new {
      invariant is_growing(phrase, melody, earlier, anchors, latest, position)
      invariant every at in 0..previous {
        every step in 0..phrase.steps.size {
          has_tried(phrase, melody, earlier, anchors, latest, position, at, step)
        }
      }

      from = anchors[previous]
      sung = melody_rise - from.melody_rise
      var cost = from.cost_at(phrase, position), expected = 0

      // Pair this note with each later step in turn. The steps that are passed over are missing.
      for step in from.steps..phrase.steps.size {
        invariant is_growing(phrase, melody, earlier, anchors, latest, position)
        invariant every at in 0..previous {
          every other in 0..phrase.steps.size {
            has_tried(phrase, melody, earlier, anchors, latest, position, at, other)
          }
        }

        invariant every done in 0..step {
          has_tried(phrase, melody, earlier, anchors, latest, position, previous, done)
        }

        invariant expected == phrase_rise(phrase, step) - phrase_rise(phrase, from.steps)
        invariant cost
          == from.cost
            + (position - from.notes) * phrase.prices.ornament
            + (step - from.steps) * phrase.prices.missing

        if cost > phrase.tolerance { break }
        expected += phrase.steps[step].step
        total = if sung == expected { cost } else { cost + phrase.prices.altered }
        prove total
          == from.cost + link_cost(phrase, melody, from.notes, from.steps, position + 1, step + 1)
        cost += phrase.prices.missing
        if total > phrase.tolerance { continue }

        anchor = Anchor { notes: position + 1, steps: step + 1, cost: total, melody_rise, previous }
        if latest[step] < first_new {
          latest[step] = anchors.size
          anchors.push(anchor)
        } else if total < anchors[latest[step]].cost {
          anchors[latest[step]] = anchor
        }
      }
    }

    proof note_is_done(phrase, melody, earlier, anchors, latest, position)
  }

  anchors
}
