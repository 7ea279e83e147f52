// Finds the cheapest ways to pair the notes at the start of a melody with a phrase's steps.
//
// The notation is relative, so an ornament changes how the next note is written: a passing note
// turns +2 into +1 +1. So does a missing note. A paired note is therefore judged by its distance
// from the previous paired note, and not by its own step, and one difference is charged only once.
//
// A note's duration may be excused by what comes after it, so it's only charged for at the next
// pair or the passage's end. Until then, an alignment that owes for it is kept apart from one that
// doesn't.
import ./costs { charge, link_cost, owed_by_link, paired_cost, phrase_rise, rise }
import ./notes { Note }
import ./phrases { max_phrase_size, Phrase }
import ./timing { Timing }

part proofs/pairing

// The cheapest alignment of the first `notes` notes with the first `steps` steps that pairs the
// last of each, and leaves `owed` to be paid. The first anchor in a list stands for the note before
// the passage.
pub data Anchor {
  notes: Size,
  steps: Size,
  cost: Size,
  owed: Timing,      // the last note's timing, unless what's before it excuses that
  melody_rise: Int,  // the sum of those notes' steps
  previous: Size,    // the index of the anchor that it extends
}

// The cost of the alignment if the passage ends here, so that the phrase's other steps are missing.
pub fn Anchor.final_cost(self, phrase: Phrase) -> Size {
  missing = phrase.steps.size - @steps
  @cost + missing * phrase.prices.missing + @owed.beside(0, missing).cost(phrase.prices)
}

// The cost so far, apart from what's owed, if all the notes from here up to `position` are
// ornaments.
pub fn Anchor.cost_at(self, phrase: Phrase, position: Size) -> Size {
  @cost + (position - @notes) * phrase.prices.ornament
}

// The least that the alignment can come to, if its next pair is a note from `position` on. Adding
// an ornament or leaving out a step may be cheaper than paying what's owed.
pub fn Anchor.cost_to_go_on(self, phrase: Phrase, position: Size) -> Size {
  prices = phrase.prices
  @cost_at(phrase, position) + match @owed.beside(position - @notes, 0) {
    :fits => 0
    :shorter => min(prices.rhythm, prices.ornament)
    :longer if @steps + 1 < phrase.steps.size => min(prices.rhythm, prices.missing)
    :longer => prices.rhythm
  }
}

// A note has two places for an anchor at each step: one that owes, and one that doesn't.
const slot_count = 2 * max_phrase_size

fn slot_of(step: Size, owed: Timing) -> Size {
  require step < max_phrase_size

  2 * step + if owed is :fits { 0 } else { 1 }
}

// The cost of the anchor's alignment, if it goes on to pair note number `notes` with step number
// `steps`.
pub spec fn extended_cost(
  phrase: Phrase,
  melody: [Note],
  from: Anchor,
  notes: Int,
  steps: Int,
) -> Int {
  require from.notes < notes <= melody.size, from.steps < steps <= phrase.steps.size

  from.cost
    + charge(phrase, from.owed, notes - from.notes - 1, steps - from.steps - 1)
    + link_cost(phrase, melody, from.notes, from.steps, notes, steps)
}

// What the anchor's alignment costs, with rhythm, if the passage ends there.
pub spec fn ending_cost(phrase: Phrase, anchor: Anchor) -> Int {
  missing = phrase.steps.size - anchor.steps
  anchor.cost + missing * phrase.prices.missing + charge(phrase, anchor.owed, 0, missing)
}

// What the anchor's alignment has cost already, with rhythm, if it's to go on after `size` notes.
pub spec fn continuing_cost(phrase: Phrase, anchor: Anchor, size: Int) -> Int {
  ornaments = size - anchor.notes
  directly = charge(phrase, anchor.owed, ornaments, 0)
  ornamented = charge(phrase, anchor.owed, ornaments + 1, 0) + phrase.prices.ornament
  shortened = charge(phrase, anchor.owed, ornaments, 1) + phrase.prices.missing
  anchor.cost
    + ornaments * phrase.prices.ornament
    + min(
      min(directly, ornamented),
      if anchor.steps + 1 < phrase.steps.size { shortened } else { directly },
    )
}

// Following `previous` from the anchor at this index spells out an alignment that has its cost.
pub spec fn is_linked(phrase: Phrase, melody: [Note], anchors: [Anchor], at: Int) -> Bool {
  require 0 <= at < anchors.size

  anchor = anchors[at]
  if anchor.notes > melody.size or anchor.steps > phrase.steps.size { return false }
  if anchor.melody_rise != rise(melody, anchor.notes) { return false }
  if anchor.notes == 0 {
    return anchor.steps == 0 and anchor.cost == 0 and anchor.owed is :fits
  }

  if anchor.previous >= at { return false }

  from = anchors[anchor.previous]
  from.notes < anchor.notes
    and from.steps < anchor.steps
    and anchor.cost == extended_cost(phrase, melody, from, anchor.notes, anchor.steps)
    and anchor.owed
      == owed_by_link(phrase, melody, from.notes, from.steps, anchor.notes, anchor.steps)
}

// There's an anchor for each pair among the first `count` notes that's within the tolerance,
// whatever it owes.
pub spec fn has_every_pair(phrase: Phrase, melody: [Note], anchors: [Anchor], count: Int) -> Bool {
  require count <= melody.size

  every notes in 0..=count {
    every steps in 0..=phrase.steps.size {
      every owed: Timing {
        if paired_cost(phrase, melody, notes, steps, owed) <= phrase.tolerance {
          any anchor in anchors {
            anchor.notes == notes and anchor.steps == steps and anchor.owed == owed
          }
        }
      }
    }
  }
}

// The anchor has the least cost that there is for its pair and what it owes, and that's within the
// tolerance.
pub spec fn is_cheapest(phrase: Phrase, melody: [Note], anchor: Anchor) -> Bool {
  anchor.notes <= melody.size
    and anchor.steps <= phrase.steps.size
    and anchor.cost == paired_cost(phrase, melody, anchor.notes, anchor.steps, anchor.owed)
    and anchor.cost <= phrase.tolerance
}

// Returns every anchor within the tolerance, in order of `notes`. It reads only as far into the
// melody as some alignment survives, which is usually a few notes.
pub fn find_anchors(phrase: Phrase, melody: [Note]) -> List<Anchor> {
  claim has_every_pair(phrase, melody, result, melody.size)
  claim every anchor in result { is_cheapest(phrase, melody, anchor) }
  claim every at in 0..result.size { is_linked(phrase, melody, result, at) }
  claim never panics

  if phrase.is_timed { pair_notes(phrase, melody, true) } else { pair_notes(phrase, melody, false) }
}

// This is compiled once for each value of `is_timed`, so that rhythm doesn't slow other phrases
// down.
inline fn pair_notes(phrase: Phrase, melody: [Note], is_timed: Bool) -> List<Anchor> {
  proved require is_timed == phrase.is_timed
  claim has_every_pair(phrase, melody, result, melody.size)
  claim every anchor in result { is_cheapest(phrase, melody, anchor) }
  claim every at in 0..result.size { is_linked(phrase, melody, result, at) }
  claim never panics

  var anchors = List<Anchor>()
  anchors.reserve(16)  // That's usually enough at a small tolerance.
  anchors.push(Anchor { notes: 0, steps: 0, cost: 0, owed: :fits, melody_rise: 0, previous: 0 })

  var latest = [Size(0); slot_count]  // The last anchor in each slot.
  var oldest = 0, melody_rise = 0

  proof costs.paired_cost_at_start(phrase, melody)
  for position, note in melody {
    invariant 0 <= oldest < anchors.size and melody_rise == rise(melody, position)
    invariant every anchor in anchors {
      anchor.notes <= position and is_cheapest(phrase, melody, anchor)
    }

    invariant every at in 0..anchors.size { is_linked(phrase, melody, anchors, at) }
    invariant has_every_pair(phrase, melody, anchors, position)
    invariant every at in 0..oldest { is_spent(phrase, anchors[at], position) }
    invariant every slot in 0..slot_count { latest[slot] < anchors.size }

    while anchors[oldest].cost_at(phrase, position) > phrase.tolerance {
      invariant 0 <= oldest < anchors.size
      invariant every at in 0..oldest { is_spent(phrase, anchors[at], position) }

      oldest += 1
      if oldest == anchors.size {
        proof no_pair_follows(phrase, melody, anchors, position)
        return anchors
      }
    }

    melody_rise += note.step
    prove melody_rise == rise(melody, position + 1)
    first_new = anchors.size
    spec earlier = anchors
    for previous in oldest..first_new {
      invariant is_growing(phrase, melody, earlier, anchors, latest, position)
      invariant every at in 0..previous {
        every step in 0..phrase.steps.size {
          has_tried(phrase, melody, earlier, anchors, latest, position, at, step)
        }
      }

      from = anchors[previous]
      prove is_timed or from.owed is :fits
      sung = melody_rise - from.melody_rise
      var cost = from.cost_at(phrase, position), expected = 0

      // Pair this note with each later step in turn. The steps that are passed over are missing.
      for step in from.steps..phrase.steps.size {
        invariant is_growing(phrase, melody, earlier, anchors, latest, position)
        invariant every at in 0..previous {
          every other in 0..phrase.steps.size {
            has_tried(phrase, melody, earlier, anchors, latest, position, at, other)
          }
        }

        invariant every done in 0..step {
          has_tried(phrase, melody, earlier, anchors, latest, position, previous, done)
        }

        invariant expected == phrase_rise(phrase, step) - phrase_rise(phrase, from.steps)
        invariant cost
          == from.cost
            + (position - from.notes) * phrase.prices.ornament
            + (step - from.steps) * phrase.prices.missing

        if cost > phrase.tolerance { break }
        expected += phrase.steps[step].step
        (ornaments, missing) = (position - from.notes, step - from.steps)
        total = cost
          + (if is_timed { from.owed.beside(ornaments, missing).cost(phrase.prices) } else { 0 })
          + if sung == expected { 0 } else { phrase.prices.altered }
        prove total == extended_cost(phrase, melody, from, position + 1, step + 1)
        cost += phrase.prices.missing
        if total > phrase.tolerance { continue }

        owed = if is_timed {
          Timing.of(note, phrase.steps[step]).beside(ornaments, missing)
        } else {
          :fits
        }

        prove owed == owed_by_link(phrase, melody, from.notes, from.steps, position + 1, step + 1)
        anchor = Anchor {
          notes: position + 1,
          steps: step + 1,
          cost: total,
          owed,
          melody_rise,
          previous,
        }

        slot = slot_of(step, owed)
        if latest[slot] < first_new {
          latest[slot] = anchors.size
          anchors.push(anchor)
        } else if total < anchors[latest[slot]].cost {
          anchors[latest[slot]] = anchor
        }
      }
    }

    proof note_is_done(phrase, melody, earlier, anchors, latest, position)
  }

  anchors
}
