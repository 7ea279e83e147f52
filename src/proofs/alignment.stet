// Why `align` spells out a whole passage at its least cost.
part of alignment

// How much of an alignment is done. `offset` is `offset_at` its last pair, and `ornaments` and
// `missing` count what has come since.
spec data Progress { notes: Int, steps: Int, offset: Int, ornaments: Int, missing: Int, cost: Int }

// How much further the first `notes` notes rise than the first `steps` steps.
spec fn offset_at(phrase: Phrase, passage: [Note], notes: Int, steps: Int) -> Int {
  require 0 <= notes <= passage.size, 0 <= steps <= phrase.steps.size

  costs.rise(passage, notes) - costs.phrase_rise(phrase, steps)
}

// This many ornaments and missing steps come next.
spec fn progress_at(
  phrase: Phrase,
  passage: [Note],
  anchor: Anchor,
  ornaments: Int,
  missing: Int,
) -> Progress {
  require anchor.notes <= passage.size, anchor.steps <= phrase.steps.size

  Progress {
    notes: anchor.notes,
    steps: anchor.steps,
    offset: offset_at(phrase, passage, anchor.notes, anchor.steps),
    ornaments: 0,
    missing: 0,
    cost: anchor.cost + costs.charge(phrase, anchor.owed, ornaments, missing),
  }
}

// The cheapest anchor at a passage's last note has the passage's cost.
proof fn endings_give_the_cost(phrase: Phrase, passage: [Note], anchors: [Anchor]) {
  require match_cost(phrase, passage) <= phrase.tolerance
  require pairing.has_every_pair(phrase, passage, anchors, passage.size)
  require every it in anchors { pairing.is_cheapest(phrase, passage, it) }
  claim every it in anchors {
    if it.notes == passage.size { match_cost(phrase, passage) <= ending_cost(phrase, it) }
  } by {
    prove costs.cost_if_ended(phrase, passage, it.steps) <= ending_cost(phrase, it)
  }

  // Some step and some debt give the least cost, and there's an anchor for each that could.
  claim any it in anchors {
    it.notes == passage.size and ending_cost(phrase, it) == match_cost(phrase, passage)
  } by {
    // Each way to end within the tolerance has an anchor of that cost.
    prove every steps in 0..=phrase.steps.size {
      if costs.cost_if_ended(phrase, passage, steps) <= phrase.tolerance {
        any it in anchors {
          it.notes == passage.size
            and ending_cost(phrase, it) == costs.cost_if_ended(phrase, passage, steps)
        }
      }
    } by {
      owed = costs.settling(phrase, passage, passage.size, steps, 0, phrase.steps.size - steps)

      // It's the anchor that owes what the cheapest ending does.
      prove any it in anchors {
        it.notes == passage.size and it.steps == steps and it.owed == owed
      }
    }
  }
}

// The ornaments that these moves add before their next pair.
spec fn next_ornaments(moves: [Move]) -> Int {
  claim result >= 0

  move = moves.last() else return 0
  match move {
    :pair(_) => 0
    :skip_note => next_ornaments(moves[..moves.size - 1]) + 1
    :skip_step => next_ornaments(moves[..moves.size - 1])
  }
}

spec fn next_missing(moves: [Move]) -> Int {
  claim result >= 0

  move = moves.last() else return 0
  match move {
    :pair(_) => 0
    :skip_note => next_missing(moves[..moves.size - 1])
    :skip_step => next_missing(moves[..moves.size - 1]) + 1
  }
}

// Taken from last to first, these moves complete the alignment at the passage's least cost.
spec fn finishes(phrase: Phrase, passage: [Note], moves: [Move], done: Progress) -> Bool {
  decreases moves.size

  (notes, steps) = (done.notes + 1, done.steps + 1)
  if done.notes < 0 or done.steps < 0 { return false }
  move = moves.last()
    else return done.notes == passage.size
      and done.steps == phrase.steps.size
      and done.cost == match_cost(phrase, passage)

  rest = moves[..moves.size - 1]
  match move {
    :pair(timing) => {
      if notes > passage.size or steps > phrase.steps.size { return false }
      offset = offset_at(phrase, passage, notes, steps)
      cost = done.cost
        + costs.charge(phrase, timing, 0, 0)
        + if offset == done.offset { 0 } else { phrase.prices.altered }
      timing == timing_of(
        passage[done.notes],
        phrase.steps[done.steps],
        done.ornaments + next_ornaments(rest),
        done.missing + next_missing(rest),
      )
        and finishes(phrase, passage, rest, Progress {
          notes,
          steps,
          offset,
          ornaments: 0,
          missing: 0,
          cost,
        })
    }
    :skip_note => notes < passage.size and finishes(phrase, passage, rest, Progress {
      ..done,
      notes,
      ornaments: done.ornaments + 1,
      cost: done.cost + phrase.prices.ornament,
    })
    :skip_step => steps <= phrase.steps.size and finishes(phrase, passage, rest, Progress {
      ..done,
      steps,
      missing: done.missing + 1,
      cost: done.cost + phrase.prices.missing,
    })
  }
}

proof fn skip_steps(phrase: Phrase, passage: [Note], later: [Move], moves: [Move], done: Progress) {
  spec count = moves.size - later.size

  require 0 <= count <= done.steps <= phrase.steps.size, moves[..later.size] == later
  require every i in later.size..moves.size { moves[i] is :skip_step }
  require finishes(phrase, passage, later, done)
  decreases moves.size

  claim finishes(phrase, passage, moves, Progress {
    ..done,
    steps: done.steps - count,
    missing: done.missing - count,
    cost: done.cost - count * phrase.prices.missing,
  })

  claim next_ornaments(moves) == next_ornaments(later)
    and next_missing(moves) == next_missing(later) + count

  if count > 0 {
    skip_steps(phrase, passage, later, moves[..moves.size - 1], done)
  }
}

proof fn skip_notes(phrase: Phrase, passage: [Note], later: [Move], moves: [Move], done: Progress) {
  spec count = moves.size - later.size

  require 0 <= count <= done.notes < passage.size, moves[..later.size] == later
  require every i in later.size..moves.size { moves[i] is :skip_note }
  require finishes(phrase, passage, later, done)
  decreases moves.size

  claim finishes(phrase, passage, moves, Progress {
    ..done,
    notes: done.notes - count,
    ornaments: done.ornaments - count,
    cost: done.cost - count * phrase.prices.ornament,
  })

  claim next_ornaments(moves) == next_ornaments(later) + count
    and next_missing(moves) == next_missing(later)

  if count > 0 {
    skip_notes(phrase, passage, later, moves[..moves.size - 1], done)
  }
}

// What the last pair of notes owes for its duration, unless what comes after it excuses that.
spec fn last_owed(rows: [Row]) -> Timing {
  last = rows.last() else return :fits
  earlier = rows[..rows.size - 1]
  match last {
    :same(note, step, _) | :altered(note, step, _) =>
      timing_of(note, step, loose_ornaments(earlier), loose_steps(earlier))
    :ornament(_) | :missing(_) => last_owed(earlier)
  }
}

// `rows` aligns the first `notes` notes with the first `steps` steps, and this many ornaments and
// missing steps come before the next pair.
proof fn beginning_is_no_cheaper(
  phrase: Phrase,
  passage: [Note],
  rows: [Row],
  notes: Int,
  steps: Int,
  ornaments: Int,
  missing: Int,
) {
  spec paired_notes = notes - loose_ornaments(rows)
  spec paired_steps = steps - loose_steps(rows)

  require 0 <= notes <= passage.size, 0 <= steps <= phrase.steps.size, is_labeled_truly(rows)
  require ornaments >= 0, missing >= 0, is_timed_truly(rows, ornaments, missing)
  require rows.filter_map(row => row.note()) == passage[..notes]
  require rows.filter_map(row => row.step()) == phrase.steps[..steps]
  decreases rows.size

  claim paired_notes >= 0 and paired_steps >= 0
  claim drift(rows)
    == offset_at(phrase, passage, notes, steps)
      - offset_at(phrase, passage, paired_notes, paired_steps)
  claim costs.paired_cost(phrase, passage, paired_notes, paired_steps, last_owed(rows))
      + costs.charge(
        phrase,
        last_owed(rows),
        loose_ornaments(rows) + ornaments,
        loose_steps(rows) + missing,
      )
      + loose_ornaments(rows) * phrase.prices.ornament
      + loose_steps(rows) * phrase.prices.missing
    <= rows.sum(row => row.cost(phrase.prices))

  if rows.size == 0 { return }
  (earlier, last) = (rows[..rows.size - 1], rows[rows.size - 1])
  n = if last is :missing(_) { notes } else { notes - 1 }
  s = if last is :ornament(_) { steps } else { steps - 1 }
  if last is :ornament(_) {
    beginning_is_no_cheaper(phrase, passage, earlier, n, s, ornaments + 1, missing)
  } else if last is :missing(_) {
    beginning_is_no_cheaper(phrase, passage, earlier, n, s, ornaments, missing + 1)
  } else {
    beginning_is_no_cheaper(phrase, passage, earlier, n, s, 0, 0)
    prove last.note() == passage[n] and last.step() == phrase.steps[s]
    costs.paired_cost_is_least(
      phrase,
      passage,
      n - loose_ornaments(earlier),
      s - loose_steps(earlier),
      notes,
      steps,
    )
  }
}
