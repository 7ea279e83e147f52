// Why `align` spells out a whole passage at its least cost.
part of alignment

// How much of an alignment is done. `offset` is `offset_at` its last pair.
spec data Progress { notes: Int, steps: Int, offset: Int, cost: Int }

// How much further the first `notes` notes rise than the first `steps` steps.
spec fn offset_at(phrase: Phrase, passage: [Note], notes: Int, steps: Int) -> Int {
  require 0 <= notes <= passage.size, 0 <= steps <= phrase.steps.size

  costs.rise(passage, notes) - costs.phrase_rise(phrase, steps)
}

spec fn progress_at(phrase: Phrase, passage: [Note], anchor: Anchor) -> Progress {
  require anchor.notes <= passage.size, anchor.steps <= phrase.steps.size

  Progress {
    notes: anchor.notes,
    steps: anchor.steps,
    offset: offset_at(phrase, passage, anchor.notes, anchor.steps),
    cost: anchor.cost,
  }
}

// Taken from last to first, these moves complete the alignment at the passage's least cost.
spec fn finishes(phrase: Phrase, passage: [Note], moves: [Move], done: Progress) -> Bool {
  decreases moves.size

  (notes, steps) = (done.notes + 1, done.steps + 1)
  if done.notes < 0 or done.steps < 0 { return false }
  move = moves.last()
    else return done.notes == passage.size
      and done.steps == phrase.steps.size
      and done.cost == match_cost(phrase, passage)

  rest = moves[..moves.size - 1]
  match move {
    :pair(_) => {
      if notes > passage.size or steps > phrase.steps.size { return false }
      offset = offset_at(phrase, passage, notes, steps)
      cost = done.cost + if offset == done.offset { 0 } else { phrase.prices.altered }
      finishes(phrase, passage, rest, Progress { notes, steps, offset, cost })
    }
    :skip_note => notes < passage.size and finishes(phrase, passage, rest, Progress {
      ..done,
      notes,
      cost: done.cost + phrase.prices.ornament,
    })
    :skip_step => steps <= phrase.steps.size and finishes(phrase, passage, rest, Progress {
      ..done,
      steps,
      cost: done.cost + phrase.prices.missing,
    })
  }
}

proof fn skip_steps(phrase: Phrase, passage: [Note], later: [Move], moves: [Move], done: Progress) {
  spec count = moves.size - later.size

  require 0 <= count <= done.steps <= phrase.steps.size, moves[..later.size] == later
  require every i in later.size..moves.size { moves[i] is :skip_step }
  require finishes(phrase, passage, later, done)
  decreases moves.size

  claim finishes(phrase, passage, moves, Progress {
    ..done,
    steps: done.steps - count,
    cost: done.cost - count * phrase.prices.missing,
  })

  if count > 0 {
    skip_steps(phrase, passage, later, moves[..moves.size - 1], done)
  }
}

proof fn skip_notes(phrase: Phrase, passage: [Note], later: [Move], moves: [Move], done: Progress) {
  spec count = moves.size - later.size

  require 0 <= count <= done.notes < passage.size, moves[..later.size] == later
  require every i in later.size..moves.size { moves[i] is :skip_note }
  require finishes(phrase, passage, later, done)
  decreases moves.size

  claim finishes(phrase, passage, moves, Progress {
    ..done,
    notes: done.notes - count,
    cost: done.cost - count * phrase.prices.ornament,
  })

  if count > 0 {
    skip_notes(phrase, passage, later, moves[..moves.size - 1], done)
  }
}

// The number of missing steps since the last pair of notes.
spec fn loose_steps(rows: [Row]) -> Int {
  claim result >= 0

  last = rows.last() else return 0
  match last {
    :same(_, _, _) | :altered(_, _, _) => 0
    :ornament(_) => loose_steps(rows[..rows.size - 1])
    :missing(_) => loose_steps(rows[..rows.size - 1]) + 1
  }
}

// `rows` aligns the first `notes` notes with the first `steps` steps.
proof fn beginning_is_no_cheaper(
  phrase: Phrase,
  passage: [Note],
  rows: [Row],
  notes: Int,
  steps: Int,
) {
  spec paired_notes = notes - loose_ornaments(rows)
  spec paired_steps = steps - loose_steps(rows)

  require 0 <= notes <= passage.size, 0 <= steps <= phrase.steps.size, is_labeled_truly(rows)
  require rows.filter_map(row => row.note()) == passage[..notes]
  require rows.filter_map(row => row.step()) == phrase.steps[..steps]
  decreases rows.size

  claim paired_notes >= 0 and paired_steps >= 0
  claim drift(rows)
    == offset_at(phrase, passage, notes, steps)
      - offset_at(phrase, passage, paired_notes, paired_steps)
  claim costs.paired_cost(phrase, passage, paired_notes, paired_steps)
      + loose_ornaments(rows) * phrase.prices.ornament
      + loose_steps(rows) * phrase.prices.missing
    <= rows.sum(row => row.cost(phrase.prices))

  if rows.size == 0 { return }
  (earlier, last) = (rows[..rows.size - 1], rows[rows.size - 1])
  n = if last is :missing(_) { notes } else { notes - 1 }
  s = if last is :ornament(_) { steps } else { steps - 1 }
  beginning_is_no_cheaper(phrase, passage, earlier, n, s)

  if n < notes and s < steps {
    costs.paired_cost_is_least(
      phrase,
      passage,
      n - loose_ornaments(earlier),
      s - loose_steps(earlier),
      notes,
      steps,
    )
  }
}
