// Sets a passage beside a phrase, note by note, and lists their differences.
import ./costs { match_cost, timing_of }
import ./notes { Note }
import ./pairing { Anchor, ending_cost, find_anchors }
import ./phrases { Phrase, PhraseStep, Prices }
import ./timing { Timing }

part proofs/alignment

// A pair's timing is what it's charged for, so a note that's excused fits.
pub type Row =
  | same(Note, PhraseStep, Timing)
  | altered(Note, PhraseStep, Timing)
  | ornament(Note)       // The passage has a note that the phrase doesn't.
  | missing(PhraseStep)  // The phrase has a note that the passage doesn't.

pub fn Row.note(self) -> Note? {
  match self {
    :same(note, _, _) | :altered(note, _, _) | :ornament(note) => note
    :missing(_) => none
  }
}

pub fn Row.step(self) -> PhraseStep? {
  match self {
    :same(_, step, _) | :altered(_, step, _) | :missing(step) => step
    :ornament(_) => none
  }
}

pub fn Row.cost(self, prices: Prices) -> Size {
  match self {
    :same(_, _, timing) => timing.cost(prices)
    :altered(_, _, timing) => prices.altered + timing.cost(prices)
    :ornament(_) => prices.ornament
    :missing(_) => prices.missing
  }
}

pub data Alignment { rows: List<Row>, cost: Int }

type Move = pair(Timing) | skip_note | skip_step

// How much further the passage has risen than the phrase, since the last pair of notes.
spec fn drift(rows: [Row]) -> Int {
  last = rows.last() else return 0
  match last {
    :same(_, _, _) | :altered(_, _, _) => 0
    :ornament(note) => drift(rows[..rows.size - 1]) + note.step
    :missing(step) => drift(rows[..rows.size - 1]) - step.step
  }
}

// A pair is called the same exactly when both notes are equally far from the previous pair.
spec fn is_labeled_truly(rows: [Row]) -> Bool {
  last = rows.last() else return true
  earlier = rows[..rows.size - 1]
  is_labeled_truly(earlier) and match last {
    :same(note, step, _) => drift(earlier) + note.step == step.step
    :altered(note, step, _) => drift(earlier) + note.step != step.step
    :ornament(_) | :missing(_) => true
  }
}

// The number of ornaments since the last pair of notes.
spec fn loose_ornaments(rows: [Row]) -> Int {
  claim result >= 0

  last = rows.last() else return 0
  match last {
    :same(_, _, _) | :altered(_, _, _) => 0
    :ornament(_) => loose_ornaments(rows[..rows.size - 1]) + 1
    :missing(_) => loose_ornaments(rows[..rows.size - 1])
  }
}

// The number of missing steps since the last pair of notes.
spec fn loose_steps(rows: [Row]) -> Int {
  claim result >= 0

  last = rows.last() else return 0
  match last {
    :same(_, _, _) | :altered(_, _, _) => 0
    :ornament(_) => loose_steps(rows[..rows.size - 1])
    :missing(_) => loose_steps(rows[..rows.size - 1]) + 1
  }
}

// A pair is called shorter or longer exactly when it is, and nothing between the pairs on either
// side of it excuses that. This many ornaments and missing steps come between `rows` and the next
// pair.
spec fn is_timed_truly(rows: [Row], ornaments: Int, missing: Int) -> Bool {
  decreases rows.size

  last = rows.last() else return true
  earlier = rows[..rows.size - 1]
  match last {
    :same(note, step, timing) | :altered(note, step, timing) => is_timed_truly(earlier, 0, 0)
      and timing == timing_of(
        note,
        step,
        loose_ornaments(earlier) + ornaments,
        loose_steps(earlier) + missing,
      )
    :ornament(_) => is_timed_truly(earlier, ornaments + 1, missing)
    :missing(_) => is_timed_truly(earlier, ornaments, missing + 1)
  }
}

// Returns the cheapest alignment of a passage that's known to match.
pub fn align(phrase: Phrase, passage: [Note]) -> Alignment {
  proved require match_cost(phrase, passage) <= phrase.tolerance
  claim never panics
  claim terminates
  claim result.cost == result.rows.sum(row => row.cost(phrase.prices))
  claim result.cost <= phrase.tolerance
  claim result.rows.filter_map(row => row.note()) == passage
  claim result.rows.filter_map(row => row.step()) == phrase.steps
  claim is_labeled_truly(result.rows)
  claim is_timed_truly(result.rows, 0, 0)
  claim loose_ornaments(result.rows) == 0

  // That's the cost by which the search chose this passage.
  claim result.cost == match_cost(phrase, passage)

  moves = cheapest_moves(phrase, passage)
  var rows = List<Row>(), notes_done: Size = 0, steps_done: Size = 0, gap = 0
  for at, move in reverse moves {
    invariant notes_done <= passage.size and steps_done <= phrase.steps.size
    invariant rows.filter_map(row => row.note()) == passage[..notes_done]
    invariant rows.filter_map(row => row.step()) == phrase.steps[..steps_done]
    invariant gap == drift(rows) and is_labeled_truly(rows)
    invariant is_timed_truly(rows, next_ornaments(moves[..at]), next_missing(moves[..at]))
    invariant -99 * (notes_done + steps_done) <= gap <= 99 * (notes_done + steps_done)
    invariant notes_done < passage.size or loose_ornaments(rows) == 0
    invariant finishes(phrase, passage, moves[..at], Progress {
      notes: notes_done,
      steps: steps_done,
      offset: offset_at(phrase, passage, notes_done, steps_done) - gap,
      ornaments: loose_ornaments(rows),
      missing: loose_steps(rows),
      cost: rows.sum(row => row.cost(phrase.prices)),
    })

    match move {
      :pair(timing) => {
        (note, step) = (passage[notes_done], phrase.steps[steps_done])
        rows.push(
          if gap + note.step == step.step {
            :same(note, step, timing)
          } else {
            :altered(note, step, timing)
          }
        )
        gap = 0
        notes_done += 1
        steps_done += 1
      }
      :skip_note => {
        rows.push(:ornament(passage[notes_done]))
        gap += passage[notes_done].step
        notes_done += 1
      }
      :skip_step => {
        rows.push(:missing(phrase.steps[steps_done]))
        gap -= phrase.steps[steps_done].step
        steps_done += 1
      }
    }
  }

  Alignment { cost: rows.sum(row => row.cost(phrase.prices)), rows }
}

// No true alignment of a passage costs less than the search says. `align` shows that one costs just
// that, so `match_cost` is the cost of the cheapest alignment, whenever that's within the
// tolerance.
pub proof fn no_alignment_is_cheaper(phrase: Phrase, passage: [Note], rows: [Row]) {
  require rows.filter_map(row => row.note()) == passage
  require rows.filter_map(row => row.step()) == phrase.steps
  require is_labeled_truly(rows), is_timed_truly(rows, 0, 0), loose_ornaments(rows) == 0
  claim match_cost(phrase, passage) <= rows.sum(row => row.cost(phrase.prices))

  beginning_is_no_cheaper(phrase, passage, rows, passage.size, phrase.steps.size, 0, 0)
  prove costs.cost_if_ended(phrase, passage, phrase.steps.size - loose_steps(rows))
    <= rows.sum(row => row.cost(phrase.prices))
}

// Follows the best anchor at the passage's last note back to the start, so the last move is first.
fn cheapest_moves(phrase: Phrase, passage: [Note]) -> List<Move> {
  proved require match_cost(phrase, passage) <= phrase.tolerance
  claim never panics
  claim finishes(phrase, passage, result, Progress {
    notes: 0,
    steps: 0,
    offset: 0,
    ornaments: 0,
    missing: 0,
    cost: 0,
  })

  anchors = find_anchors(phrase, passage)
  endings = anchors.filter(anchor => anchor.notes == passage.size)
  proof endings_give_the_cost(phrase, passage, anchors)
  prove every it in endings {
    it.steps <= phrase.steps.size and it.cost <= phrase.tolerance
  }

  prove any it in endings { ending_cost(phrase, it) == match_cost(phrase, passage) }

  var anchor =
    endings.min_by(ending => ending.final_cost(phrase)) else panic("the passage doesn't match")

  // The cheapest ending has the cost by which the match was chosen.
  prove anchor.final_cost(phrase) == match_cost(phrase, passage)
  var ornaments = 0, missing = phrase.steps.size - anchor.steps  // These come after `anchor`.
  var moves = List.filled(missing, Move.skip_step)
  proof skip_steps(phrase, passage, [], moves, Progress {
    ..progress_at(phrase, passage, anchor, 0, missing),
    steps: phrase.steps.size,
    missing,
    cost: match_cost(phrase, passage),
  })

  while anchor.notes > 0 {
    decreases anchor.notes
    invariant anchors.has(anchor)
    invariant finishes(
      phrase,
      passage,
      moves,
      progress_at(phrase, passage, anchor, ornaments, missing),
    )
    invariant ornaments == next_ornaments(moves) and missing == next_missing(moves)

    previous = anchors[anchor.previous]
    spec later = moves
    pair = Move.pair(anchor.owed.beside(ornaments, missing))
    moves.push(pair)
    ornaments = anchor.notes - previous.notes - 1
    missing = anchor.steps - previous.steps - 1
    moves.grow_by(missing, :skip_step)
    spec without_ornaments = moves
    moves.grow_by(ornaments, :skip_note)
    proof {
      from = progress_at(phrase, passage, previous, ornaments, missing)
      ornamented = Progress {
        ..from,
        notes: anchor.notes - 1,
        ornaments,
        cost: from.cost + ornaments * phrase.prices.ornament,
      }

      ready = Progress {
        ..ornamented,
        steps: anchor.steps - 1,
        missing,
        cost: ornamented.cost + missing * phrase.prices.missing,
      }

      // The pair's debt and cost are those that the anchor was found with.
      (note, step) = (passage[ready.notes], phrase.steps[ready.steps])
      prove anchor.owed == timing_of(note, step, ornaments, missing)
      prove anchor.cost
        == ready.cost
          + if offset_at(phrase, passage, anchor.notes, anchor.steps) == ready.offset {
            0
          } else {
            phrase.prices.altered
          }

      prove (later + [pair])[..later.size] == later
      prove finishes(phrase, passage, later + [pair], ready)
      skip_steps(phrase, passage, later + [pair], without_ornaments, ready)
      skip_notes(phrase, passage, without_ornaments, moves, ornamented)
    }

    anchor = previous
  }

  moves
}
