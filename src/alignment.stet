// Sets a passage beside a phrase, note by note, and lists their differences.
import ./notes { Note, Step }
import ./pairing { find_anchors }
import ./phrases { Phrase, Prices }

pub type Row =
  | same(Note, Step)
  | altered(Note, Step)
  | ornament(Note)  // The passage has a note that the phrase doesn't.
  | missing(Step)   // The phrase has a note that the passage doesn't.

pub fn Row.note(self) -> Note? {
  match self {
    :same(note, _) | :altered(note, _) | :ornament(note) => note
    :missing(_) => none
  }
}

pub fn Row.step(self) -> Step? {
  match self {
    :same(_, step) | :altered(_, step) | :missing(step) => step
    :ornament(_) => none
  }
}

pub fn Row.cost(self, prices: Prices) -> Size {
  match self {
    :same(_, _) => 0
    :altered(_, _) => prices.altered
    :ornament(_) => prices.ornament
    :missing(_) => prices.missing
  }
}

pub data Alignment { rows: List<Row>, cost: Int }

type Move = pair | skip_note | skip_step

// How much further the passage has risen than the phrase, since the last pair of notes.
spec fn drift(rows: [Row]) -> Int {
  last = rows.last() else return 0
  match last {
    :same(_, _) | :altered(_, _) => 0
    :ornament(note) => drift(rows[..rows.size - 1]) + note.step
    :missing(step) => drift(rows[..rows.size - 1]) - step
  }
}

// A pair is called the same exactly when both notes are equally far from the previous pair.
spec fn is_labeled_truly(rows: [Row]) -> Bool {
  last = rows.last() else return true
  earlier = rows[..rows.size - 1]
  is_labeled_truly(earlier) and match last {
    :same(note, step) => drift(earlier) + note.step == step
    :altered(note, step) => drift(earlier) + note.step != step
    :ornament(_) | :missing(_) => true
  }
}

// Returns the cheapest alignment of a passage that's known to match.
pub fn align(phrase: Phrase, passage: [Note]) -> Alignment {
  claim result.cost == result.rows.sum(row => row.cost(phrase.prices))
  claim result.cost <= phrase.tolerance
  claim result.rows.filter_map(row => row.note()) == passage
  claim result.rows.filter_map(row => row.step()) == phrase.steps
  claim is_labeled_truly(result.rows)

  var rows = List<Row>(), notes_done: Size = 0, steps_done: Size = 0, gap = 0
  for move in cheapest_moves(phrase, passage) {
    invariant notes_done <= passage.size and steps_done <= phrase.steps.size
    invariant rows.filter_map(row => row.note()) == passage[..notes_done]
    invariant rows.filter_map(row => row.step()) == phrase.steps[..steps_done]
    invariant gap == drift(rows) and is_labeled_truly(rows)

    match move {
      :pair => {
        (note, step) = (passage[notes_done], phrase.steps[steps_done])
        rows.push(if gap + note.step == step { :same(note, step) } else { :altered(note, step) })
        gap = 0
        notes_done += 1
        steps_done += 1
      }
      :skip_note => {
        rows.push(:ornament(passage[notes_done]))
        gap += passage[notes_done].step
        notes_done += 1
      }
      :skip_step => {
        rows.push(:missing(phrase.steps[steps_done]))
        gap -= phrase.steps[steps_done]
        steps_done += 1
      }
    }
  }

  cost = rows.sum(row => row.cost(phrase.prices))
  if notes_done != passage.size or steps_done != phrase.steps.size or cost > phrase.tolerance {
    panic("the moves don't align the passage with the phrase")
  }

  Alignment { rows, cost }
}

// Follows the best anchor at the passage's last note back to the start.
fn cheapest_moves(phrase: Phrase, passage: [Note]) -> List<Move> {
  anchors = find_anchors(phrase, passage)
  endings = anchors.filter(anchor => anchor.notes == passage.size)
  var anchor =
    endings.min_by(ending => ending.final_cost(phrase)) else panic("the passage doesn't match")

  var moves = List.filled(phrase.steps.size - anchor.steps, Move.skip_step)
  while anchor.notes > 0 {
    previous = anchors[anchor.previous]
    moves.push(:pair)
    moves.grow_by(anchor.steps - previous.steps - 1, :skip_step)
    moves.grow_by(anchor.notes - previous.notes - 1, :skip_note)
    anchor = previous
  }

  moves.reversed()
}
