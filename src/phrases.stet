// The phrase that a scholar follows, and how far a passage may stray from it.
import ./notes { format_note, format_step, Note, parse_note, parse_step, Step, Term }
import ./refusal { Refusal }

pub const max_phrase_size = 64

pub type Tolerance = Int where 0 <= it <= 10
pub type Price = Int where 1 <= it <= 99

// What each kind of difference costs. A price above the tolerance rules that kind out.
pub data Prices { ornament: Price = 1, missing: Price = 1, altered: Price = 1, rhythm: Price = 1 }

// How long a step's note should last.
pub type Length =
  | unstated  // The phrase has no rhythm.
  | free      // Any duration will do.
  | exactly(beats: Term, divisor: Term)

pub data PhraseStep { step: Step, length: Length = :unstated }

// In a phrase that has rhythm, a step is written like a note, or as "+2:*".
pub fn PhraseStep.parse(word: Str, has_rhythm: Bool) -> PhraseStep? {
  if not has_rhythm { return PhraseStep { step: try parse_step(word) } }
  if word.strip_suffix(":*") is some(step) {
    return PhraseStep { step: try parse_step(step), length: :free }
  }

  note = try parse_note(word)
  PhraseStep { step: note.step, length: :exactly(note.beats, note.divisor) }
}

pub fn PhraseStep.format(self) -> Text {
  match @length {
    :unstated => format_step(@step)
    :free => "{format_step(@step)}:*"
    :exactly(beats, divisor) => format_note(Note { step: @step, beats, divisor })
  }
}

pub type Phrase {
  pub readonly steps: List<PhraseStep>,
  pub readonly tolerance: Tolerance,
  pub readonly prices: Prices,
  pub readonly is_timed: Bool,  // Some step asks for a particular duration.
} where 1 <= steps.size <= max_phrase_size
  claim @is_timed or every it in @steps { it.length is not :exactly(_, _) }

pub fn Phrase.new(steps: [PhraseStep], tolerance: Tolerance, prices: Prices = Prices {}) -> Phrase {
  if steps.size > max_phrase_size { fail Refusal.long }

  // With this much tolerance, a passage could match without having one step right.
  if tolerance >= steps.size * min(prices.missing, prices.altered) { fail Refusal.loose }
  Phrase { steps, tolerance, prices, is_timed: steps.any(it => it.length is :exactly(_, _)) }
}

// The most notes that a matching passage can have.
pub fn Phrase.longest_match(self) -> Size { @steps.size + @tolerance / @prices.ornament }
