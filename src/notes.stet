// A note of chant, and how it's written in the protocol.

// How many degrees of the scale a note is above the one before it.
pub type Step = i8 where -99 <= it <= 99

pub type Term = u8 where 1 <= it <= 99

// A note lasts beats/divisor beats. The fraction is in its lowest terms, so that equal durations
// compare as equal.
pub data Note { step: Step, beats: Term = 1, divisor: Term = 1 }

// Reads "+2", "-1" or "0". A step up needs its sign, so that it can't pass for a note's number.
pub fn parse_step(word: Str) -> Step? {
  if word == "0" { return 0 }
  if not word.starts_with("+") and not word.starts_with("-") { return none }
  Step.of(try word.to_int())
}

// Reads a step and its duration, as in "+2:3" or "-1:1/2". A step by itself lasts one beat.
pub fn parse_note(word: Str) -> Note? {
  (step, duration) = word.cut(':')
  (above, below) = (duration else "1").cut('/')
  (beats, divisor) = (try parse_term(above), try parse_term(below else "1"))
  common = beats.gcd(divisor)
  Note { step: try parse_step(step), beats: beats / common, divisor: divisor / common }
}

fn parse_term(word: Str) -> Term? { Term.of(try word.parse_digits(10)) }

pub fn format_step(step: Step) -> Text {
  if step > 0 { "+{step}" } else { "{step}" }
}

pub fn format_note(note: Note) -> Text {
  step = format_step(note.step)
  match (note.beats, note.divisor) {
    (1, 1) => step
    (beats, 1) => "{step}:{beats}"
    (beats, divisor) => "{step}:{beats}/{divisor}"
  }
}
