// Compares a paired note's duration with its step's.
import ./notes { Note }
import ./phrases { PhraseStep, Prices }

pub type Timing = fits | shorter | longer

pub fn Timing.of(note: Note, step: PhraseStep) -> Timing {
  :exactly(beats, divisor) = step.length else return :fits
  (sung, expected) = (Int(note.beats) * divisor, Int(beats) * note.divisor)
  if sung < expected { :shorter } else if sung > expected { :longer } else { :fits }
}

// What's left to charge for, if the note has this many ornaments and missing steps beside it. An
// ornament may have taken the note's time, and a missing note may have left its time to it.
pub fn Timing.beside(self, ornaments: Int, missing: Int) -> Timing {
  match self {
    :shorter if ornaments > 0 => :fits
    :longer if missing > 0 => :fits
    else => self
  }
}

pub fn Timing.cost(self, prices: Prices) -> Size {
  if self is :fits { 0 } else { prices.rhythm }
}
