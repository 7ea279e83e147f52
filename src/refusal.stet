// Why a request was refused. A refused request changes nothing.
pub type Refusal =
  | unknown     // There's no such command.
  | arguments   // The command has too few or too many words.
  | name        // A name is too long, or has a character that's unsafe to print.
  | number      // A note's number or a version is malformed, or there's no such note.
  | note        // A step or a duration is malformed or out of range.
  | tolerance   // The tolerance or a price is malformed or out of range.
  | long        // The phrase has too many steps.
  | loose       // The tolerance is so wide that anything would match.
  | stale(Int)  // The write is for another version of the manuscript. This is its version.
  | missing     // Nothing has that name.
  | exists      // A manuscript has that name, or this connection follows a phrase that does.
  | next(Size)  // The notes don't carry on from the manuscript's end. This is the next number.
  | finished    // The manuscript is finished, so notes can't be added.
  | full        // A quota has been reached.

pub fn Refusal.reply(self) -> Text {
  match self {
    :unknown => "ERR unknown"
    :arguments => "ERR arguments"
    :name => "ERR name"
    :number => "ERR number"
    :note => "ERR note"
    :tolerance => "ERR tolerance"
    :long => "ERR long"
    :loose => "ERR loose"
    :stale(version) => "ERR stale {version}"
    :missing => "ERR missing"
    :exists => "ERR exists"
    :next(number) => "ERR next {number}"
    :finished => "ERR finished"
    :full => "ERR full"
  }
}
