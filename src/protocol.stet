// Parses a line into a request. README.md lists the commands.
import ./names { Name }
import ./notes { Note }
import ./refusal { Refusal }

pub type Request =
  | append(manuscript: Name, position: Size, notes: List<Note>)
  | read(manuscript: Name, position: Size)

pub fn parse(line: [u8]) -> Request {
  text = line.utf8() else fail Refusal.unknown
  words = text.words().list()
  match words[..] {
    ["NOTES", name, number, _, ..] =>
      :append(parse_name(name), parse_position(number), words[3..].map(word => parse_note(word)))
    ["READ", name, number] => :read(parse_name(name), parse_position(number))
    ["NOTES" | "READ", ..] => fail Refusal.arguments
    else => fail Refusal.unknown
  }
}

fn parse_name(word: Str) -> Name { Name.of(word) else fail Refusal.name }

fn parse_note(word: Str) -> Note { notes.parse_note(word) else fail Refusal.note }

// Turns a note's number, which counts from 1, into its position.
fn parse_position(word: Str) -> Size {
  number = word.parse_digits(10) else fail Refusal.number
  Size.of(number - 1) else fail Refusal.number
}
