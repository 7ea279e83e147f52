// Parses a line into a request. README.md lists the commands.
import ./library { Write }
import ./names { Name }
import ./notes { Note }
import ./phrases { Phrase, PhraseStep, Price, Prices, Tolerance }
import ./refusal { Refusal }

pub type Request =
  | write(manuscript: Name, version: Int?, write: Write)
  | read(manuscript: Name, position: Size)
  | version(manuscript: Name)
  | follow(name: Name, phrase: Phrase)
  | unfollow(name: Name)
  | ping

pub fn parse(line: [u8]) -> Request {
  text = line.utf8() else fail Refusal.unknown
  words = text.words().list()
  match words[..] {
    ["NOTES" | "CORRECT" | "ERASE" | "FINISH" | "RENAME", ..] => parse_write(words)
    ["READ", name, number] => :read(parse_name(name), parse_position(number))
    ["VERSION", name] => :version(parse_name(name))
    ["FOLLOW", name, tolerance, _, ..] =>
      :follow(parse_name(name), parse_phrase(tolerance, words[3..]))
    ["UNFOLLOW", name] => :unfollow(parse_name(name))
    ["PING"] => :ping
    ["READ" | "VERSION" | "FOLLOW" | "UNFOLLOW" | "PING", ..] => fail Refusal.arguments
    else => fail Refusal.unknown
  }
}

// A write may have "version=n" after the manuscript's name.
fn parse_write(take words: List<Str>) -> Request {
  version = words.get(2)?.strip_prefix("version=")
  if version is not none { _ = words.remove(2) }

  match words[..] {
    ["NOTES", name, number, _, ..] => :write(
      parse_name(name),
      parse_version(version),
      :append(parse_position(number), parse_notes(words[3..])),
    )
    ["CORRECT", name, number, _, ..] => :write(
      parse_name(name),
      parse_version(version),
      :correct(parse_position(number), parse_notes(words[3..])),
    )
    ["ERASE", name, number] =>
      :write(parse_name(name), parse_version(version), :erase(parse_position(number)))
    ["FINISH", name] => :write(parse_name(name), parse_version(version), :finish)
    ["RENAME", name, new_name] =>
      :write(parse_name(name), parse_version(version), :rename(parse_name(new_name)))
    else => fail Refusal.arguments
  }
}

// `words` has the phrase's steps, and any prices, such as "missing=2".
fn parse_phrase(tolerance_word: Str, words: [Str]) -> Phrase {
  tolerance = Tolerance.of(parse_cost(tolerance_word)) else fail Refusal.tolerance
  has_rhythm = words.any(word => word.starts_with("rhythm="))
  var steps = List<PhraseStep>(), prices = Prices {}
  for word in words {
    match word.cut('=') {
      ("ornament", some(price)) => prices.ornament = parse_price(price)
      ("missing", some(price)) => prices.missing = parse_price(price)
      ("altered", some(price)) => prices.altered = parse_price(price)
      ("rhythm", some(price)) => prices.rhythm = parse_price(price)
      (_, some(_)) => fail Refusal.tolerance
      (_, none) => steps.push(PhraseStep.parse(word, has_rhythm) else fail Refusal.note)
    }
  }

  if steps.is_empty() { fail Refusal.arguments }
  Phrase(steps, tolerance, prices)
}

fn parse_cost(word: Str) -> Int { word.parse_digits(10) else fail Refusal.tolerance }

fn parse_price(word: Str) -> Price { Price.of(parse_cost(word)) else fail Refusal.tolerance }

fn parse_name(word: Str) -> Name { Name.of(word) else fail Refusal.name }

fn parse_notes(words: [Str]) -> List<Note> {
  words.map(word => notes.parse_note(word) else fail Refusal.note)
}

fn parse_version(digits: Str?) -> Int? {
  digits.map(it => it.parse_digits(10) else fail Refusal.number)
}

// Turns a note's number, which counts from 1, into its position.
fn parse_position(word: Str) -> Size {
  number = word.parse_digits(10) else fail Refusal.number
  Size.of(number - 1) else fail Refusal.number
}
