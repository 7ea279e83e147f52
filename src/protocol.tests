import ./notes { format_note, format_step, Step }

test "a write is read as the scribe meant it" (
  first: Note,
  rest: List<Note>,
  position: u32,
  count: u32,
) {
  sung = ([first] + rest).filter(it => it.beats.gcd(it.divisor) == 1) + [Note { step: first.step }]
  (number, written) = (Int(position) + 1, sung.map(it => format_note(it)).join(" "))
  for (start, version) in [("ἦχος", none), ("ἦχος version={count}"[..], some(Int(count)))] {
    expect parse("NOTES {start} {number} {written}")
      == :write("ἦχος", version, :append(position, sung))
    expect parse("CORRECT {start} {number} {written}")
      == :write("ἦχος", version, :correct(position, sung))
    expect parse("ERASE {start} {number}") == :write("ἦχος", version, :erase(position))
    expect parse("FINISH {start}") == :write("ἦχος", version, :finish)
    expect parse("RENAME {start} Λαύρα") == :write("ἦχος", version, :rename("Λαύρα"))
  }

  expect parse(" READ\tἦχος  {number} ") == :read("ἦχος", position)
}

// A manuscript's name may look like a version.
expect parse("FINISH version=1") == :write("version=1", none, :finish)
expect parse("FINISH version=1 version=0") == :write("version=1", 0, :finish)
expect parse("RENAME a version=1 version=2") == :write("a", 1, :rename("version=2"))
expect parse("RENAME a version=1") fails :arguments

test "a phrase is read as the scholar meant it" (
  steps: [Step; 11],
  limit: Tolerance,
  paid: Prices,
) {
  written = steps.map(step => format_step(step)).join(" ")
  prices = "altered={paid.altered} ornament={paid.ornament} missing={paid.missing}"
  for line in ["FOLLOW p {limit} {prices} {written}", "FOLLOW p {limit} {written} {prices}"] {
    :follow("p", phrase) = parse(line) else panic("it's another request")
    expect phrase.steps == steps.map(step => PhraseStep { step })
    expect phrase.tolerance == limit and phrase.prices == Prices { ..paid, rhythm: 1 }
  }
}

test "a phrase with rhythm is read as the scholar meant it" (
  sung: [Note; 11],
  limit: Tolerance,
  paid: Prices,
) {
  written =
    "{sung.map(note => "{format_step(note.step)}:{note.beats}/{note.divisor}").join(" ")} -1:* 0"
  steps = sung.map(note => {
    common = note.beats.gcd(note.divisor)
    PhraseStep { step: note.step, length: :exactly(note.beats / common, note.divisor / common) }
  }) + [PhraseStep { step: -1, length: :free }, PhraseStep { step: 0, length: :exactly(1, 1) }]

  prices =
    "altered={paid.altered} rhythm={paid.rhythm} ornament={paid.ornament} missing={paid.missing}"
  for line in ["FOLLOW p {limit} {prices} {written}", "FOLLOW p {limit} {written} {prices}"] {
    :follow("p", phrase) = parse(line) else panic("it's another request")
    expect phrase.steps == steps and phrase.tolerance == limit and phrase.prices == paid
  }
}

test "whatever follows a command, the line is read or refused without a panic" (rest: Text) {
  for command in "NOTES CORRECT ERASE FINISH RENAME READ VERSION FOLLOW UNFOLLOW PING".words() {
    for start in [
      "", "a ", "a version=", "a version=1 ", "a 1 ", "a 1 +1:", "a 1 missing=", "a 1 rhythm=",
      "a 1 rhythm=1 +1:",
    ] {
      _ = parse("{command} {start}{rest}") catch refusal { expect refusal is not :unknown }
    }
  }
}
