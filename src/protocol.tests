import ./notes { format_note, format_step, Step }

test "a write is read as the scribe meant it" (first: Note, rest: List<Note>, position: u32) {
  sung = ([first] + rest).filter(it => it.beats.gcd(it.divisor) == 1) + [Note { step: first.step }]
  (number, written) = (Int(position) + 1, sung.map(it => format_note(it)).join(" "))
  expect parse("NOTES ἦχος {number} {written}") == :write("ἦχος", :append(position, sung))
  expect parse("CORRECT ἦχος {number} {written}") == :write("ἦχος", :correct(position, sung))
  expect parse("ERASE ἦχος {number}") == :write("ἦχος", :erase(position))
  expect parse(" READ\tἦχος  {number} ") == :read("ἦχος", position)
}

test "a phrase is read as the scholar meant it" (
  steps: [Step; 11],
  limit: Tolerance,
  paid: Prices,
) {
  written = steps.map(step => format_step(step)).join(" ")
  prices = "altered={paid.altered} ornament={paid.ornament} missing={paid.missing}"
  for line in ["FOLLOW p {limit} {prices} {written}", "FOLLOW p {limit} {written} {prices}"] {
    :follow("p", phrase) = parse(line) else panic("it's another request")
    expect phrase.steps == steps and phrase.tolerance == limit and phrase.prices == paid
  }
}

test "whatever follows a command, the line is read or refused without a panic" (rest: Text) {
  for command in "NOTES CORRECT ERASE FINISH READ VERSION FOLLOW UNFOLLOW PING".words() {
    for start in ["", "a ", "a 1 ", "a 1 +1:", "a 1 missing="] {
      _ = parse("{command} {start}{rest}") catch refusal { expect refusal is not :unknown }
    }
  }
}
