expect parse_note("0") == Note { step: 0 }
expect parse_note("+2:3") == Note { step: 2, beats: 3 }
expect parse_note("-99:2/4") == Note { step: -99, beats: 1, divisor: 2 }

test "a malformed or outsize note is refused" {
  for word in [
    "", "1", "+", "+-1", "+100", "-100", "+1:", "+1:0", "+1:1/0", "+1:100", "+1:-1", "+1:1/2/3",
    "+1:1:1", "+1:0.5", ":1", "+99999999999999999999",
  ] {
    expect parse_note(word) is none
  }
}

test "a note reads back as it's written" (note: Note) {
  if note.beats.gcd(note.divisor) == 1 { expect parse_note(format_note(note)) == note }
}
