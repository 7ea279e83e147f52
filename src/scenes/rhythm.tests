// Phrases whose steps have durations.
import server/scenarios
import ../main { check_replies, headings, hear_of, notices_of, send, with_server }

with scenarios

const follow_both = "FOLLOW amen 1 rhythm=1 +3 +2:4/2 -1 -2:2\nFOLLOW plain 1 +3 +2 -1 -2"

fn transcribe(manuscript: Str, notes: Str) -> Text {
  size = notes.words().count()
  hear_of("NOTES {manuscript} 1 {notes}\nFINISH {manuscript}", "OK {size}\nOK {size}")
}

test "correcting only a duration changes a match's cost, takes it away or brings it back" {
  with_server(() => {
    expect send("scholar", follow_both) == "OK\nOK"
    typed = hear_of("NOTES a 1 0 +3 +2:2 -1 -2:2", "OK 5")
    expect notices_of("amen", typed) == [
      "MATCH amen a 2-5 cost=0 rows=4; 2 +3 +3 same 0; 3 +2:2 +2:2 same 0; 4 -1 -1 same 0; 5 -2:2 -2:2 same 0",
    ]
    expect notices_of("plain", typed) == [
      "MATCH plain a 2-5 cost=0 rows=4; 2 +3 +3 same 0; 3 +2:2 +2 same 0; 4 -1 -1 same 0; 5 -2:2 -2 same 0",
    ]

    expect hear_of("FINISH a", "OK 5") == ""
    expect notices_of("amen", hear_of("CORRECT a 4 -1:1/2", "OK 5")) == [
      "WITHDRAW amen a 2-5",
      "MATCH amen a 2-5 cost=1 rows=4; 2 +3 +3 same 0; 3 +2:2 +2:2 same 0; 4 -1:1/2 -1 shorter 1; 5 -2:2 -2:2 same 0",
    ]

    expect headings(hear_of("CORRECT a 2 +3:2", "OK 5"))
      == ["WITHDRAW amen a 2-5", "WITHDRAW plain a 2-5", "MATCH plain a 2-5 cost=0 rows=4"]
    expect notices_of("amen", hear_of("CORRECT a 4 -1", "OK 5")) == [
      "MATCH amen a 2-5 cost=1 rows=4; 2 +3:2 +3 longer 1; 3 +2:2 +2:2 same 0; 4 -1 -1 same 0; 5 -2:2 -2:2 same 0",
    ]

    expect send("scholar", "FOLLOW strict 1 rhythm=99 +3 +2:2 -1 -2:*\nPING") == "OK\nOK"
  })
}

test "an ornament excuses a shorter note, however it's typed, but not a longer one" {
  with_server(() => {
    expect send("scholar", follow_both) == "OK\nOK"
    notes = "0 +3:1/2 +1:1/2 +1 -1 -2:2"
    found = "2-6 cost=1 rows=5; 2 +3:1/2 +3 same 0; 3 +1:1/2 . ornament 1; 4 +1 +2:2 same 0; 5 -1 -1 same 0; 6 -2:2 -2:2 same 0"
    expect notices_of("amen", transcribe("b", notes)) == ["MATCH amen b {found}"]

    var heard = List<Text>()
    for i, note in notes.words().list() {
      heard.push(hear_of("NOTES b2 {i + 1} {note}", "OK {i + 1}"))
    }

    heard.push(hear_of("FINISH b2", "OK 6"))
    expect notices_of("amen", heard.join("\n")) == ["MATCH amen b2 {found}"]

    expect notices_of("amen", transcribe("c", "0 +3:2 +1 +1:2 -1 -2:2")) == []
  })
}

test "a missing step excuses a longer note beside it, but not a shorter one" {
  with_server(() => {
    expect send("scholar", follow_both) == "OK\nOK"
    expect notices_of("amen", transcribe("d", "0 +3 +2:3 -3:2")) == [
      "MATCH amen d 2-4 cost=1 rows=4; 2 +3 +3 same 0; 3 +2:3 +2:2 same 0; . . -1 missing 1; 4 -3:2 -2:2 same 0",
    ]
    expect notices_of("amen", transcribe("e", "0 +3 +2:2 -1:3")) == [
      "MATCH amen e 2-4 cost=1 rows=4; 2 +3 +3 same 0; 3 +2:2 +2:2 same 0; 4 -1:3 -1 same 0; . . -2:2 missing 1",
    ]

    expect notices_of("amen", transcribe("f", "0 +3 +2 -3:2")) == []
    expect notices_of("amen", transcribe("g", "0 +3:2 +2:2 -3:2")) == []
  })
}

test "a note whose step and duration both differ costs both prices" {
  with_server(() => {
    (note, kind) = each(("+4:3", "altered+longer"), ("+4", "altered+shorter"))
    _ = transcribe("h", "0 +3 {note} -1 -2:2")
    heard = send("scholar", "FOLLOW both 3 ornament=9 missing=9 +3 +2:2 -1 -2:2 rhythm=2")
    expect notices_of("both", heard) == [
      "MATCH both h 2-5 cost=3 rows=4; 2 +3 +3 same 0; 3 {note} +2:2 {kind} 3; 4 -1 -1 same 0; 5 -2:2 -2:2 same 0",
    ]
  })
}

test "a note may be excused in one row and charged in the next, as README.md shows" {
  with_server(() => {
    expect send("scholar", "FOLLOW amen 2 missing=2 rhythm=1 +3 +2:2 -1 -2:*") == "OK"
    expect transcribe("iviron", "0 +3:1/2 +1:1/2 +1 -1:2 -2:3").lines() == [
      "MATCH amen iviron 2-6 cost=2 rows=5",
      "  2 +3:1/2 +3 same 0",
      "  3 +1:1/2 . ornament 1",
      "  4 +1 +2:2 same 0",
      "  5 -1:2 -1 longer 1",
      "  6 -2:3 -2:* same 0",
    ]
  })
}

test "a last note of the wrong duration is reported as missing, unless that costs more" {
  with_server(() => {
    rows = "  2 +3 +3 same 0\n  3 +2 +2 same 0\n  4 -1 -1 same 0"
    check_replies("client", [
      ("NOTES a 1 0 +3 +2 -1 -2", "OK 5"),
      ("FINISH a", "OK 5"),
      (
        "FOLLOW amen 1 rhythm=1 +3 +2 -1 -2:2",
        "OK\nMATCH amen a 2-4 cost=1 rows=4\n{rows}\n  . . -2:2 missing 1",
      ),
      (
        "FOLLOW held 1 rhythm=1 missing=2 +3 +2 -1 -2:2",
        "OK\nMATCH held a 2-5 cost=1 rows=4\n{rows}\n  5 -2 -2:2 shorter 1",
      ),
    ])
  })
}

test "rhythm decides which match of a cluster is best" {
  with_server(() => {
    _ = transcribe("i", "0 -1 -1 -1 -1:2 +1")
    for (request, found) in [
      ("FOLLOW fall 1 rhythm=1 -1 -1 -1:2", "MATCH fall i 3-5 cost=0 rows=3"),
      ("FOLLOW bare 1 -1 -1 -1", "MATCH bare i 2-4 cost=0 rows=3"),
      ("FOLLOW free 1 rhythm=1 -1:* -1:* -1:*", "MATCH free i 2-4 cost=0 rows=3"),
    ] {
      expect headings(send("scholar", request)) == ["OK", found]
    }

    expect headings(hear_of("CORRECT i 4 -1:2", "OK 6")).filter(it => it.contains("fall"))
      == ["WITHDRAW fall i 3-5", "MATCH fall i 2-4 cost=0 rows=3"]
  })
}

test "any duration will do for a step with *, even where rhythm is too dear to pay for" {
  with_server(() => {
    _ = transcribe("b", "0 +3:1/2 +1:1/2 +1 -1 -2:2")
    _ = transcribe("j", "0 +3 +2:2 -1 -2:7/2")
    expect notices_of("strict", send("scholar", "FOLLOW strict 1 rhythm=99 +3 +2:2 -1 -2:*")) == [
      "MATCH strict b 2-6 cost=1 rows=5; 2 +3:1/2 +3 same 0; 3 +1:1/2 . ornament 1; 4 +1 +2:2 same 0; 5 -1 -1 same 0; 6 -2:2 -2:* same 0",
      "MATCH strict j 2-5 cost=0 rows=4; 2 +3 +3 same 0; 3 +2:2 +2:2 same 0; 4 -1 -1 same 0; 5 -2:7/2 -2:* same 0",
    ]
  })
}
