// What a scholar is sent as a melody is typed, corrected and erased.
import server/scenarios
import ../main { check_replies, headings, receive, send, with_server }

with scenarios

test "a match is sent and then withdrawn, as README.md's first example shows" {
  with_server(() => {
    check_replies("client", [
      ("FOLLOW amen 1 +3 +2 -1 -2", "OK"),
      ("NOTES iviron 1 0 +3 +1:1/2", "OK 3"),
    ])

    expect send("client", "NOTES iviron 4 +1:1/2 -1 -2:2 0").lines() == [
      "OK 7",
      "MATCH amen iviron 2-6 cost=1 rows=5",
      "  2 +3 +3 same 0",
      "  3 +1:1/2 . ornament 1",
      "  4 +1:1/2 +2 same 0",
      "  5 -1 -1 same 0",
      "  6 -2:2 -2 same 0",
    ]
    expect send("client", "CORRECT iviron 5 +4") == "OK 7\nWITHDRAW amen iviron 2-6"
  })
}

// ## Typing

test "a scholar is sent a match as it's typed, aligned note by note" {
  with_server(() => {
    expect send("scholar", "FOLLOW p 6 missing=2 altered=3 +1 +2 +7 -1 -1 0 +3 -2 +5") == "OK"
    expect send("scribe", "NOTES a 1 -9 +1 +1:1/2 +1:1/2 +7 -2") == "OK 6"
    expect receive("scholar") == ""
    expect send("scribe", "NOTES a 7 0 +4 -2 +5:2 -9 -9 -9 -9 -9 -9") == "OK 16"
    expect receive("scholar").lines() == [
      "MATCH p a 2-10 cost=6 rows=10",
      "  2 +1 +1 same 0",
      "  3 +1:1/2 . ornament 1",
      "  4 +1:1/2 +2 same 0",
      "  5 +7 +7 same 0",
      "  . . -1 missing 2",
      "  6 -2 -1 same 0",
      "  7 0 0 same 0",
      "  8 +4 +3 altered 3",
      "  9 -2 -2 same 0",
      "  10 +5:2 +5 same 0",
    ]
  })
}

test "a new phrase is sought in every manuscript, and never across two" {
  with_server(() => {
    for line in ["NOTES a 1 +1 -1 +1", "NOTES b 1 -1 +1 -1"] {
      expect send("scribe", line) == "OK 3"
    }

    expect headings(send("scholar", "FOLLOW p 0 +1 -1\nPING"))
      == ["OK", "MATCH p a 1-2 cost=0 rows=2", "MATCH p b 2-3 cost=0 rows=2", "OK"]
  })
}

test "phrases belong to their connection, until it stops following them" {
  with_server(() => {
    expect send("ann", "FOLLOW p 0 +1\nFOLLOW p 0 +2\nFOLLOW q 0 +2\nUNFOLLOW p")
      == "OK\nERR exists\nOK\nOK"
    expect send("bo", "FOLLOW p 0 +1\nUNFOLLOW q") == "OK\nERR missing"
    expect send("scribe", "NOTES a 1 +1 +2") == "OK 2"
    expect headings(receive("ann")) == ["MATCH q a 2-2 cost=0 rows=1"]
    expect headings(receive("bo")) == ["MATCH p a 1-1 cost=0 rows=1"]
  })
}

test "a near match at the end is sent when the manuscript is finished" {
  with_server(() => {
    size = each(3, 64, 65)  // These end inside a page, at its edge and just past it.
    expect send("scholar", "FOLLOW p 1 +1 +2 -1 -2") == "OK"
    expect send("scribe", "NOTES a 1{" -9".repeat(size - 3)} +1 +2 -1") == "OK {size}"
    expect send("scholar", "PING") == "OK"

    expect send("scribe", "FINISH a") == "OK {size}"
    expect headings(receive("scholar")) == ["MATCH p a {size - 2}-{size} cost=1 rows=4"]
    expect send("scribe", "FINISH a\nNOTES a {size + 1} -2") == "OK {size}\nERR finished"
    expect send("scholar", "PING") == "OK"
  })
}

test "a melody gives the same notices in messages of any size, and to a scholar who comes later" {
  with_server(() => {
    follow = each("FOLLOW p 2 +1 +1 -2 0 +1", "FOLLOW p 2 rhythm=1 +1 +1:* -2 0 +1:2")
    melody = "0 +1 +1 -2 0 +1 +1 -1 -1 0 +1:2 +2 -2 0 0 +1 +1 -2 +1 -1 ".repeat(4)
    notes = melody.words().list()
    expect send("early", follow) == "OK"

    count = each(1, 3, 80)
    for i, part in notes.chunks(count).list() {
      expect send("scribe", "NOTES a {i * count + 1} {part.join(" ")}").starts_with("OK")
    }

    expect send("scribe", "FINISH a") == "OK 80"
    heard = receive("early")
    expect headings(heard).size >= 12
    expect send("late", follow) == "OK\n{heard}"
  })
}

test "a long phrase is matched when it's typed one note to a message" {
  with_server(() => {
    steps = List.filled_by(60, i => "+{i + 1}")
    expect send("scholar", "FOLLOW p 0 {steps.join(" ")}") == "OK"
    for i, note in List.filled_by(10, _ => Text("0")) + steps {
      expect send("scribe", "NOTES a {i + 1} {note}") == "OK {i + 1}"
    }

    expect headings(receive("scholar")) == ["MATCH p a 11-70 cost=0 rows=60"]
  })
}

// ## Correcting and erasing

test "a correction withdraws a match that no longer holds, and sends one that now does" {
  with_server(() => {
    expect send("scribe", "NOTES a 1 +1 +2 -1 -2 +1 +5 +5 -2\nFINISH a") == "OK 8\nOK 8"
    expect headings(send("scholar", "FOLLOW p 1 +1 +2 -1 -2"))
      == ["OK", "MATCH p a 1-4 cost=0 rows=4"]

    expect send("scribe", "CORRECT a 6 +2 -1") == "OK 8"
    expect headings(receive("scholar")) == ["MATCH p a 5-8 cost=0 rows=4"]
    expect send("scribe", "CORRECT a 2 +7") == "OK 8"
    expect headings(receive("scholar")) == ["WITHDRAW p a 1-4", "MATCH p a 1-4 cost=1 rows=4"]
    expect send("scribe", "CORRECT a 3 +7") == "OK 8"
    expect receive("scholar") == "WITHDRAW p a 1-4"
    expect send("scribe", "CORRECT a 5 +1") == "OK 8"
    expect receive("scholar") == ""
  })
}

test "a correction withdraws a match that could now be displaced, and it's sent again if it isn't" {
  with_server(() => {
    expect send("scribe", "NOTES a 1 +1 +5 +3 +1 +9") == "OK 5"
    expect headings(send("scholar", "FOLLOW p 1 ornament=9 missing=9 +1 +2 +3 +1"))
      == ["OK", "MATCH p a 1-4 cost=1 rows=4"]

    // An exact match may now be under way from note 4.
    expect send("scribe", "CORRECT a 5 +2") == "OK 5"
    expect receive("scholar") == "WITHDRAW p a 1-4"
    expect send("scribe", "NOTES a 6 +9") == "OK 6"
    expect headings(receive("scholar")) == ["MATCH p a 1-4 cost=1 rows=4"]
  })
}

test "erasing withdraws the matches in what's erased, and lets the scribe go on" {
  with_server(() => {
    expect send("scribe", "NOTES a 1 +1 -1 +1 -1\nFINISH a") == "OK 4\nOK 4"
    expect headings(send("scholar", "FOLLOW p 0 +1 -1")).size == 3

    expect send("scribe", "ERASE a 4") == "OK 3"
    expect receive("scholar") == "WITHDRAW p a 3-4"
    expect send("scribe", "NOTES a 4 +1 -1") == "OK 5"
    expect headings(receive("scholar")) == ["MATCH p a 4-5 cost=0 rows=2"]
  })
}

test "reopening a finished manuscript withdraws the near match at its end" {
  with_server(() => {
    rows = "  2 +3 +3 same 0\n  3 +2 +2 same 0\n  4 -1 -1 same 0"
    check_replies("client", [
      ("FOLLOW amen 1 +3 +2 -1 -2", "OK"),
      ("NOTES a 1 0 +3 +2 -1", "OK 4"),
      ("FINISH a", "OK 4\nMATCH amen a 2-4 cost=1 rows=4\n{rows}\n  . . -2 missing 1"),
      ("ERASE a 5", "OK 4\nWITHDRAW amen a 2-4"),
      ("READ a 5", "OK 4"),
      ("NOTES a 5 -2", "OK 5\nMATCH amen a 2-5 cost=0 rows=4\n{rows}\n  5 -2 -2 same 0"),
    ])
  })
}
