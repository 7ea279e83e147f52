// These tests run the real main on a simulated network, disk and clock.
import tasks
import server/scenarios {
  checkpoint, close, kill, power_loss, send_sigterm, set_disk_fault, start, wait, write_bytes,
}
import ./notes { format_note, Note }

with scenarios

pub fn with_server(scenario: fn()) {
  scenarios.run(main, settings: ["--listen", "127.0.0.1:8090"], scenario)
}

// Sends a line on the named connection, which stays open, and returns the lines that come back.
pub fn send(connection: Str, line: Str) -> Text {
  write_bytes(connection, "{line}\n", 10s).bytes().utf8_lossy().trim_end()
}

pub fn receive(connection: Str) -> Text {
  write_bytes(connection, "", 1s).bytes().utf8_lossy().trim_end()
}

pub fn check_replies(connection: Str, exchanges: [(Str, Str)]) {
  for (request, reply) in exchanges { expect send(connection, request) == reply }
}

// Sends a scribe's request, and returns all that the scholar is sent for it, without asking.
pub fn hear_of(request: Str, reply: Str) -> Text {
  expect send("scribe", request) == reply
  heard = receive("scholar")
  expect send("scholar", "PING") == "OK"
  heard
}

// Leaves out the rows of each alignment.
pub fn headings(text: Str) -> List<Text> {
  text.lines().filter(line => not line.starts_with(" ")).map(line => copy line)
}

// Returns each of one phrase's notices as a line, with semicolons between its rows.
pub fn notices_of(phrase: Str, text: Str) -> List<Text> {
  text.replace("\n  ", "; ")
    .lines()
    .filter(line => line.words().get(1) == phrase)
    .map(line => copy line)
}

pub fn written(notes: [Note]) -> Text { notes.map(note => format_note(note)).join(" ") }

// ## Scribes

test "a refused request is told why, and changes nothing" {
  with_server(() => {
    expect send("scribe", "NOTES a 1 0") == "OK 1"
    for (line, reason) in [
      ("NOTES a 2", "arguments"),
      ("NOTES a 0 +1", "number"),
      ("NOTES a +1 +1", "number"),
      ("NOTES a 99999999999999999999 +1", "number"),
      ("NOTES a 3 +1", "next 2"),
      ("NOTES a 2 +1 1", "note"),
      ("NOTES a\u{1b}[2J 1 +1", "name"),
      ("NOTES {"a".repeat(129)} 1 +1", "name"),
      ("FINISH b", "missing"),
      ("CORRECT b 1 +1", "missing"),
      ("CORRECT a 1 +1 +1", "number"),
      ("CORRECT a 9223372036854775807 +1", "number"),
      ("ERASE a 3", "number"),
      ("READ b 1", "missing"),
      ("READ a 3", "number"),
      ("FINISH a version=", "number"),
      ("FINISH a version=+1", "number"),
      ("FINISH a version=-1", "number"),
      ("FINISH a version=99999999999999999999", "number"),
      ("FINISH a version=1 version=1", "arguments"),
      ("ERASE a version=x", "arguments"),
      ("ERASE a 1 version=1", "arguments"),
      ("ERASE a version=0 0", "number"),
      ("READ a version=1 1", "arguments"),
      ("VERSION", "arguments"),
      ("VERSION a 1", "arguments"),
      ("VERSION {"a".repeat(129)}", "name"),
      ("FOLLOW p 0 missing=2", "arguments"),
      ("FOLLOW p 11 +1", "tolerance"),
      ("FOLLOW p -1 +1", "tolerance"),
      ("FOLLOW p 0 missing=0 +1", "tolerance"),
      ("FOLLOW p 0 tempo=1 +1", "tolerance"),
      ("FOLLOW p 0 +1:2", "note"),
      ("FOLLOW p 2 +1 +1", "loose"),
      ("FOLLOW p 0{" 0".repeat(65)}", "long"),
      ("UNFOLLOW p", "missing"),
    ] {
      expect send("scribe", line) == "ERR {reason}"
    }

    expect send("scribe", "\r\nREAD a 1\r") == "OK 1 0"
    expect send("scribe", "VERSION a\nVERSION b") == "OK 1\nOK 0"
  })
}

test "a long manuscript is read 256 notes at a time" {
  with_server(() => {
    expect send("scribe", "NOTES a 1{" 0".repeat(256)} +1") == "OK 257"
    expect send("scribe", "READ a 1") == "OK 257{" 0".repeat(256)}"
    expect send("scribe", "READ a 257") == "OK 257 +1"
  })
}

test "when two scribes add the same note at once, only one succeeds" {
  with_server(() => {
    replies = simulate(only: [], () => tasks.map_index(2, i => send("scribe-{i}", "NOTES a 1 +1")))
    expect replies.sorted() == ["ERR next 2", "OK 1"]
  })
}

// ## Versions

test "each write adds 1 to its own manuscript's version, even if it changes no note" {
  with_server(() => {
    expect send("scribe", "VERSION a") == "OK 0"
    for i, (request, size) in [
      ("NOTES a 1{" 0".repeat(200)}", 200),
      ("CORRECT a 60{" +1".repeat(100)}", 200),
      ("CORRECT a 1 0", 200),
      ("ERASE a 201", 200),
      ("FINISH a", 200),
      ("FINISH a", 200),
      ("ERASE a 1", 0),
      ("ERASE a 1", 0),
      ("NOTES a 1 0", 1),
    ] {
      expect send("scribe", request) == "OK {size}"
      expect send("other", "NOTES b {i + 1} 0") == "OK {i + 1}"
      expect send("scribe", "VERSION a") == "OK {i + 1}"
    }

    power_loss()
    start([])
    expect send("after", "VERSION a") == "OK 9"
  })
}

test "a write that arrives late undoes nothing that was confirmed since" {
  with_server(() => {
    check_replies("scribe", [
      ("VERSION a", "OK 0"),
      ("NOTES a version=0 1 0 +3 +2 +4 +4", "OK 5"),
      ("VERSION a", "OK 1"),
    ])

    // The end of this line is held up, so the scribe sends it again on another connection.
    expect write_bytes("held", "ERASE a version=1 4", 1s).bytes() == ""
    expect send("again", "ERASE a version=1 4") == "OK 3"
    expect send("again", "NOTES a version=2 4 -1 -2 0") == "OK 6"

    reply = send("held", "")
    expect send("again", "READ a 1") == "OK 6 0 +3 +2 -1 -2 0"
    expect reply == "ERR stale 3"

    found = "MATCH amen a 2-5 cost=0 rows=4"
    expect headings(send("scholar", "FOLLOW amen 0 +3 +2 -1 -2")) == ["OK", found]
    expect send("scribe", "CORRECT a version=3 4 +1") == "OK 6"
    expect receive("scholar") == "WITHDRAW amen a 2-5"
    expect send("scribe", "CORRECT a version=4 4 -1") == "OK 6"
    expect headings(receive("scholar")) == [found]
    expect send("held", "CORRECT a version=3 4 +1") == "ERR stale 5"
    expect send("scholar", "PING") == "OK"

    check_replies("scribe", [
      ("NOTES a version=5 7 +1 +1", "OK 8"),
      ("ERASE a version=6 7", "OK 6"),
      ("NOTES a version=5 7 +1 +1", "ERR stale 7"),
      ("FINISH a version=7", "OK 6"),
      ("ERASE a 7", "OK 6"),
      ("FINISH a version=7", "ERR stale 9"),
      ("NOTES a version=9 7 0", "OK 7"),
    ])

    // `ERR stale` comes after a malformed request's refusal, and before any other.
    check_replies("scribe", [
      ("CORRECT a version=10 8 0", "ERR number"),
      ("CORRECT a version=9 8 0", "ERR stale 10"),
      ("CORRECT a version=11 1 0", "ERR stale 10"),
      ("CORRECT a version=9 1 +100", "ERR note"),
      ("ERASE a version=x 1", "ERR number"),
      ("NOTES a version=10 8", "ERR arguments"),
      ("FINISH b version=0", "ERR missing"),
      ("NOTES b version=1 1 0", "ERR stale 0"),
      ("VERSION a", "OK 10"),
      ("VERSION b", "OK 0"),
    ])

    // An emptied manuscript keeps its version, even through a crash.
    expect send("scribe", "ERASE a version=10 1") == "OK 0"
    kill()
    start([])
    check_replies("after", [
      ("VERSION a", "OK 11"),
      ("NOTES a version=0 1 0", "ERR stale 11"),
      ("NOTES a version=11 1 0 0", "OK 2"),
    ])
  })
}

test "when two scribes write to one version at once, only one succeeds" {
  with_server(() => {
    expect send("scribe", "NOTES a 1 0 0") == "OK 2"
    for _ in 0..11 { expect send("scribe", "CORRECT a 1 0") == "OK 2" }

    steps = ["+1", "-1"]
    replies = simulate(
      only: [],
      () => tasks.map(steps, step => send(step, "CORRECT a version=12 2 {step}")),
    )
    expect replies.sorted() == ["ERR stale 13", "OK 2"]
    expect send("scribe", "READ a 2") == "OK 2 {steps[if replies[0] == "OK 2" { 0 } else { 1 }]}"
  })
}

// ## Scholars

test "a scholar is sent a match as it's typed, aligned note by note" {
  with_server(() => {
    expect send("scholar", "FOLLOW p 6 missing=2 altered=3 +1 +2 +7 -1 -1 0 +3 -2 +5") == "OK"
    expect send("scribe", "NOTES a 1 -9 +1 +1:1/2 +1:1/2 +7 -2") == "OK 6"
    expect receive("scholar") == ""
    expect send("scribe", "NOTES a 7 0 +4 -2 +5:2 -9 -9 -9 -9 -9 -9") == "OK 16"
    expect receive("scholar").lines() == [
      "MATCH p a 2-10 cost=6 rows=10",
      "  2 +1 +1 same 0",
      "  3 +1:1/2 . ornament 1",
      "  4 +1:1/2 +2 same 0",
      "  5 +7 +7 same 0",
      "  . . -1 missing 2",
      "  6 -2 -1 same 0",
      "  7 0 0 same 0",
      "  8 +4 +3 altered 3",
      "  9 -2 -2 same 0",
      "  10 +5:2 +5 same 0",
    ]
  })
}

test "a new phrase is sought in every manuscript, and never across two" {
  with_server(() => {
    for line in ["NOTES a 1 +1 -1 +1", "NOTES b 1 -1 +1 -1"] {
      expect send("scribe", line) == "OK 3"
    }

    expect headings(send("scholar", "FOLLOW p 0 +1 -1\nPING"))
      == ["OK", "MATCH p a 1-2 cost=0 rows=2", "MATCH p b 2-3 cost=0 rows=2", "OK"]
  })
}

test "phrases belong to their connection, until it stops following them" {
  with_server(() => {
    expect send("ann", "FOLLOW p 0 +1\nFOLLOW p 0 +2\nFOLLOW q 0 +2\nUNFOLLOW p")
      == "OK\nERR exists\nOK\nOK"
    expect send("bo", "FOLLOW p 0 +1\nUNFOLLOW q") == "OK\nERR missing"
    expect send("scribe", "NOTES a 1 +1 +2") == "OK 2"
    expect headings(receive("ann")) == ["MATCH q a 2-2 cost=0 rows=1"]
    expect headings(receive("bo")) == ["MATCH p a 1-1 cost=0 rows=1"]
  })
}

test "a scholar who subscribes while scribes are typing gets each match once" {
  with_server(() => {
    replies = simulate(
      only: [],
      () => tasks.map(
        [
          ("scholar", "FOLLOW p 0 +1 -1"),
          ("first", "NOTES a 1 +1\nNOTES a 2 -1"),
          ("second", "NOTES b 1 0 +1\nNOTES b 3 -1"),
        ],
        ((connection, lines)) => send(connection, lines),
      ),
    )

    expect headings("{replies[0]}\n{send("scholar", "PING")}").sorted()
      == ["MATCH p a 1-2 cost=0 rows=2", "MATCH p b 2-3 cost=0 rows=2", "OK", "OK"]
  })
}

test "a near match at the end is sent when the manuscript is finished" {
  with_server(() => {
    size = each(3, 64, 65)  // These end inside a page, at its edge and just past it.
    expect send("scholar", "FOLLOW p 1 +1 +2 -1 -2") == "OK"
    expect send("scribe", "NOTES a 1{" -9".repeat(size - 3)} +1 +2 -1") == "OK {size}"
    expect send("scholar", "PING") == "OK"

    expect send("scribe", "FINISH a") == "OK {size}"
    expect headings(receive("scholar")) == ["MATCH p a {size - 2}-{size} cost=1 rows=4"]
    expect send("scribe", "FINISH a\nNOTES a {size + 1} -2") == "OK {size}\nERR finished"
    expect send("scholar", "PING") == "OK"
  })
}

test "a melody gives the same notices in messages of any size, and to a scholar who comes later" {
  with_server(() => {
    follow = each("FOLLOW p 2 +1 +1 -2 0 +1", "FOLLOW p 2 rhythm=1 +1 +1:* -2 0 +1:2")
    melody = "0 +1 +1 -2 0 +1 +1 -1 -1 0 +1:2 +2 -2 0 0 +1 +1 -2 +1 -1 ".repeat(4)
    notes = melody.words().list()
    expect send("early", follow) == "OK"

    count = each(1, 3, 80)
    for i, part in notes.chunks(count).list() {
      expect send("scribe", "NOTES a {i * count + 1} {part.join(" ")}").starts_with("OK")
    }

    expect send("scribe", "FINISH a") == "OK 80"
    heard = receive("early")
    expect headings(heard).size >= 12
    expect send("late", follow) == "OK\n{heard}"
  })
}

test "a long phrase is matched when it's typed one note to a message" {
  with_server(() => {
    steps = List.filled_by(60, i => "+{i + 1}")
    expect send("scholar", "FOLLOW p 0 {steps.join(" ")}") == "OK"
    for i, note in List.filled_by(10, _ => Text("0")) + steps {
      expect send("scribe", "NOTES a {i + 1} {note}") == "OK {i + 1}"
    }

    expect headings(receive("scholar")) == ["MATCH p a 11-70 cost=0 rows=60"]
  })
}

// ## Corrections

test "a correction withdraws a match that no longer holds, and sends one that now does" {
  with_server(() => {
    expect send("scribe", "NOTES a 1 +1 +2 -1 -2 +1 +5 +5 -2\nFINISH a") == "OK 8\nOK 8"
    expect headings(send("scholar", "FOLLOW p 1 +1 +2 -1 -2"))
      == ["OK", "MATCH p a 1-4 cost=0 rows=4"]

    expect send("scribe", "CORRECT a 6 +2 -1") == "OK 8"
    expect headings(receive("scholar")) == ["MATCH p a 5-8 cost=0 rows=4"]
    expect send("scribe", "CORRECT a 2 +7") == "OK 8"
    expect headings(receive("scholar")) == ["WITHDRAW p a 1-4", "MATCH p a 1-4 cost=1 rows=4"]
    expect send("scribe", "CORRECT a 3 +7") == "OK 8"
    expect receive("scholar") == "WITHDRAW p a 1-4"
    expect send("scribe", "CORRECT a 5 +1") == "OK 8"
    expect receive("scholar") == ""
  })
}

test "a correction withdraws a match that could now be displaced, and it's sent again if it isn't" {
  with_server(() => {
    expect send("scribe", "NOTES a 1 +1 +5 +3 +1 +9") == "OK 5"
    expect headings(send("scholar", "FOLLOW p 1 ornament=9 missing=9 +1 +2 +3 +1"))
      == ["OK", "MATCH p a 1-4 cost=1 rows=4"]

    // An exact match may now be under way from note 4.
    expect send("scribe", "CORRECT a 5 +2") == "OK 5"
    expect receive("scholar") == "WITHDRAW p a 1-4"
    expect send("scribe", "NOTES a 6 +9") == "OK 6"
    expect headings(receive("scholar")) == ["MATCH p a 1-4 cost=1 rows=4"]
  })
}

test "erasing withdraws the matches in what's erased, and lets the scribe go on" {
  with_server(() => {
    expect send("scribe", "NOTES a 1 +1 -1 +1 -1\nFINISH a") == "OK 4\nOK 4"
    expect headings(send("scholar", "FOLLOW p 0 +1 -1")).size == 3

    expect send("scribe", "ERASE a 4") == "OK 3"
    expect receive("scholar") == "WITHDRAW p a 3-4"
    expect send("scribe", "NOTES a 4 +1 -1") == "OK 5"
    expect headings(receive("scholar")) == ["MATCH p a 4-5 cost=0 rows=2"]
  })
}

test "when two scribes correct one match at once, the scholar ends up with both corrections" {
  with_server(() => {
    expect send("scribe", "NOTES a 1 +1 -1") == "OK 2"
    expect headings(send("scholar", "FOLLOW p 0 +1 -1")).size == 2
    _ = simulate(
      only: [],
      () => tasks.map(["CORRECT a 1 +1:2", "CORRECT a 2 -1:3"], line => send(line, line)),
    )

    expect receive("scholar").ends_with(
      "WITHDRAW p a 1-2\nMATCH p a 1-2 cost=0 rows=2\n  1 +1:2 +1 same 0\n  2 -1:3 -1 same 0"
    )
  })
}

// ## Rhythm

const follow_both = "FOLLOW amen 1 rhythm=1 +3 +2:4/2 -1 -2:2\nFOLLOW plain 1 +3 +2 -1 -2"

fn transcribe(manuscript: Str, notes: Str) -> Text {
  size = notes.words().count()
  hear_of("NOTES {manuscript} 1 {notes}\nFINISH {manuscript}", "OK {size}\nOK {size}")
}

test "correcting only a duration changes a match's cost, takes it away or brings it back" {
  with_server(() => {
    expect send("scholar", follow_both) == "OK\nOK"
    typed = hear_of("NOTES a 1 0 +3 +2:2 -1 -2:2", "OK 5")
    expect notices_of("amen", typed) == [
      "MATCH amen a 2-5 cost=0 rows=4; 2 +3 +3 same 0; 3 +2:2 +2:2 same 0; 4 -1 -1 same 0; 5 -2:2 -2:2 same 0",
    ]
    expect notices_of("plain", typed) == [
      "MATCH plain a 2-5 cost=0 rows=4; 2 +3 +3 same 0; 3 +2:2 +2 same 0; 4 -1 -1 same 0; 5 -2:2 -2 same 0",
    ]

    expect hear_of("FINISH a", "OK 5") == ""
    expect notices_of("amen", hear_of("CORRECT a 4 -1:1/2", "OK 5")) == [
      "WITHDRAW amen a 2-5",
      "MATCH amen a 2-5 cost=1 rows=4; 2 +3 +3 same 0; 3 +2:2 +2:2 same 0; 4 -1:1/2 -1 shorter 1; 5 -2:2 -2:2 same 0",
    ]

    expect headings(hear_of("CORRECT a 2 +3:2", "OK 5"))
      == ["WITHDRAW amen a 2-5", "WITHDRAW plain a 2-5", "MATCH plain a 2-5 cost=0 rows=4"]
    expect notices_of("amen", hear_of("CORRECT a 4 -1", "OK 5")) == [
      "MATCH amen a 2-5 cost=1 rows=4; 2 +3:2 +3 longer 1; 3 +2:2 +2:2 same 0; 4 -1 -1 same 0; 5 -2:2 -2:2 same 0",
    ]

    expect send("scholar", "FOLLOW strict 1 rhythm=99 +3 +2:2 -1 -2:*\nPING") == "OK\nOK"
  })
}

test "an ornament excuses a shorter note, however it's typed, but not a longer one" {
  with_server(() => {
    expect send("scholar", follow_both) == "OK\nOK"
    notes = "0 +3:1/2 +1:1/2 +1 -1 -2:2"
    found = "2-6 cost=1 rows=5; 2 +3:1/2 +3 same 0; 3 +1:1/2 . ornament 1; 4 +1 +2:2 same 0; 5 -1 -1 same 0; 6 -2:2 -2:2 same 0"
    expect notices_of("amen", transcribe("b", notes)) == ["MATCH amen b {found}"]

    var heard = List<Text>()
    for i, note in notes.words().list() {
      heard.push(hear_of("NOTES b2 {i + 1} {note}", "OK {i + 1}"))
    }

    heard.push(hear_of("FINISH b2", "OK 6"))
    expect notices_of("amen", heard.join("\n")) == ["MATCH amen b2 {found}"]

    expect notices_of("amen", transcribe("c", "0 +3:2 +1 +1:2 -1 -2:2")) == []
  })
}

test "a missing step excuses a longer note beside it, but not a shorter one" {
  with_server(() => {
    expect send("scholar", follow_both) == "OK\nOK"
    expect notices_of("amen", transcribe("d", "0 +3 +2:3 -3:2")) == [
      "MATCH amen d 2-4 cost=1 rows=4; 2 +3 +3 same 0; 3 +2:3 +2:2 same 0; . . -1 missing 1; 4 -3:2 -2:2 same 0",
    ]
    expect notices_of("amen", transcribe("e", "0 +3 +2:2 -1:3")) == [
      "MATCH amen e 2-4 cost=1 rows=4; 2 +3 +3 same 0; 3 +2:2 +2:2 same 0; 4 -1:3 -1 same 0; . . -2:2 missing 1",
    ]

    expect notices_of("amen", transcribe("f", "0 +3 +2 -3:2")) == []
    expect notices_of("amen", transcribe("g", "0 +3:2 +2:2 -3:2")) == []
  })
}

test "a note whose step and duration both differ costs both prices" {
  with_server(() => {
    (note, kind) = each(("+4:3", "altered+longer"), ("+4", "altered+shorter"))
    _ = transcribe("h", "0 +3 {note} -1 -2:2")
    heard = send("scholar", "FOLLOW both 3 ornament=9 missing=9 +3 +2:2 -1 -2:2 rhythm=2")
    expect notices_of("both", heard) == [
      "MATCH both h 2-5 cost=3 rows=4; 2 +3 +3 same 0; 3 {note} +2:2 {kind} 3; 4 -1 -1 same 0; 5 -2:2 -2:2 same 0",
    ]
  })
}

test "a note may be excused in one row and charged in the next, as README.md shows" {
  with_server(() => {
    expect send("scholar", "FOLLOW amen 2 missing=2 rhythm=1 +3 +2:2 -1 -2:*") == "OK"
    expect transcribe("iviron", "0 +3:1/2 +1:1/2 +1 -1:2 -2:3").lines() == [
      "MATCH amen iviron 2-6 cost=2 rows=5",
      "  2 +3:1/2 +3 same 0",
      "  3 +1:1/2 . ornament 1",
      "  4 +1 +2:2 same 0",
      "  5 -1:2 -1 longer 1",
      "  6 -2:3 -2:* same 0",
    ]
  })
}

test "rhythm decides which match of a cluster is best" {
  with_server(() => {
    _ = transcribe("i", "0 -1 -1 -1 -1:2 +1")
    for (request, found) in [
      ("FOLLOW fall 1 rhythm=1 -1 -1 -1:2", "MATCH fall i 3-5 cost=0 rows=3"),
      ("FOLLOW bare 1 -1 -1 -1", "MATCH bare i 2-4 cost=0 rows=3"),
      ("FOLLOW free 1 rhythm=1 -1:* -1:* -1:*", "MATCH free i 2-4 cost=0 rows=3"),
    ] {
      expect headings(send("scholar", request)) == ["OK", found]
    }

    expect headings(hear_of("CORRECT i 4 -1:2", "OK 6")).filter(it => it.contains("fall"))
      == ["WITHDRAW fall i 3-5", "MATCH fall i 2-4 cost=0 rows=3"]
  })
}

test "any duration will do for a step with *, even where rhythm is too dear to pay for" {
  with_server(() => {
    _ = transcribe("b", "0 +3:1/2 +1:1/2 +1 -1 -2:2")
    _ = transcribe("j", "0 +3 +2:2 -1 -2:7/2")
    expect notices_of("strict", send("scholar", "FOLLOW strict 1 rhythm=99 +3 +2:2 -1 -2:*")) == [
      "MATCH strict b 2-6 cost=1 rows=5; 2 +3:1/2 +3 same 0; 3 +1:1/2 . ornament 1; 4 +1 +2:2 same 0; 5 -1 -1 same 0; 6 -2:2 -2:* same 0",
      "MATCH strict j 2-5 cost=0 rows=4; 2 +3 +3 same 0; 3 +2:2 +2:2 same 0; 4 -1 -1 same 0; 5 -2:7/2 -2:* same 0",
    ]
  })
}

test "a request with a bad rhythm is told why, and follows nothing" {
  with_server(() => check_replies("scholar", [
    ("FOLLOW x 1 +3 +2:2", "ERR note"),
    ("FOLLOW x 1 +3 +2:1", "ERR note"),
    ("FOLLOW x 1 +3 +2:*", "ERR note"),
    ("FOLLOW x 1 +3 +2:2 missing=0", "ERR note"),
    ("FOLLOW x 1 rhythm=1 +3 +2:0", "ERR note"),
    ("FOLLOW x 1 rhythm=1 +3 +2:*/2", "ERR note"),
    ("FOLLOW x 1 rhythm=1 +3 +2:2:*", "ERR note"),
    ("FOLLOW x 1 rhythm=1 +3 :*", "ERR note"),
    ("FOLLOW x 1 +3 +2:0 rhythm=0", "ERR note"),
    ("NOTES k 1 +2:*", "ERR note"),
    ("CORRECT k 1 +2:*", "ERR note"),
    ("FOLLOW x 1 rhythm=0 +3 +2", "ERR tolerance"),
    ("FOLLOW x 1 rhythm=100 +3 +2", "ERR tolerance"),
    ("FOLLOW x 1 +3 +2:2 rhythm=", "ERR tolerance"),
    ("FOLLOW x 2 rhythm=99 +3 +2:2", "ERR loose"),
    ("FOLLOW x 1 rhythm=1{" 0:2".repeat(65)}", "ERR long"),
    ("FOLLOW x 1 rhythm=1", "ERR arguments"),
    ("UNFOLLOW x", "ERR missing"),
  ]))
}

// ## Renaming

// The scholar follows a phrase with rhythm, and one without.
fn with_scholar(scenario: fn()) {
  with_server(() => {
    expect send("scholar", "FOLLOW amen 1 +3 +2 -1 -2\nFOLLOW beat 0 rhythm=1 +3 +2:2 -1 -2:2")
      == "OK\nOK"
    scenario()
  })
}

test "a renamed manuscript takes its notes and its matches with it" {
  with_scholar(() => {
    typed = hear_of("NOTES ivrion 1 0 +3 +2:2 -1 -2:2", "OK 5")
    expect headings(typed)
      == ["MATCH amen ivrion 2-5 cost=0 rows=4", "MATCH beat ivrion 2-5 cost=0 rows=4"]

    renamed = hear_of("RENAME ivrion iviron", "OK 5")
    for phrase in ["amen", "beat"] {
      expect notices_of(phrase, renamed).sorted()
        == notices_of(phrase, typed.replace("ivrion", "iviron")) + ["WITHDRAW {phrase} ivrion 2-5"]
    }

    expect send("scribe", "READ iviron 1") == "OK 5 0 +3 +2:2 -1 -2:2"
  })
}

test "a scribe carries on under the new name, and the old one is missing" {
  with_scholar(() => {
    _ = hear_of("NOTES ivrion 1 0 +3 +2:2 -1 -2:2", "OK 5")
    _ = hear_of("RENAME ivrion iviron", "OK 5")
    for request in [
      "READ ivrion 1",
      "CORRECT ivrion 3 +2",
      "ERASE ivrion 1",
      "FINISH ivrion",
      "RENAME ivrion x",
    ] {
      expect send("scribe", request) == "ERR missing"
    }

    expect hear_of("NOTES iviron 6 0", "OK 6") == ""
    expect headings(hear_of("CORRECT iviron 3 +2", "OK 6")).sorted() == [
      "MATCH amen iviron 2-5 cost=0 rows=4",
      "WITHDRAW amen iviron 2-5",
      "WITHDRAW beat iviron 2-5",
    ]
  })
}

test "a renamed manuscript stays unfinished or finished, and a near match goes on waiting" {
  with_scholar(() => {
    expect hear_of("NOTES draft 1 0 +3 +2 -1", "OK 4") == ""
    expect hear_of("RENAME draft lavra", "OK 4") == ""
    expect headings(hear_of("FINISH lavra", "OK 4")) == ["MATCH amen lavra 2-4 cost=1 rows=4"]
    expect headings(hear_of("RENAME lavra Λαύρα", "OK 4")).sorted()
      == ["MATCH amen Λαύρα 2-4 cost=1 rows=4", "WITHDRAW amen lavra 2-4"]
    expect send("scribe", "NOTES Λαύρα 5 0") == "ERR finished"
  })
}

// Each of the two manuscripts ends up with a match, under a name that it didn't begin with.
fn type_and_rename_two_manuscripts() {
  check_replies("scribe", [
    ("NOTES ivrion 1 0 +3 +2:2 -1 -2:2", "OK 5"),
    ("RENAME ivrion iviron", "OK 5"),
    ("NOTES iviron 6 0", "OK 6"),
    ("CORRECT iviron 3 +2", "OK 6"),
    ("NOTES draft 1 0 +3 +2 -1", "OK 4"),
    ("RENAME draft lavra", "OK 4"),
    ("FINISH lavra", "OK 4"),
    ("RENAME lavra Λαύρα", "OK 4"),
  ])

  _ = receive("scholar")
}

test "a rename that's refused is told why, and scholars hear nothing of it" {
  with_scholar(() => {
    type_and_rename_two_manuscripts()
    check_replies("scribe", [
      ("RENAME iviron Λαύρα", "ERR exists"),
      ("RENAME iviron iviron", "ERR exists"),
      ("RENAME nowhere iviron", "ERR missing"),
      ("RENAME iviron", "ERR arguments"),
      ("RENAME iviron a b", "ERR arguments"),
      ("RENAME iviron {"a".repeat(129)}", "ERR name"),
      ("NOTES t 1 +1 +1", "OK 2"),
      ("ERASE t 1", "OK 0"),
      ("RENAME iviron t", "ERR exists"),
      ("RENAME t version=x u", "ERR number"),
      ("RENAME t version=1 u", "ERR stale 2"),
      ("RENAME t version=1 iviron", "ERR stale 2"),
      ("RENAME t version=2 u", "OK 0"),
      ("READ iviron 1", "OK 6 0 +3 +2 -1 -2:2 0"),
      ("READ Λαύρα 1", "OK 4 0 +3 +2 -1"),
    ])

    expect send("scholar", "PING") == "OK"
  })
}

test "a freed name can be used again, and a crash undoes no rename" {
  with_scholar(() => {
    type_and_rename_two_manuscripts()
    check_replies("scribe", [("NOTES ivrion 1 -1 -1", "OK 2"), ("READ ivrion 1", "OK 2 -1 -1")])
    expect headings(hear_of("RENAME Λαύρα lavra", "OK 4")).sorted()
      == ["MATCH amen lavra 2-4 cost=1 rows=4", "WITHDRAW amen Λαύρα 2-4"]

    kill()
    start([])
    check_replies("after", [
      ("READ iviron 1", "OK 6 0 +3 +2 -1 -2:2 0"),
      ("READ draft 1", "ERR missing"),
      ("READ Λαύρα 1", "ERR missing"),
    ])

    expect headings(send("newcomer", "FOLLOW amen 1 +3 +2 -1 -2")).sorted()
      == ["MATCH amen iviron 2-5 cost=0 rows=4", "MATCH amen lavra 2-4 cost=1 rows=4", "OK"]
  })
}

test "a rename withdraws a match and sends it again, as README.md shows" {
  with_server(() => {
    rows = "2-3 cost=0 rows=2\n  2 -1 -1 same 0\n  3 -2:2 -2 same 0"
    check_replies("client", [
      ("FOLLOW fall 0 -1 -2", "OK"),
      ("NOTES ivrion 1 0 -1 -2:2", "OK 3\nMATCH fall ivrion {rows}"),
      (
        "RENAME ivrion version=1 iviron",
        "OK 3\nWITHDRAW fall ivrion 2-3\nMATCH fall iviron {rows}",
      ),
      ("VERSION iviron", "OK 2"),
    ])
  })
}

test "a write that arrives after a rename touches no other manuscript that has had the name" {
  with_server(() => {
    check_replies("scribe", [
      ("NOTES a version=0 1 +1 +2", "OK 2"),
      ("RENAME a version=1 b", "OK 2"),
    ])
    power_loss()
    start([])
    check_replies("after", [
      ("VERSION a", "OK 2"),
      ("VERSION b", "OK 2"),
      ("NOTES a version=0 1 +1 +2", "ERR stale 2"),
      ("RENAME a version=1 b", "ERR stale 2"),
      ("FINISH a version=2", "ERR missing"),

      // Another manuscript begins under the old name.
      ("NOTES a version=2 1 -1", "OK 1"),
      ("ERASE a version=1 1", "ERR stale 3"),
      ("RENAME a version=1 c", "ERR stale 3"),
      ("RENAME a version=3 c", "OK 1"),

      // The first one comes back, with fewer writes than the name has had.
      ("RENAME b version=2 a", "OK 2"),
      ("ERASE a version=3 1", "ERR stale 5"),
      ("READ a 1", "OK 2 +1 +2"),
      ("READ c 1", "OK 1 -1"),
    ])
  })
}

test "when two scribes claim one name at once, only one succeeds, and no note is lost" {
  with_server(() => {
    expect send("scribe", "NOTES a 1 +1\nNOTES b 1 -1 -1") == "OK 1\nOK 2"
    (rival, if_it_wins, refusal) = each(
      ("RENAME b c", "ERR exists, OK 2, OK 1 +1, ERR missing, OK 2 -1 -1", "ERR exists"),
      ("NOTES c 1 0", "ERR exists, OK 1, OK 1 +1, OK 2 -1 -1, OK 1 0", "ERR next 2"),
    )

    // An outcome is the two replies, and then what each name has.
    replies = simulate(only: [], () => tasks.map(["RENAME a c", rival], line => send(line, line)))
    outcome = (replies + ["a", "b", "c"].map(name => send("scribe", "READ {name} 1"))).join(", ")
    expect outcome == if_it_wins or outcome == "OK 1, {refusal}, ERR missing, OK 2 -1 -1, OK 1 +1"
  })
}

test "notes that are sent during a rename go with the manuscript, or are refused" {
  with_server(() => {
    expect send("scribe", "NOTES a 1 +1") == "OK 1"
    replies =
      simulate(only: [], () => tasks.map(["RENAME a b", "NOTES a 2 -1"], line => send(line, line)))
    expect (replies.join(", "), send("scribe", "READ a 1\nREAD b 1")) is (
      "OK 2, OK 2",
      "ERR missing\nOK 2 +1 -1",
    ) | ("OK 1, ERR next 1", "ERR missing\nOK 1 +1")
  })
}
