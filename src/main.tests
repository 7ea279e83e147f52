// These tests run the real main on a simulated network, disk and clock.
import tasks
import server/scenarios {
  checkpoint, close, kill, power_loss, send_sigterm, set_disk_fault, start, wait, write_bytes,
}
import ./notes { format_note, Note }

with scenarios

pub fn with_server(scenario: fn()) {
  scenarios.run(main, settings: ["--listen", "127.0.0.1:8090"], scenario)
}

// Sends a line on the named connection, which stays open, and returns the lines that come back.
pub fn send(connection: Str, line: Str) -> Text {
  write_bytes(connection, "{line}\n", 10s).bytes().utf8_lossy().trim_end()
}

pub fn receive(connection: Str) -> Text {
  write_bytes(connection, "", 1s).bytes().utf8_lossy().trim_end()
}

pub fn check_replies(connection: Str, exchanges: [(Str, Str)]) {
  for (request, reply) in exchanges { expect send(connection, request) == reply }
}

// Sends a scribe's request, and returns all that the scholar is sent for it, without asking.
pub fn hear_of(request: Str, reply: Str) -> Text {
  expect send("scribe", request) == reply
  heard = receive("scholar")
  expect send("scholar", "PING") == "OK"
  heard
}

// Leaves out the rows of each alignment.
pub fn headings(text: Str) -> List<Text> {
  text.lines().filter(line => not line.starts_with(" ")).map(line => copy line)
}

// Returns each of one phrase's notices as a line, with semicolons between its rows.
pub fn notices_of(phrase: Str, text: Str) -> List<Text> {
  text.replace("\n  ", "; ")
    .lines()
    .filter(line => line.words().get(1) == phrase)
    .map(line => copy line)
}

pub fn written(notes: [Note]) -> Text { notes.map(note => format_note(note)).join(" ") }

// ## Scholars

test "a scholar is sent a match as it's typed, aligned note by note" {
  with_server(() => {
    expect send("scholar", "FOLLOW p 6 missing=2 altered=3 +1 +2 +7 -1 -1 0 +3 -2 +5") == "OK"
    expect send("scribe", "NOTES a 1 -9 +1 +1:1/2 +1:1/2 +7 -2") == "OK 6"
    expect receive("scholar") == ""
    expect send("scribe", "NOTES a 7 0 +4 -2 +5:2 -9 -9 -9 -9 -9 -9") == "OK 16"
    expect receive("scholar").lines() == [
      "MATCH p a 2-10 cost=6 rows=10",
      "  2 +1 +1 same 0",
      "  3 +1:1/2 . ornament 1",
      "  4 +1:1/2 +2 same 0",
      "  5 +7 +7 same 0",
      "  . . -1 missing 2",
      "  6 -2 -1 same 0",
      "  7 0 0 same 0",
      "  8 +4 +3 altered 3",
      "  9 -2 -2 same 0",
      "  10 +5:2 +5 same 0",
    ]
  })
}

test "a new phrase is sought in every manuscript, and never across two" {
  with_server(() => {
    for line in ["NOTES a 1 +1 -1 +1", "NOTES b 1 -1 +1 -1"] {
      expect send("scribe", line) == "OK 3"
    }

    expect headings(send("scholar", "FOLLOW p 0 +1 -1\nPING"))
      == ["OK", "MATCH p a 1-2 cost=0 rows=2", "MATCH p b 2-3 cost=0 rows=2", "OK"]
  })
}

test "phrases belong to their connection, until it stops following them" {
  with_server(() => {
    expect send("ann", "FOLLOW p 0 +1\nFOLLOW p 0 +2\nFOLLOW q 0 +2\nUNFOLLOW p")
      == "OK\nERR exists\nOK\nOK"
    expect send("bo", "FOLLOW p 0 +1\nUNFOLLOW q") == "OK\nERR missing"
    expect send("scribe", "NOTES a 1 +1 +2") == "OK 2"
    expect headings(receive("ann")) == ["MATCH q a 2-2 cost=0 rows=1"]
    expect headings(receive("bo")) == ["MATCH p a 1-1 cost=0 rows=1"]
  })
}

test "a near match at the end is sent when the manuscript is finished" {
  with_server(() => {
    size = each(3, 64, 65)  // These end inside a page, at its edge and just past it.
    expect send("scholar", "FOLLOW p 1 +1 +2 -1 -2") == "OK"
    expect send("scribe", "NOTES a 1{" -9".repeat(size - 3)} +1 +2 -1") == "OK {size}"
    expect send("scholar", "PING") == "OK"

    expect send("scribe", "FINISH a") == "OK {size}"
    expect headings(receive("scholar")) == ["MATCH p a {size - 2}-{size} cost=1 rows=4"]
    expect send("scribe", "FINISH a\nNOTES a {size + 1} -2") == "OK {size}\nERR finished"
    expect send("scholar", "PING") == "OK"
  })
}

test "a melody gives the same notices in messages of any size, and to a scholar who comes later" {
  with_server(() => {
    follow = each("FOLLOW p 2 +1 +1 -2 0 +1", "FOLLOW p 2 rhythm=1 +1 +1:* -2 0 +1:2")
    melody = "0 +1 +1 -2 0 +1 +1 -1 -1 0 +1:2 +2 -2 0 0 +1 +1 -2 +1 -1 ".repeat(4)
    notes = melody.words().list()
    expect send("early", follow) == "OK"

    count = each(1, 3, 80)
    for i, part in notes.chunks(count).list() {
      expect send("scribe", "NOTES a {i * count + 1} {part.join(" ")}").starts_with("OK")
    }

    expect send("scribe", "FINISH a") == "OK 80"
    heard = receive("early")
    expect headings(heard).size >= 12
    expect send("late", follow) == "OK\n{heard}"
  })
}

test "a long phrase is matched when it's typed one note to a message" {
  with_server(() => {
    steps = List.filled_by(60, i => "+{i + 1}")
    expect send("scholar", "FOLLOW p 0 {steps.join(" ")}") == "OK"
    for i, note in List.filled_by(10, _ => Text("0")) + steps {
      expect send("scribe", "NOTES a {i + 1} {note}") == "OK {i + 1}"
    }

    expect headings(receive("scholar")) == ["MATCH p a 11-70 cost=0 rows=60"]
  })
}

// ## Corrections

test "a correction withdraws a match that no longer holds, and sends one that now does" {
  with_server(() => {
    expect send("scribe", "NOTES a 1 +1 +2 -1 -2 +1 +5 +5 -2\nFINISH a") == "OK 8\nOK 8"
    expect headings(send("scholar", "FOLLOW p 1 +1 +2 -1 -2"))
      == ["OK", "MATCH p a 1-4 cost=0 rows=4"]

    expect send("scribe", "CORRECT a 6 +2 -1") == "OK 8"
    expect headings(receive("scholar")) == ["MATCH p a 5-8 cost=0 rows=4"]
    expect send("scribe", "CORRECT a 2 +7") == "OK 8"
    expect headings(receive("scholar")) == ["WITHDRAW p a 1-4", "MATCH p a 1-4 cost=1 rows=4"]
    expect send("scribe", "CORRECT a 3 +7") == "OK 8"
    expect receive("scholar") == "WITHDRAW p a 1-4"
    expect send("scribe", "CORRECT a 5 +1") == "OK 8"
    expect receive("scholar") == ""
  })
}

test "a correction withdraws a match that could now be displaced, and it's sent again if it isn't" {
  with_server(() => {
    expect send("scribe", "NOTES a 1 +1 +5 +3 +1 +9") == "OK 5"
    expect headings(send("scholar", "FOLLOW p 1 ornament=9 missing=9 +1 +2 +3 +1"))
      == ["OK", "MATCH p a 1-4 cost=1 rows=4"]

    // An exact match may now be under way from note 4.
    expect send("scribe", "CORRECT a 5 +2") == "OK 5"
    expect receive("scholar") == "WITHDRAW p a 1-4"
    expect send("scribe", "NOTES a 6 +9") == "OK 6"
    expect headings(receive("scholar")) == ["MATCH p a 1-4 cost=1 rows=4"]
  })
}

test "erasing withdraws the matches in what's erased, and lets the scribe go on" {
  with_server(() => {
    expect send("scribe", "NOTES a 1 +1 -1 +1 -1\nFINISH a") == "OK 4\nOK 4"
    expect headings(send("scholar", "FOLLOW p 0 +1 -1")).size == 3

    expect send("scribe", "ERASE a 4") == "OK 3"
    expect receive("scholar") == "WITHDRAW p a 3-4"
    expect send("scribe", "NOTES a 4 +1 -1") == "OK 5"
    expect headings(receive("scholar")) == ["MATCH p a 4-5 cost=0 rows=2"]
  })
}

// ## Rhythm

const follow_both = "FOLLOW amen 1 rhythm=1 +3 +2:4/2 -1 -2:2\nFOLLOW plain 1 +3 +2 -1 -2"

fn transcribe(manuscript: Str, notes: Str) -> Text {
  size = notes.words().count()
  hear_of("NOTES {manuscript} 1 {notes}\nFINISH {manuscript}", "OK {size}\nOK {size}")
}

test "correcting only a duration changes a match's cost, takes it away or brings it back" {
  with_server(() => {
    expect send("scholar", follow_both) == "OK\nOK"
    typed = hear_of("NOTES a 1 0 +3 +2:2 -1 -2:2", "OK 5")
    expect notices_of("amen", typed) == [
      "MATCH amen a 2-5 cost=0 rows=4; 2 +3 +3 same 0; 3 +2:2 +2:2 same 0; 4 -1 -1 same 0; 5 -2:2 -2:2 same 0",
    ]
    expect notices_of("plain", typed) == [
      "MATCH plain a 2-5 cost=0 rows=4; 2 +3 +3 same 0; 3 +2:2 +2 same 0; 4 -1 -1 same 0; 5 -2:2 -2 same 0",
    ]

    expect hear_of("FINISH a", "OK 5") == ""
    expect notices_of("amen", hear_of("CORRECT a 4 -1:1/2", "OK 5")) == [
      "WITHDRAW amen a 2-5",
      "MATCH amen a 2-5 cost=1 rows=4; 2 +3 +3 same 0; 3 +2:2 +2:2 same 0; 4 -1:1/2 -1 shorter 1; 5 -2:2 -2:2 same 0",
    ]

    expect headings(hear_of("CORRECT a 2 +3:2", "OK 5"))
      == ["WITHDRAW amen a 2-5", "WITHDRAW plain a 2-5", "MATCH plain a 2-5 cost=0 rows=4"]
    expect notices_of("amen", hear_of("CORRECT a 4 -1", "OK 5")) == [
      "MATCH amen a 2-5 cost=1 rows=4; 2 +3:2 +3 longer 1; 3 +2:2 +2:2 same 0; 4 -1 -1 same 0; 5 -2:2 -2:2 same 0",
    ]

    expect send("scholar", "FOLLOW strict 1 rhythm=99 +3 +2:2 -1 -2:*\nPING") == "OK\nOK"
  })
}

test "an ornament excuses a shorter note, however it's typed, but not a longer one" {
  with_server(() => {
    expect send("scholar", follow_both) == "OK\nOK"
    notes = "0 +3:1/2 +1:1/2 +1 -1 -2:2"
    found = "2-6 cost=1 rows=5; 2 +3:1/2 +3 same 0; 3 +1:1/2 . ornament 1; 4 +1 +2:2 same 0; 5 -1 -1 same 0; 6 -2:2 -2:2 same 0"
    expect notices_of("amen", transcribe("b", notes)) == ["MATCH amen b {found}"]

    var heard = List<Text>()
    for i, note in notes.words().list() {
      heard.push(hear_of("NOTES b2 {i + 1} {note}", "OK {i + 1}"))
    }

    heard.push(hear_of("FINISH b2", "OK 6"))
    expect notices_of("amen", heard.join("\n")) == ["MATCH amen b2 {found}"]

    expect notices_of("amen", transcribe("c", "0 +3:2 +1 +1:2 -1 -2:2")) == []
  })
}

test "a missing step excuses a longer note beside it, but not a shorter one" {
  with_server(() => {
    expect send("scholar", follow_both) == "OK\nOK"
    expect notices_of("amen", transcribe("d", "0 +3 +2:3 -3:2")) == [
      "MATCH amen d 2-4 cost=1 rows=4; 2 +3 +3 same 0; 3 +2:3 +2:2 same 0; . . -1 missing 1; 4 -3:2 -2:2 same 0",
    ]
    expect notices_of("amen", transcribe("e", "0 +3 +2:2 -1:3")) == [
      "MATCH amen e 2-4 cost=1 rows=4; 2 +3 +3 same 0; 3 +2:2 +2:2 same 0; 4 -1:3 -1 same 0; . . -2:2 missing 1",
    ]

    expect notices_of("amen", transcribe("f", "0 +3 +2 -3:2")) == []
    expect notices_of("amen", transcribe("g", "0 +3:2 +2:2 -3:2")) == []
  })
}

test "a note whose step and duration both differ costs both prices" {
  with_server(() => {
    (note, kind) = each(("+4:3", "altered+longer"), ("+4", "altered+shorter"))
    _ = transcribe("h", "0 +3 {note} -1 -2:2")
    heard = send("scholar", "FOLLOW both 3 ornament=9 missing=9 +3 +2:2 -1 -2:2 rhythm=2")
    expect notices_of("both", heard) == [
      "MATCH both h 2-5 cost=3 rows=4; 2 +3 +3 same 0; 3 {note} +2:2 {kind} 3; 4 -1 -1 same 0; 5 -2:2 -2:2 same 0",
    ]
  })
}

test "a note may be excused in one row and charged in the next, as README.md shows" {
  with_server(() => {
    expect send("scholar", "FOLLOW amen 2 missing=2 rhythm=1 +3 +2:2 -1 -2:*") == "OK"
    expect transcribe("iviron", "0 +3:1/2 +1:1/2 +1 -1:2 -2:3").lines() == [
      "MATCH amen iviron 2-6 cost=2 rows=5",
      "  2 +3:1/2 +3 same 0",
      "  3 +1:1/2 . ornament 1",
      "  4 +1 +2:2 same 0",
      "  5 -1:2 -1 longer 1",
      "  6 -2:3 -2:* same 0",
    ]
  })
}

test "rhythm decides which match of a cluster is best" {
  with_server(() => {
    _ = transcribe("i", "0 -1 -1 -1 -1:2 +1")
    for (request, found) in [
      ("FOLLOW fall 1 rhythm=1 -1 -1 -1:2", "MATCH fall i 3-5 cost=0 rows=3"),
      ("FOLLOW bare 1 -1 -1 -1", "MATCH bare i 2-4 cost=0 rows=3"),
      ("FOLLOW free 1 rhythm=1 -1:* -1:* -1:*", "MATCH free i 2-4 cost=0 rows=3"),
    ] {
      expect headings(send("scholar", request)) == ["OK", found]
    }

    expect headings(hear_of("CORRECT i 4 -1:2", "OK 6")).filter(it => it.contains("fall"))
      == ["WITHDRAW fall i 3-5", "MATCH fall i 2-4 cost=0 rows=3"]
  })
}

test "any duration will do for a step with *, even where rhythm is too dear to pay for" {
  with_server(() => {
    _ = transcribe("b", "0 +3:1/2 +1:1/2 +1 -1 -2:2")
    _ = transcribe("j", "0 +3 +2:2 -1 -2:7/2")
    expect notices_of("strict", send("scholar", "FOLLOW strict 1 rhythm=99 +3 +2:2 -1 -2:*")) == [
      "MATCH strict b 2-6 cost=1 rows=5; 2 +3:1/2 +3 same 0; 3 +1:1/2 . ornament 1; 4 +1 +2:2 same 0; 5 -1 -1 same 0; 6 -2:2 -2:* same 0",
      "MATCH strict j 2-5 cost=0 rows=4; 2 +3 +3 same 0; 3 +2:2 +2:2 same 0; 4 -1 -1 same 0; 5 -2:7/2 -2:* same 0",
    ]
  })
}

// ## Renaming

// The scholar follows a phrase with rhythm, and one without.
fn with_scholar(scenario: fn()) {
  with_server(() => {
    expect send("scholar", "FOLLOW amen 1 +3 +2 -1 -2\nFOLLOW beat 0 rhythm=1 +3 +2:2 -1 -2:2")
      == "OK\nOK"
    scenario()
  })
}

test "a renamed manuscript takes its notes and its matches with it" {
  with_scholar(() => {
    typed = hear_of("NOTES ivrion 1 0 +3 +2:2 -1 -2:2", "OK 5")
    expect headings(typed)
      == ["MATCH amen ivrion 2-5 cost=0 rows=4", "MATCH beat ivrion 2-5 cost=0 rows=4"]

    renamed = hear_of("RENAME ivrion iviron", "OK 5")
    for phrase in ["amen", "beat"] {
      expect notices_of(phrase, renamed).sorted()
        == notices_of(phrase, typed.replace("ivrion", "iviron")) + ["WITHDRAW {phrase} ivrion 2-5"]
    }

    expect send("scribe", "READ iviron 1") == "OK 5 0 +3 +2:2 -1 -2:2"
  })
}

test "a scribe carries on under the new name, and the old one is missing" {
  with_scholar(() => {
    _ = hear_of("NOTES ivrion 1 0 +3 +2:2 -1 -2:2", "OK 5")
    _ = hear_of("RENAME ivrion iviron", "OK 5")
    for request in [
      "READ ivrion 1",
      "CORRECT ivrion 3 +2",
      "ERASE ivrion 1",
      "FINISH ivrion",
      "RENAME ivrion x",
    ] {
      expect send("scribe", request) == "ERR missing"
    }

    expect hear_of("NOTES iviron 6 0", "OK 6") == ""
    expect headings(hear_of("CORRECT iviron 3 +2", "OK 6")).sorted() == [
      "MATCH amen iviron 2-5 cost=0 rows=4",
      "WITHDRAW amen iviron 2-5",
      "WITHDRAW beat iviron 2-5",
    ]
  })
}

test "a renamed manuscript stays unfinished or finished, and a near match goes on waiting" {
  with_scholar(() => {
    expect hear_of("NOTES draft 1 0 +3 +2 -1", "OK 4") == ""
    expect hear_of("RENAME draft lavra", "OK 4") == ""
    expect headings(hear_of("FINISH lavra", "OK 4")) == ["MATCH amen lavra 2-4 cost=1 rows=4"]
    expect headings(hear_of("RENAME lavra Λαύρα", "OK 4")).sorted()
      == ["MATCH amen Λαύρα 2-4 cost=1 rows=4", "WITHDRAW amen lavra 2-4"]
    expect send("scribe", "NOTES Λαύρα 5 0") == "ERR finished"
  })
}

// Each of the two manuscripts ends up with a match, under a name that it didn't begin with.
fn type_and_rename_two_manuscripts() {
  check_replies("scribe", [
    ("NOTES ivrion 1 0 +3 +2:2 -1 -2:2", "OK 5"),
    ("RENAME ivrion iviron", "OK 5"),
    ("NOTES iviron 6 0", "OK 6"),
    ("CORRECT iviron 3 +2", "OK 6"),
    ("NOTES draft 1 0 +3 +2 -1", "OK 4"),
    ("RENAME draft lavra", "OK 4"),
    ("FINISH lavra", "OK 4"),
    ("RENAME lavra Λαύρα", "OK 4"),
  ])

  _ = receive("scholar")
}

test "a rename that's refused is told why, and scholars hear nothing of it" {
  with_scholar(() => {
    type_and_rename_two_manuscripts()
    check_replies("scribe", [
      ("RENAME iviron Λαύρα", "ERR exists"),
      ("RENAME iviron iviron", "ERR exists"),
      ("RENAME nowhere iviron", "ERR missing"),
      ("RENAME iviron", "ERR arguments"),
      ("RENAME iviron a b", "ERR arguments"),
      ("RENAME iviron {"a".repeat(129)}", "ERR name"),
      ("NOTES t 1 +1 +1", "OK 2"),
      ("ERASE t 1", "OK 0"),
      ("RENAME iviron t", "ERR exists"),
      ("RENAME t version=x u", "ERR number"),
      ("RENAME t version=1 u", "ERR stale 2"),
      ("RENAME t version=1 iviron", "ERR stale 2"),
      ("RENAME t version=2 u", "OK 0"),
      ("READ iviron 1", "OK 6 0 +3 +2 -1 -2:2 0"),
      ("READ Λαύρα 1", "OK 4 0 +3 +2 -1"),
    ])

    expect send("scholar", "PING") == "OK"
  })
}

test "a freed name can be used again, and a crash undoes no rename" {
  with_scholar(() => {
    type_and_rename_two_manuscripts()
    check_replies("scribe", [("NOTES ivrion 1 -1 -1", "OK 2"), ("READ ivrion 1", "OK 2 -1 -1")])
    expect headings(hear_of("RENAME Λαύρα lavra", "OK 4")).sorted()
      == ["MATCH amen lavra 2-4 cost=1 rows=4", "WITHDRAW amen Λαύρα 2-4"]

    kill()
    start([])
    check_replies("after", [
      ("READ iviron 1", "OK 6 0 +3 +2 -1 -2:2 0"),
      ("READ draft 1", "ERR missing"),
      ("READ Λαύρα 1", "ERR missing"),
    ])

    expect headings(send("newcomer", "FOLLOW amen 1 +3 +2 -1 -2")).sorted()
      == ["MATCH amen iviron 2-5 cost=0 rows=4", "MATCH amen lavra 2-4 cost=1 rows=4", "OK"]
  })
}

test "a rename withdraws a match and sends it again, as README.md shows" {
  with_server(() => {
    rows = "2-3 cost=0 rows=2\n  2 -1 -1 same 0\n  3 -2:2 -2 same 0"
    check_replies("client", [
      ("FOLLOW fall 0 -1 -2", "OK"),
      ("NOTES ivrion 1 0 -1 -2:2", "OK 3\nMATCH fall ivrion {rows}"),
      (
        "RENAME ivrion version=1 iviron",
        "OK 3\nWITHDRAW fall ivrion 2-3\nMATCH fall iviron {rows}",
      ),
      ("VERSION iviron", "OK 2"),
    ])
  })
}
