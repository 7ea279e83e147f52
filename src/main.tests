// These tests run the real main on a simulated network, disk and clock.
import tasks
import server/scenarios {
  checkpoint, power_loss, send_sigterm, set_disk_fault, start, wait, write_bytes,
}

with scenarios

fn with_server(scenario: fn()) {
  scenarios.run(main, settings: ["--listen", "127.0.0.1:8090"], scenario)
}

// Sends a line on the named connection, which stays open, and returns the lines that come back.
fn send(connection: Str, line: Str) -> Text {
  write_bytes(connection, "{line}\n", 10s).bytes().utf8_lossy().trim_end()
}

fn receive(connection: Str) -> Text {
  write_bytes(connection, "", 1s).bytes().utf8_lossy().trim_end()
}

// Leaves out the rows of each alignment.
fn headings(text: Str) -> List<Text> {
  text.lines().filter(line => not line.starts_with(" ")).map(line => copy line)
}

// ## Scribes

test "confirmed notes survive a power failure, and aren't added twice" {
  with_server(() => {
    expect send("before", "NOTES ἦχος-α 1 0 +1:2") == "OK 2"
    expect send("before", "NOTES ἦχος-α 3 -1:2/4") == "OK 3"

    power_loss()
    start([])
    expect send("after", "NOTES ἦχος-α 3 -1:2/4") == "ERR next 4"
    expect send("after", "READ ἦχος-α 1") == "OK 3 0 +1:2 -1:1/2"
  })
}

test "a refused request is told why, and changes nothing" {
  with_server(() => {
    expect send("scribe", "NOTES a 1 0") == "OK 1"
    for (line, reason) in [
      ("NOTES a 2", "arguments"),
      ("NOTES a 0 +1", "number"),
      ("NOTES a +1 +1", "number"),
      ("NOTES a 99999999999999999999 +1", "number"),
      ("NOTES a 3 +1", "next 2"),
      ("NOTES a 2 +1 1", "note"),
      ("NOTES a\u{1b}[2J 1 +1", "name"),
      ("NOTES {"a".repeat(129)} 1 +1", "name"),
      ("FINISH b", "missing"),
      ("CORRECT b 1 +1", "missing"),
      ("CORRECT a 1 +1 +1", "number"),
      ("CORRECT a 9223372036854775807 +1", "number"),
      ("ERASE a 3", "number"),
      ("READ b 1", "missing"),
      ("READ a 3", "number"),
      ("FOLLOW p 0 missing=2", "arguments"),
      ("FOLLOW p 11 +1", "tolerance"),
      ("FOLLOW p 0 missing=0 +1", "tolerance"),
      ("FOLLOW p 0 rhythm=1 +1", "tolerance"),
      ("FOLLOW p 0 +1:2", "note"),
      ("FOLLOW p 2 +1 +1", "loose"),
      ("FOLLOW p 0{" 0".repeat(65)}", "long"),
      ("UNFOLLOW p", "missing"),
    ] {
      expect send("scribe", line) == "ERR {reason}"
    }

    expect send("scribe", "\r\nREAD a 1\r") == "OK 1 0"
  })
}

test "a long manuscript is read 256 notes at a time" {
  with_server(() => {
    expect send("scribe", "NOTES a 1{" 0".repeat(256)} +1") == "OK 257"
    expect send("scribe", "READ a 1") == "OK 257{" 0".repeat(256)}"
    expect send("scribe", "READ a 257") == "OK 257 +1"
  })
}

test "a line that's too long or isn't a command closes the connection" {
  with_server(() => {
    (line, goodbye) = each(("HELLO", "ERR unknown\n"), ("0".repeat(9_000)[..], "BYE too_long\n"))
    reply = write_bytes("stranger", "{line}\nNOTES a 1 0\n", 5s)
    expect reply.bytes() == goodbye
    expect send("scribe", "READ a 1") == "ERR missing"
  })
}

test "when two scribes add the same note at once, only one succeeds" {
  with_server(() => {
    replies = simulate(only: [], () => tasks.map_index(2, i => send("scribe-{i}", "NOTES a 1 +1")))
    expect replies.sorted() == ["ERR next 2", "OK 1"]
  })
}

test "whatever fails, a message is saved whole or not at all, and a confirmed one is kept" {
  with_server(() => {
    expect send("scribe", "NOTES a 1{" 0".repeat(63)}") == "OK 63"
    reply = simulate(() => send("scribe", "NOTES a 64 +1 -1"))

    saved = send("reader", "READ a 63")
    expect saved == "OK 65 0 +1 -1" or (saved == "OK 63 0" and reply != "OK 65")
  })
}

test "notes that can't be saved aren't confirmed" {
  with_server(() => {
    set_disk_fault(:full)
    expect send("scribe", "NOTES a 1 +1") == "ERR down"
    expect send("reader", "READ a 1") == "ERR missing"
  })
}

// ## Scholars

test "a scholar is sent a match as it's typed, aligned note by note" {
  with_server(() => {
    expect send("scholar", "FOLLOW p 6 missing=2 altered=3 +1 +2 +7 -1 -1 0 +3 -2 +5") == "OK"
    expect send("scribe", "NOTES a 1 -9 +1 +1:1/2 +1:1/2 +7 -2") == "OK 6"
    expect receive("scholar") == ""
    expect send("scribe", "NOTES a 7 0 +4 -2 +5:2 -9 -9 -9 -9 -9 -9") == "OK 16"
    expect receive("scholar").lines() == [
      "MATCH p a 2-10 cost=6 rows=10",
      "  2 +1 +1 same 0",
      "  3 +1:1/2 . ornament 1",
      "  4 +1:1/2 +2 same 0",
      "  5 +7 +7 same 0",
      "  . . -1 missing 2",
      "  6 -2 -1 same 0",
      "  7 0 0 same 0",
      "  8 +4 +3 altered 3",
      "  9 -2 -2 same 0",
      "  10 +5:2 +5 same 0",
    ]
  })
}

test "a new phrase is sought in every manuscript, and never across two" {
  with_server(() => {
    for line in ["NOTES a 1 +1 -1 +1", "NOTES b 1 -1 +1 -1"] {
      expect send("scribe", line) == "OK 3"
    }

    expect headings(send("scholar", "FOLLOW p 0 +1 -1\nPING"))
      == ["OK", "MATCH p a 1-2 cost=0 rows=2", "MATCH p b 2-3 cost=0 rows=2", "OK"]
  })
}

test "phrases belong to their connection, until it stops following them" {
  with_server(() => {
    expect send("ann", "FOLLOW p 0 +1\nFOLLOW p 0 +2\nFOLLOW q 0 +2\nUNFOLLOW p")
      == "OK\nERR exists\nOK\nOK"
    expect send("bo", "FOLLOW p 0 +1\nUNFOLLOW q") == "OK\nERR missing"
    expect send("scribe", "NOTES a 1 +1 +2") == "OK 2"
    expect headings(receive("ann")) == ["MATCH q a 2-2 cost=0 rows=1"]
    expect headings(receive("bo")) == ["MATCH p a 1-1 cost=0 rows=1"]
  })
}

test "a scholar may listen for days, and doesn't hold up a shutdown" {
  with_server(() => {
    expect send("scholar", "FOLLOW p 0 +1") == "OK"
    wait(48h)
    expect send("scribe", "NOTES a 1 +1") == "OK 1"
    expect headings(receive("scholar")) == ["MATCH p a 1-1 cost=0 rows=1"]

    since = checkpoint()
    send_sigterm()
    expect since.exit_codes() == [0]
    expect checkpoint().at - since.at < 1_000
    expect receive("scholar") == "BYE shutdown"
  })
}

test "a scholar who subscribes while scribes are typing gets each match once" {
  with_server(() => {
    replies = simulate(
      only: [],
      () => tasks.map(
        [
          ("scholar", "FOLLOW p 0 +1 -1"),
          ("first", "NOTES a 1 +1\nNOTES a 2 -1"),
          ("second", "NOTES b 1 0 +1\nNOTES b 3 -1"),
        ],
        ((connection, lines)) => send(connection, lines),
      ),
    )

    expect headings("{replies[0]}\n{send("scholar", "PING")}").sorted()
      == ["MATCH p a 1-2 cost=0 rows=2", "MATCH p b 2-3 cost=0 rows=2", "OK", "OK"]
  })
}

test "a near match at the end is sent when the manuscript is finished" {
  with_server(() => {
    size = each(3, 64, 65)  // These end inside a page, at its edge and just past it.
    expect send("scholar", "FOLLOW p 1 +1 +2 -1 -2") == "OK"
    expect send("scribe", "NOTES a 1{" -9".repeat(size - 3)} +1 +2 -1") == "OK {size}"
    expect send("scholar", "PING") == "OK"

    expect send("scribe", "FINISH a") == "OK {size}"
    expect headings(receive("scholar")) == ["MATCH p a {size - 2}-{size} cost=1 rows=4"]
    expect send("scribe", "FINISH a\nNOTES a {size + 1} -2") == "OK {size}\nERR finished"
    expect send("scholar", "PING") == "OK"
  })
}

test "a melody gives the same notices in messages of any size, and to a scholar who comes later" {
  with_server(() => {
    follow = "FOLLOW p 2 +1 +1 -2 0 +1"
    melody = "0 +1 +1 -2 0 +1 +1 -1 -1 0 +1:2 +2 -2 0 0 +1 +1 -2 +1 -1 ".repeat(4)
    notes = melody.words().list()
    expect send("early", follow) == "OK"

    count = each(1, 3, 80)
    for i, part in notes.chunks(count).list() {
      expect send("scribe", "NOTES a {i * count + 1} {part.join(" ")}").starts_with("OK")
    }

    expect send("scribe", "FINISH a") == "OK 80"
    heard = receive("early")
    expect headings(heard).size >= 12
    expect send("late", follow) == "OK\n{heard}"
  })
}

test "a long phrase is matched when it's typed one note to a message" {
  with_server(() => {
    steps = List.filled_by(60, i => "+{i + 1}")
    expect send("scholar", "FOLLOW p 0 {steps.join(" ")}") == "OK"
    for i, note in List.filled_by(10, _ => Text("0")) + steps {
      expect send("scribe", "NOTES a {i + 1} {note}") == "OK {i + 1}"
    }

    expect headings(receive("scholar")) == ["MATCH p a 11-70 cost=0 rows=60"]
  })
}

test "a scholar who stops reading holds up nobody, and misses nothing" {
  with_server(() => {
    expect send("slow", "FOLLOW p 0 +1") == "OK"
    expect send("quick", "FOLLOW p 0 -1") == "OK"
    expect send("scribe", "NOTES a 1{" +1".repeat(2_500)}") == "OK 2500"
    expect send("scribe", "CORRECT a 1 -1") == "OK 2500"
    expect headings(receive("quick")) == ["MATCH p a 1-1 cost=0 rows=1"]

    heard = headings(receive("slow"))
    expect heard.size == 2_501 and heard.last() == "WITHDRAW p a 1-1"
  })
}

// ## Corrections

test "a correction withdraws a match that no longer holds, and sends one that now does" {
  with_server(() => {
    expect send("scribe", "NOTES a 1 +1 +2 -1 -2 +1 +5 +5 -2\nFINISH a") == "OK 8\nOK 8"
    expect headings(send("scholar", "FOLLOW p 1 +1 +2 -1 -2"))
      == ["OK", "MATCH p a 1-4 cost=0 rows=4"]

    expect send("scribe", "CORRECT a 6 +2 -1") == "OK 8"
    expect headings(receive("scholar")) == ["MATCH p a 5-8 cost=0 rows=4"]
    expect send("scribe", "CORRECT a 2 +7") == "OK 8"
    expect headings(receive("scholar")) == ["WITHDRAW p a 1-4", "MATCH p a 1-4 cost=1 rows=4"]
    expect send("scribe", "CORRECT a 3 +7") == "OK 8"
    expect receive("scholar") == "WITHDRAW p a 1-4"
    expect send("scribe", "CORRECT a 5 +1") == "OK 8"
    expect receive("scholar") == ""
  })
}

test "erasing withdraws the matches in what's erased, and lets the scribe go on" {
  with_server(() => {
    expect send("scribe", "NOTES a 1 +1 -1 +1 -1\nFINISH a") == "OK 4\nOK 4"
    expect headings(send("scholar", "FOLLOW p 0 +1 -1")).size == 3

    expect send("scribe", "ERASE a 4") == "OK 3"
    expect receive("scholar") == "WITHDRAW p a 3-4"
    expect send("scribe", "NOTES a 4 +1 -1") == "OK 5"
    expect headings(receive("scholar")) == ["MATCH p a 4-5 cost=0 rows=2"]
  })
}

test "when two scribes correct one match at once, the scholar ends up with both corrections" {
  with_server(() => {
    expect send("scribe", "NOTES a 1 +1 -1") == "OK 2"
    expect headings(send("scholar", "FOLLOW p 0 +1 -1")).size == 2
    _ = simulate(
      only: [],
      () => tasks.map(["CORRECT a 1 +1:2", "CORRECT a 2 -1:3"], line => send(line, line)),
    )

    expect receive("scholar").ends_with(
      "WITHDRAW p a 1-2\nMATCH p a 1-2 cost=0 rows=2\n  1 +1:2 +1 same 0\n  2 -1:3 -1 same 0"
    )
  })
}
