// These tests run the real main on a simulated network, disk and clock.
import tasks
import server/scenarios { power_loss, set_disk_fault, start, write_bytes }

with scenarios

fn with_server(scenario: fn()) {
  scenarios.run(main, settings: ["--listen", "127.0.0.1:8090"], scenario)
}

// Sends a line on the named connection, which stays open, and returns the lines that come back.
fn send(connection: Str, line: Str) -> Text {
  write_bytes(connection, "{line}\n", 10s).bytes().utf8_lossy().trim_end()
}

// ## Scribes

test "confirmed notes survive a power failure, and aren't added twice" {
  with_server(() => {
    expect send("before", "NOTES ἦχος-α 1 0 +1:2") == "OK 2"
    expect send("before", "NOTES ἦχος-α 3 -1:2/4") == "OK 3"

    power_loss()
    start([])
    expect send("after", "NOTES ἦχος-α 3 -1:2/4") == "ERR next 4"
    expect send("after", "READ ἦχος-α 1") == "OK 3 0 +1:2 -1:1/2"
  })
}

test "a refused request is told why, and changes nothing" {
  with_server(() => {
    expect send("scribe", "NOTES a 1 0") == "OK 1"
    for (line, reason) in [
      ("NOTES a 2", "arguments"),
      ("NOTES a 0 +1", "number"),
      ("NOTES a +1 +1", "number"),
      ("NOTES a 99999999999999999999 +1", "number"),
      ("NOTES a 3 +1", "next 2"),
      ("NOTES a 2 +1 1", "note"),
      ("NOTES a\u{1b}[2J 1 +1", "name"),
      ("NOTES {"a".repeat(129)} 1 +1", "name"),
      ("READ b 1", "missing"),
      ("READ a 3", "number"),
    ] {
      expect send("scribe", line) == "ERR {reason}"
    }

    expect send("scribe", "\r\nREAD a 1\r") == "OK 1 0"
  })
}

test "a long manuscript is read 256 notes at a time" {
  with_server(() => {
    expect send("scribe", "NOTES a 1{" 0".repeat(256)} +1") == "OK 257"
    expect send("scribe", "READ a 1") == "OK 257{" 0".repeat(256)}"
    expect send("scribe", "READ a 257") == "OK 257 +1"
  })
}

test "a line that's too long or isn't a command closes the connection" {
  with_server(() => {
    (line, goodbye) = each(("HELLO", "ERR unknown\n"), ("0".repeat(9_000)[..], "BYE too_long\n"))
    reply = write_bytes("stranger", "{line}\nNOTES a 1 0\n", 5s)
    expect reply.bytes() == goodbye
    expect send("scribe", "READ a 1") == "ERR missing"
  })
}

test "when two scribes add the same note at once, only one succeeds" {
  with_server(() => {
    replies = simulate(only: [], () => tasks.map_index(2, i => send("scribe-{i}", "NOTES a 1 +1")))
    expect replies.sorted() == ["ERR next 2", "OK 1"]
  })
}

test "whatever fails, a message is saved whole or not at all, and a confirmed one is kept" {
  with_server(() => {
    expect send("scribe", "NOTES a 1{" 0".repeat(63)}") == "OK 63"
    reply = simulate(() => send("scribe", "NOTES a 64 +1 -1"))

    saved = send("reader", "READ a 63")
    expect saved == "OK 65 0 +1 -1" or (saved == "OK 63 0" and reply != "OK 65")
  })
}

test "notes that can't be saved aren't confirmed" {
  with_server(() => {
    set_disk_fault(:full)
    expect send("scribe", "NOTES a 1 +1") == "ERR down"
    expect send("reader", "READ a 1") == "ERR missing"
  })
}
