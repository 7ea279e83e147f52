// A scene is a test that runs the real main on a simulated network, disk and clock. This file has
// their helpers, and the scenes are in src/scenes/, by subject.
import server/scenarios { write_bytes }
import ./notes { format_note, Note }

pub fn with_server(scenario: fn()) {
  scenarios.run(main, settings: ["--listen", "127.0.0.1:8090"], scenario)
}

// Sends a line on the named connection, which stays open, and returns the lines that come back.
pub fn send(connection: Str, line: Str) -> Text {
  write_bytes(connection, "{line}\n", 10s).bytes().utf8_lossy().trim_end()
}

pub fn receive(connection: Str) -> Text {
  write_bytes(connection, "", 1s).bytes().utf8_lossy().trim_end()
}

pub fn check_replies(connection: Str, exchanges: [(Str, Str)]) {
  for (request, reply) in exchanges { expect send(connection, request) == reply }
}

// Sends a scribe's request, and returns all that the scholar is sent for it, without asking.
pub fn hear_of(request: Str, reply: Str) -> Text {
  expect send("scribe", request) == reply
  heard = receive("scholar")
  expect send("scholar", "PING") == "OK"
  heard
}

// Leaves out the rows of each alignment.
pub fn headings(text: Str) -> List<Text> {
  text.lines().filter(line => not line.starts_with(" ")).map(line => copy line)
}

// Returns each of one phrase's notices as a line, with semicolons between its rows.
pub fn notices_of(phrase: Str, text: Str) -> List<Text> {
  text.replace("\n  ", "; ")
    .lines()
    .filter(line => line.words().get(1) == phrase)
    .map(line => copy line)
}

pub fn written(notes: [Note]) -> Text { notes.map(note => format_note(note)).join(" ") }
