// A manuscript's version, and how it stops a write that arrives late.
import server/scenarios { kill, power_loss, start, write_bytes }
import ../main { check_replies, headings, receive, send, with_server }

with scenarios

test "each write adds 1 to its own manuscript's version, even if it changes no note" {
  with_server(() => {
    expect send("scribe", "VERSION a") == "OK 0"
    for i, (request, size) in [
      ("NOTES a 1{" 0".repeat(200)}", 200),
      ("CORRECT a 60{" +1".repeat(100)}", 200),
      ("CORRECT a 1 0", 200),
      ("ERASE a 201", 200),
      ("FINISH a", 200),
      ("FINISH a", 200),
      ("ERASE a 1", 0),
      ("ERASE a 1", 0),
      ("NOTES a 1 0", 1),
    ] {
      expect send("scribe", request) == "OK {size}"
      expect send("other", "NOTES b {i + 1} 0") == "OK {i + 1}"
      expect send("scribe", "VERSION a") == "OK {i + 1}"
    }

    power_loss()
    start([])
    expect send("after", "VERSION a") == "OK 9"
  })
}

test "a write that arrives late undoes nothing that was confirmed since" {
  with_server(() => {
    check_replies("scribe", [
      ("VERSION a", "OK 0"),
      ("NOTES a version=0 1 0 +3 +2 +4 +4", "OK 5"),
      ("VERSION a", "OK 1"),
    ])

    // The end of this line is held up, so the scribe sends it again on another connection.
    expect write_bytes("held", "ERASE a version=1 4", 1s).bytes() == ""
    expect send("again", "ERASE a version=1 4") == "OK 3"
    expect send("again", "NOTES a version=2 4 -1 -2 0") == "OK 6"

    reply = send("held", "")
    expect send("again", "READ a 1") == "OK 6 0 +3 +2 -1 -2 0"
    expect reply == "ERR stale 3"

    found = "MATCH amen a 2-5 cost=0 rows=4"
    expect headings(send("scholar", "FOLLOW amen 0 +3 +2 -1 -2")) == ["OK", found]
    expect send("scribe", "CORRECT a version=3 4 +1") == "OK 6"
    expect receive("scholar") == "WITHDRAW amen a 2-5"
    expect send("scribe", "CORRECT a version=4 4 -1") == "OK 6"
    expect headings(receive("scholar")) == [found]
    expect send("held", "CORRECT a version=3 4 +1") == "ERR stale 5"
    expect send("scholar", "PING") == "OK"

    check_replies("scribe", [
      ("NOTES a version=5 7 +1 +1", "OK 8"),
      ("ERASE a version=6 7", "OK 6"),
      ("NOTES a version=5 7 +1 +1", "ERR stale 7"),
      ("FINISH a version=7", "OK 6"),
      ("ERASE a 7", "OK 6"),
      ("FINISH a version=7", "ERR stale 9"),
      ("NOTES a version=9 7 0", "OK 7"),
    ])

    // `ERR stale` comes after a malformed request's refusal, and before any other.
    check_replies("scribe", [
      ("CORRECT a version=10 8 0", "ERR number"),
      ("CORRECT a version=9 8 0", "ERR stale 10"),
      ("CORRECT a version=11 1 0", "ERR stale 10"),
      ("CORRECT a version=9 1 +100", "ERR note"),
      ("ERASE a version=x 1", "ERR number"),
      ("NOTES a version=10 8", "ERR arguments"),
      ("FINISH b version=0", "ERR missing"),
      ("NOTES b version=1 1 0", "ERR stale 0"),
      ("VERSION a", "OK 10"),
      ("VERSION b", "OK 0"),
    ])

    // An emptied manuscript keeps its version, even through a crash.
    expect send("scribe", "ERASE a version=10 1") == "OK 0"
    kill()
    start([])
    check_replies("after", [
      ("VERSION a", "OK 11"),
      ("NOTES a version=0 1 0", "ERR stale 11"),
      ("NOTES a version=11 1 0 0", "OK 2"),
    ])
  })
}

test "a write that arrives after a rename touches no other manuscript that has had the name" {
  with_server(() => {
    check_replies("scribe", [
      ("NOTES a version=0 1 +1 +2", "OK 2"),
      ("RENAME a version=1 b", "OK 2"),
    ])
    power_loss()
    start([])
    check_replies("after", [
      ("VERSION a", "OK 2"),
      ("VERSION b", "OK 2"),
      ("NOTES a version=0 1 +1 +2", "ERR stale 2"),
      ("RENAME a version=1 b", "ERR stale 2"),
      ("FINISH a version=2", "ERR missing"),

      // Another manuscript begins under the old name.
      ("NOTES a version=2 1 -1", "OK 1"),
      ("ERASE a version=1 1", "ERR stale 3"),
      ("RENAME a version=1 c", "ERR stale 3"),
      ("RENAME a version=3 c", "OK 1"),

      // The first one comes back, with fewer writes than the name has had.
      ("RENAME b version=2 a", "OK 2"),
      ("ERASE a version=3 1", "ERR stale 5"),
      ("READ a 1", "OK 2 +1 +2"),
      ("READ c 1", "OK 1 -1"),
    ])
  })
}
