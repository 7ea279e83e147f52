// What a rename does to a manuscript, its matches and its old name.
import server/scenarios { kill, start }
import ../main { check_replies, headings, hear_of, notices_of, receive, send, with_server }

with scenarios

// The scholar follows a phrase with rhythm, and one without.
fn with_scholar(scenario: fn()) {
  with_server(() => {
    expect send("scholar", "FOLLOW amen 1 +3 +2 -1 -2\nFOLLOW beat 0 rhythm=1 +3 +2:2 -1 -2:2")
      == "OK\nOK"
    scenario()
  })
}

test "a renamed manuscript takes its notes and its matches with it" {
  with_scholar(() => {
    typed = hear_of("NOTES ivrion 1 0 +3 +2:2 -1 -2:2", "OK 5")
    expect headings(typed)
      == ["MATCH amen ivrion 2-5 cost=0 rows=4", "MATCH beat ivrion 2-5 cost=0 rows=4"]

    renamed = hear_of("RENAME ivrion iviron", "OK 5")
    for phrase in ["amen", "beat"] {
      expect notices_of(phrase, renamed).sorted()
        == notices_of(phrase, typed.replace("ivrion", "iviron")) + ["WITHDRAW {phrase} ivrion 2-5"]
    }

    expect send("scribe", "READ iviron 1") == "OK 5 0 +3 +2:2 -1 -2:2"
  })
}

test "a scribe carries on under the new name, and the old one is missing" {
  with_scholar(() => {
    _ = hear_of("NOTES ivrion 1 0 +3 +2:2 -1 -2:2", "OK 5")
    _ = hear_of("RENAME ivrion iviron", "OK 5")
    for request in [
      "READ ivrion 1",
      "CORRECT ivrion 3 +2",
      "ERASE ivrion 1",
      "FINISH ivrion",
      "RENAME ivrion x",
    ] {
      expect send("scribe", request) == "ERR missing"
    }

    expect hear_of("NOTES iviron 6 0", "OK 6") == ""
    expect headings(hear_of("CORRECT iviron 3 +2", "OK 6")).sorted() == [
      "MATCH amen iviron 2-5 cost=0 rows=4",
      "WITHDRAW amen iviron 2-5",
      "WITHDRAW beat iviron 2-5",
    ]
  })
}

test "a renamed manuscript stays unfinished or finished, and a near match goes on waiting" {
  with_scholar(() => {
    expect hear_of("NOTES draft 1 0 +3 +2 -1", "OK 4") == ""
    expect hear_of("RENAME draft lavra", "OK 4") == ""
    expect headings(hear_of("FINISH lavra", "OK 4")) == ["MATCH amen lavra 2-4 cost=1 rows=4"]
    expect headings(hear_of("RENAME lavra Λαύρα", "OK 4")).sorted()
      == ["MATCH amen Λαύρα 2-4 cost=1 rows=4", "WITHDRAW amen lavra 2-4"]
    expect send("scribe", "NOTES Λαύρα 5 0") == "ERR finished"
  })
}

// Each of the two manuscripts ends up with a match, under a name that it didn't begin with.
fn type_and_rename_two_manuscripts() {
  check_replies("scribe", [
    ("NOTES ivrion 1 0 +3 +2:2 -1 -2:2", "OK 5"),
    ("RENAME ivrion iviron", "OK 5"),
    ("NOTES iviron 6 0", "OK 6"),
    ("CORRECT iviron 3 +2", "OK 6"),
    ("NOTES draft 1 0 +3 +2 -1", "OK 4"),
    ("RENAME draft lavra", "OK 4"),
    ("FINISH lavra", "OK 4"),
    ("RENAME lavra Λαύρα", "OK 4"),
  ])

  _ = receive("scholar")
}

test "a rename that's refused is told why, and scholars hear nothing of it" {
  with_scholar(() => {
    type_and_rename_two_manuscripts()
    check_replies("scribe", [
      ("RENAME iviron Λαύρα", "ERR exists"),
      ("RENAME iviron iviron", "ERR exists"),
      ("RENAME nowhere iviron", "ERR missing"),
      ("RENAME iviron", "ERR arguments"),
      ("RENAME iviron a b", "ERR arguments"),
      ("RENAME iviron {"a".repeat(129)}", "ERR name"),
      ("NOTES t 1 +1 +1", "OK 2"),
      ("ERASE t 1", "OK 0"),
      ("RENAME iviron t", "ERR exists"),
      ("RENAME t version=x u", "ERR number"),
      ("RENAME t version=1 u", "ERR stale 2"),
      ("RENAME t version=1 iviron", "ERR stale 2"),
      ("RENAME t version=2 u", "OK 0"),
      ("READ iviron 1", "OK 6 0 +3 +2 -1 -2:2 0"),
      ("READ Λαύρα 1", "OK 4 0 +3 +2 -1"),
    ])

    expect send("scholar", "PING") == "OK"
  })
}

test "a freed name can be used again, and a crash undoes no rename" {
  with_scholar(() => {
    type_and_rename_two_manuscripts()
    check_replies("scribe", [("NOTES ivrion 1 -1 -1", "OK 2"), ("READ ivrion 1", "OK 2 -1 -1")])
    expect headings(hear_of("RENAME Λαύρα lavra", "OK 4")).sorted()
      == ["MATCH amen lavra 2-4 cost=1 rows=4", "WITHDRAW amen Λαύρα 2-4"]

    kill()
    start([])
    check_replies("after", [
      ("READ iviron 1", "OK 6 0 +3 +2 -1 -2:2 0"),
      ("READ draft 1", "ERR missing"),
      ("READ Λαύρα 1", "ERR missing"),
    ])

    expect headings(send("newcomer", "FOLLOW amen 1 +3 +2 -1 -2")).sorted()
      == ["MATCH amen iviron 2-5 cost=0 rows=4", "MATCH amen lavra 2-4 cost=1 rows=4", "OK"]
  })
}

test "a rename withdraws a match and sends it again, as README.md shows" {
  with_server(() => {
    rows = "2-3 cost=0 rows=2\n  2 -1 -1 same 0\n  3 -2:2 -2 same 0"
    check_replies("client", [
      ("FOLLOW fall 0 -1 -2", "OK"),
      ("NOTES ivrion 1 0 -1 -2:2", "OK 3\nMATCH fall ivrion {rows}"),
      (
        "RENAME ivrion version=1 iviron",
        "OK 3\nWITHDRAW fall ivrion 2-3\nMATCH fall iviron {rows}",
      ),
      ("VERSION iviron", "OK 2"),
    ])
  })
}
