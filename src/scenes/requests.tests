// How requests are read, and why one is refused.
import server/scenarios
import ../main { check_replies, send, with_server }

with scenarios

test "a refused request is told why, and changes nothing" {
  with_server(() => {
    expect send("scribe", "NOTES a 1 0") == "OK 1"
    for (line, reason) in [
      ("NOTES a 2", "arguments"),
      ("NOTES a 0 +1", "number"),
      ("NOTES a +1 +1", "number"),
      ("NOTES a 99999999999999999999 +1", "number"),
      ("NOTES a 3 +1", "next 2"),
      ("NOTES a 2 +1 1", "note"),
      ("NOTES a\u{1b}[2J 1 +1", "name"),
      ("NOTES {"a".repeat(129)} 1 +1", "name"),
      ("FINISH b", "missing"),
      ("CORRECT b 1 +1", "missing"),
      ("CORRECT a 1 +1 +1", "number"),
      ("CORRECT a 9223372036854775807 +1", "number"),
      ("ERASE a 3", "number"),
      ("READ b 1", "missing"),
      ("READ a 3", "number"),
      ("FINISH a version=", "number"),
      ("FINISH a version=+1", "number"),
      ("FINISH a version=-1", "number"),
      ("FINISH a version=99999999999999999999", "number"),
      ("FINISH a version=1 version=1", "arguments"),
      ("ERASE a version=x", "arguments"),
      ("ERASE a 1 version=1", "arguments"),
      ("ERASE a version=0 0", "number"),
      ("READ a version=1 1", "arguments"),
      ("VERSION", "arguments"),
      ("VERSION a 1", "arguments"),
      ("VERSION {"a".repeat(129)}", "name"),
      ("FOLLOW p 0 missing=2", "arguments"),
      ("FOLLOW p 11 +1", "tolerance"),
      ("FOLLOW p -1 +1", "tolerance"),
      ("FOLLOW p 0 missing=0 +1", "tolerance"),
      ("FOLLOW p 0 tempo=1 +1", "tolerance"),
      ("FOLLOW p 0 +1:2", "note"),
      ("FOLLOW p 2 +1 +1", "loose"),
      ("FOLLOW p 0{" 0".repeat(65)}", "long"),
      ("UNFOLLOW p", "missing"),
    ] {
      expect send("scribe", line) == "ERR {reason}"
    }

    expect send("scribe", "\r\nREAD a 1\r") == "OK 1 0"
    expect send("scribe", "VERSION a\nVERSION b") == "OK 1\nOK 0"
  })
}

test "a request with a bad rhythm is told why, and follows nothing" {
  with_server(() => check_replies("scholar", [
    ("FOLLOW x 1 +3 +2:2", "ERR note"),
    ("FOLLOW x 1 +3 +2:1", "ERR note"),
    ("FOLLOW x 1 +3 +2:*", "ERR note"),
    ("FOLLOW x 1 +3 +2:2 missing=0", "ERR note"),
    ("FOLLOW x 1 rhythm=1 +3 +2:0", "ERR note"),
    ("FOLLOW x 1 rhythm=1 +3 +2:*/2", "ERR note"),
    ("FOLLOW x 1 rhythm=1 +3 +2:2:*", "ERR note"),
    ("FOLLOW x 1 rhythm=1 +3 :*", "ERR note"),
    ("FOLLOW x 1 +3 +2:0 rhythm=0", "ERR note"),
    ("NOTES k 1 +2:*", "ERR note"),
    ("CORRECT k 1 +2:*", "ERR note"),
    ("FOLLOW x 1 rhythm=0 +3 +2", "ERR tolerance"),
    ("FOLLOW x 1 rhythm=100 +3 +2", "ERR tolerance"),
    ("FOLLOW x 1 +3 +2:2 rhythm=", "ERR tolerance"),
    ("FOLLOW x 2 rhythm=99 +3 +2:2", "ERR loose"),
    ("FOLLOW x 1 rhythm=1{" 0:2".repeat(65)}", "ERR long"),
    ("FOLLOW x 1 rhythm=1", "ERR arguments"),
    ("UNFOLLOW x", "ERR missing"),
  ]))
}

test "a long manuscript is read 256 notes at a time" {
  with_server(() => {
    expect send("scribe", "NOTES a 1{" 0".repeat(256)} +1") == "OK 257"
    expect send("scribe", "READ a 1") == "OK 257{" 0".repeat(256)}"
    expect send("scribe", "READ a 257") == "OK 257 +1"
  })
}

test "names are compared byte by byte, even if they look the same" {
  with_server(() => check_replies("client", [
    ("NOTES iviron 1 +1", "OK 1"),
    ("NOTES Iviron 1 -1", "OK 1"),
    ("READ iviron 1", "OK 1 +1"),
    ("READ IVIRON 1", "ERR missing"),
    ("NOTES \u{3ac} 1 0", "OK 1"),
    ("READ \u{3b1}\u{301} 1", "ERR missing"),
  ]))
}

test "a 65th phrase is refused until another is no longer followed" {
  with_server(() => {
    for i in 1..=64 { expect send("client", "FOLLOW p{i} 0 +9") == "OK" }
    check_replies("client", [
      ("FOLLOW p65 0 +9", "ERR full"),
      ("FOLLOW p1 0 +9", "ERR exists"),
      ("UNFOLLOW p1", "OK"),
      ("FOLLOW p65 0 +9", "OK"),
    ])
  })
}
