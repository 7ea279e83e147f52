// Several clients act at the same time.
import tasks
import server/scenarios
import ../main { headings, receive, send, with_server }

with scenarios

test "when two scribes add the same note at once, only one succeeds" {
  with_server(() => {
    replies = simulate(only: [], () => tasks.map_index(2, i => send("scribe-{i}", "NOTES a 1 +1")))
    expect replies.sorted() == ["ERR next 2", "OK 1"]
  })
}

test "when two scribes write to one version at once, only one succeeds" {
  with_server(() => {
    expect send("scribe", "NOTES a 1 0 0") == "OK 2"
    for _ in 0..11 { expect send("scribe", "CORRECT a 1 0") == "OK 2" }

    steps = ["+1", "-1"]
    replies = simulate(
      only: [],
      () => tasks.map(steps, step => send(step, "CORRECT a version=12 2 {step}")),
    )
    expect replies.sorted() == ["ERR stale 13", "OK 2"]
    expect send("scribe", "READ a 2") == "OK 2 {steps[if replies[0] == "OK 2" { 0 } else { 1 }]}"
  })
}

test "when two scribes correct one match at once, the scholar ends up with both corrections" {
  with_server(() => {
    expect send("scribe", "NOTES a 1 +1 -1") == "OK 2"
    expect headings(send("scholar", "FOLLOW p 0 +1 -1")).size == 2
    _ = simulate(
      only: [],
      () => tasks.map(["CORRECT a 1 +1:2", "CORRECT a 2 -1:3"], line => send(line, line)),
    )

    expect receive("scholar").ends_with(
      "WITHDRAW p a 1-2\nMATCH p a 1-2 cost=0 rows=2\n  1 +1:2 +1 same 0\n  2 -1:3 -1 same 0"
    )
  })
}

test "when two scribes claim one name at once, only one succeeds, and no note is lost" {
  with_server(() => {
    expect send("scribe", "NOTES a 1 +1\nNOTES b 1 -1 -1") == "OK 1\nOK 2"
    (rival, if_it_wins, refusal) = each(
      ("RENAME b c", "ERR exists, OK 2, OK 1 +1, ERR missing, OK 2 -1 -1", "ERR exists"),
      ("NOTES c 1 0", "ERR exists, OK 1, OK 1 +1, OK 2 -1 -1, OK 1 0", "ERR next 2"),
    )

    // An outcome is the two replies, and then what each name has.
    replies = simulate(only: [], () => tasks.map(["RENAME a c", rival], line => send(line, line)))
    outcome = (replies + ["a", "b", "c"].map(name => send("scribe", "READ {name} 1"))).join(", ")
    expect outcome == if_it_wins or outcome == "OK 1, {refusal}, ERR missing, OK 2 -1 -1, OK 1 +1"
  })
}

test "notes that are sent during a rename go with the manuscript, or are refused" {
  with_server(() => {
    expect send("scribe", "NOTES a 1 +1") == "OK 1"
    replies =
      simulate(only: [], () => tasks.map(["RENAME a b", "NOTES a 2 -1"], line => send(line, line)))
    expect (replies.join(", "), send("scribe", "READ a 1\nREAD b 1")) is (
      "OK 2, OK 2",
      "ERR missing\nOK 2 +1 -1",
    ) | ("OK 1, ERR next 1", "ERR missing\nOK 1 +1")
  })
}

test "a scholar who subscribes while scribes are typing gets each match once" {
  with_server(() => {
    replies = simulate(
      only: [],
      () => tasks.map(
        [
          ("scholar", "FOLLOW p 0 +1 -1"),
          ("first", "NOTES a 1 +1\nNOTES a 2 -1"),
          ("second", "NOTES b 1 0 +1\nNOTES b 3 -1"),
        ],
        ((connection, lines)) => send(connection, lines),
      ),
    )

    expect headings("{replies[0]}\n{send("scholar", "PING")}").sorted()
      == ["MATCH p a 1-2 cost=0 rows=2", "MATCH p b 2-3 cost=0 rows=2", "OK", "OK"]
  })
}
