// What's kept, and what anyone is told, when the disk is slow or something fails.
import server/scenarios { power_loss, set_disk_fault, start, wait }
import ../main { headings, receive, send, with_server }

with scenarios

// ## Crashes and faults

test "confirmed notes survive a power failure, and aren't added twice" {
  with_server(() => {
    expect send("before", "NOTES ἦχος-α 1 0 +1:2") == "OK 2"
    expect send("before", "NOTES ἦχος-α 3 -1:2/4") == "OK 3"

    power_loss()
    start([])
    expect send("after", "NOTES ἦχος-α 3 -1:2/4") == "ERR next 4"
    expect send("after", "READ ἦχος-α 1") == "OK 3 0 +1:2 -1:1/2"
  })
}

test "notes that can't be saved aren't confirmed" {
  with_server(() => {
    set_disk_fault(:full)
    expect send("scribe", "NOTES a 1 +1") == "ERR down"
    expect send("reader", "READ a 1") == "ERR missing"
  })
}

test "whatever fails, a message is saved whole or not at all, and a confirmed one is kept" {
  with_server(() => {
    expect send("scribe", "NOTES a 1{" 0".repeat(63)}") == "OK 63"
    reply = simulate(() => send("scribe", "NOTES a 64 +1 -1"))

    saved = send("reader", "READ a 63")
    expect saved == "OK 65 0 +1 -1" or (saved == "OK 63 0" and reply != "OK 65")
  })
}

// `run` sends a request that changes two pages, and returns whatever comes back.
fn check_change_under_faults(run: fn(Str) -> Text) {
  with_server(() => {
    (request, reply_if_saved, notes_if_saved) =
      each(("CORRECT a 64 -1 +1", "OK 65", "OK 65 0 -1 +1"), ("ERASE a 64", "OK 63", "OK 63 0"))
    expect send("scribe", "NOTES a 1{" 0".repeat(63)} +1 -1") == "OK 65"
    reply = run(request)

    // A change that wasn't confirmed may still be on its way to the disk, so this looks twice.
    first = send("reader", "READ a 63")
    expect first == notes_if_saved or (first == "OK 65 0 +1 -1" and reply != reply_if_saved)
    wait(1m)
    settled = send("reader", "READ a 63")
    expect settled == first or settled == notes_if_saved
    expect send("reader", "VERSION a") == if settled == notes_if_saved { "OK 2" } else { "OK 1" }

    heard = headings(send("scholar", "FOLLOW p 0 +1 -1"))
    expect heard.has("MATCH p a 64-65 cost=0 rows=2") == (settled != notes_if_saved)
  })
}

test "whatever fails, a correction or an erasure is whole or absent, and scholars agree with it" {
  check_change_under_faults(request => simulate(() => send("scribe", request)))
}

test "a change that's still being saved when its scribe is cut off is whole or absent" {
  check_change_under_faults(
    request => simulate(
      replay: "random_fault(step, 1), random_fault(step, 2), random_fault(step, 4), order(3264784000), dice(816196)",
      () => send("scribe", request),
    )
  )
}

test "whatever fails, a write that's sent again with its version is made just once" {
  with_server(() => {
    expect send("scribe", "NOTES a 1 0 0") == "OK 2"
    first = simulate(() => send("scribe", "ERASE a version=1 2"))
    second = send("again", "ERASE a version=1 2")
    expect second == "ERR stale 2" or (second == "OK 1" and first != "OK 1")
    expect send("again", "NOTES a version=2 2 +1") == "OK 2"

    wait(1m)
    expect send("again", "VERSION a\nREAD a 1") == "OK 3\nOK 2 0 +1"
  })
}

test "whatever fails, a manuscript is whole under just one name, and scholars agree with it" {
  with_server(() => {
    notes = "{"0 ".repeat(127)}+1 -1"
    expect send("scribe", "NOTES a 1 {notes}") == "OK 129"
    reply = simulate(() => send("scribe", "RENAME a b"))

    // A change that wasn't confirmed may still be on its way to the disk.
    wait(1m)
    saved = send("reader", "READ a 1\nREAD b 1")
    is_renamed = saved == "ERR missing\nOK 129 {notes}"
    expect is_renamed or (saved == "OK 129 {notes}\nERR missing" and reply != "OK 129")
    expect send("reader", "VERSION a\nVERSION b")
      == if is_renamed { "OK 2\nOK 2" } else { "OK 1\nOK 0" }
    expect headings(send("scholar", "FOLLOW p 0 +1 -1"))
      == ["OK", "MATCH p {if is_renamed { "b" } else { "a" }} 128-129 cost=0 rows=2"]
  })
}

// ## A slow disk

test "a repeated message isn't refused as saved until the first is on disk" {
  with_server(() => {
    expect send("first", "NOTES a 1 0") == "OK 1"
    set_disk_fault(:slow(1m))
    expect send("first", "NOTES a 2 +1") == ""
    expect send("again", "NOTES a 2 +1") == ""
    expect send("reader", "READ a 1") == "OK 1 0"

    wait(5m)
    expect (receive("first"), receive("again")) == ("OK 2", "ERR next 3")
  })
}

test "nobody is told of a version until it's on disk" {
  with_server(() => {
    expect send("first", "NOTES a 1 0") == "OK 1"
    set_disk_fault(:slow(1m))
    expect send("first", "CORRECT a version=1 1 +1") == ""
    expect send("again", "CORRECT a version=1 1 +1") == ""
    expect send("reader", "VERSION a") == "OK 1"

    wait(5m)
    expect (receive("first"), receive("again")) == ("OK 1", "ERR stale 2")
  })
}

test "nobody is told of a rename until it's on disk" {
  with_server(() => {
    expect send("scribe", "NOTES a 1 +1") == "OK 1"
    expect headings(send("scholar", "FOLLOW p 0 +1")).size == 2
    set_disk_fault(:slow(1m))
    expect send("scribe", "RENAME a b") == ""
    expect send("scholar", "READ a 1\nREAD b 1") == "OK 1 +1\nERR missing"

    wait(5m)
    expect receive("scribe") == "OK 1"
    expect headings(receive("scholar")).sorted()
      == ["MATCH p b 1-1 cost=0 rows=1", "WITHDRAW p a 1-1"]
  })
}
