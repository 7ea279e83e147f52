// How a connection ends, and what becomes of one that is idle or slow to read.
import server/scenarios { checkpoint, close, send_sigterm, set_disk_fault, wait, write_bytes }
import ../main { headings, receive, send, with_server }

with scenarios

test "a line that's too long or isn't a command closes the connection" {
  with_server(() => {
    (line, goodbye) = each(("HELLO", "ERR unknown\n"), ("0".repeat(9_000)[..], "BYE too_long\n"))
    reply = write_bytes("stranger", "{line}\nNOTES a 1 0\n", 5s)
    expect reply.bytes() == goodbye
    expect send("scribe", "READ a 1") == "ERR missing"
  })
}

test "a line in lower case, or one that isn't UTF-8, isn't a command" {
  with_server(() => {
    line = each(concat(["ping"]), concat(["NOTES ", [0xFF], " 1 0"]))
    reply = write_bytes("stranger", concat([line, "\nNOTES a 1 0\n"]), 5s)
    expect reply.bytes() == "ERR unknown\n" and reply.is_closed()
    expect send("scribe", "READ a 1") == "ERR missing"
  })
}

test "a connection that follows nothing is closed after an hour of silence" {
  with_server(() => {
    expect send("client", "FOLLOW p 0 +1\nUNFOLLOW p") == "OK\nOK"
    wait(59m)
    expect receive("client") == ""
    wait(2m)
    expect receive("client") == "BYE idle"
  })
}

test "a scholar may listen for days, and doesn't hold up a shutdown" {
  with_server(() => {
    expect send("scholar", "FOLLOW p 0 +1") == "OK"
    wait(48h)
    expect send("scribe", "NOTES a 1 +1") == "OK 1"
    expect headings(receive("scholar")) == ["MATCH p a 1-1 cost=0 rows=1"]

    since = checkpoint()
    send_sigterm()
    expect since.exit_codes() == [0]
    expect checkpoint().at - since.at < 1_000
    expect receive("scholar") == "BYE shutdown"
  })
}

test "a scholar who stops reading for a while holds up nobody, and misses nothing" {
  with_server(() => {
    expect send("slow", "FOLLOW p 0 +1") == "OK"
    expect send("quick", "FOLLOW p 0 -1") == "OK"
    expect send("scribe", "NOTES a 1{" +1".repeat(2_500)}") == "OK 2500"
    expect send("scribe", "CORRECT a 1 -1") == "OK 2500"
    expect headings(receive("quick")) == ["MATCH p a 1-1 cost=0 rows=1"]

    heard = headings(receive("slow"))
    expect heard.size == 2_501 and heard.last() == "WITHDRAW p a 1-1"
  })
}

test "a scholar who leaves a backlog unread for over a minute is cut off" {
  with_server(() => {
    expect send("slow", "FOLLOW p 0 +1") == "OK"
    expect send("scribe", "NOTES a 1{" +1".repeat(2_500)}") == "OK 2500"
    (pause, is_cut_off) = each((50s, false), (70s, true))
    wait(pause)
    expect write_bytes("slow", "", 1s).is_closed() == is_cut_off
  })
}

test "writes that wait behind a slow disk are dropped if their connection is closed" {
  with_server(() => {
    expect send("scribe", "NOTES a 1 0") == "OK 1"
    set_disk_fault(:slow(20s))
    waiting = each("ERASE a 1", "ERASE a version=2 1", "PING\nERASE a 1")
    expect send("scribe", "NOTES a 2 +1\n{waiting}") == ""
    close("scribe")

    // The first write was already on its way to the disk.
    wait(5m)
    expect send("reader", "READ a 1") == "OK 2 0 +1"
  })
}

test "a closed connection's write that the store already has can't undo one that's sent later" {
  with_server(() => {
    expect send("first", "NOTES a 1 0 0 0") == "OK 3"
    set_disk_fault(:slow(1m))
    expect send("first", "NOTES b 1 0") == ""
    expect send("leaving", "ERASE a 1") == ""
    close("leaving")
    expect send("second", "NOTES a 4 -1 -2") == ""

    wait(10m)
    expect (receive("second"), send("reader", "READ a 1")) == ("ERR next 1", "OK 0")
  })
}
