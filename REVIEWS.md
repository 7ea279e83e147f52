# Reviews

## 2027-01-09, at 1fae47e
Two bugs, both seen in the built broker.

### 1. A client that sends `FOLLOW` and then stops sending gets `OK` and no matches
**Input.** A scribe sends `NOTES iviron 1 0 +3 +2 -1 -2`, and gets `OK 5`. Another client sends one line and shuts down only its sending side, as one does that pipes in a file:

    s = socket.create_connection(address)
    s.sendall(b"FOLLOW amen 1 +3 +2 -1 -2\n")
    s.shutdown(socket.SHUT_WR)
    print(s.makefile().read())

**Right answer.** `OK`, and then `MATCH amen iviron 2-5 cost=0 rows=4` with its rows. README.md says that `FOLLOW` covers "what's already there", and that "a client that has only stopped sending is still served".

**What it did.** It sent `OK` and closed the connection cleanly, 200 times out of 200. That looks just like a phrase that's in no manuscript. The match came every time if the client waited 10 ms before the shutdown, or sent `PING` after `FOLLOW`.

### 2. A scholar's use of memory gets a scribe's large `ERASE` reset
**Input.** Start the broker with `STET_MEMORY=256M`.
1. A scribe types 10,000,000 notes of `0` into `big`, and 50,000 of `+7` into `run`, 2,000 to a message.
2. One scholar sends `FOLLOW p0 0 +7` to `FOLLOW p41 0 +7`, each followed by `PING`. They read every notice, and then stay connected and idle.
3. Another client sends `ERASE big 1`.

**Right answer.** `OK 0`, with the scholar reset if room is needed. Rule 9 in NOTES.md says that a scholar who runs the broker short of memory "costs no other client a connection, a write or a notice". README.md says that the connection that holds the most is reset.

**What it did.** It reset the scribe, who was using 20 MB, and kept the scholar, who held over 100 MB. The erasure wasn't made, and each retry was reset too (three tries on each of three brokers). Once the scholar had left, it got `OK 0`. The same happens at `STET_MEMORY=128M` with four phrases. No note was lost. At 128M, erasing manuscripts of one, two or five million notes worked, even beside a scholar who was one phrase short of being reset.

### Known gaps, for the owner to decide
README.md or NOTES.md names each of these, so they aren't counted as bugs.
- **A write with no version can act twice, or on the wrong manuscript.** After `NOTES a 1 +1 +2` and `RENAME a b`, the same `NOTES` again gets `OK 2`. The notes are then under both names, and the copy's name can never be removed. A repeated `RENAME d e` likewise renames whichever manuscript is now `d`, if `e` has been freed. A repeated `NOTES` also brings back notes that were erased since.
- **Renames can fill the library for good.** Forty clients, who each kept renaming a one-note manuscript, used up the 160,000 names in 5 seconds. After that, beginning a manuscript or adding 70 notes to another got `ERR full`. There's no sign-in, so anyone who can connect can do this, or erase any manuscript.
- **Two small edits at once can hold up a scholar for as long as a whole search.** In a million notes, one scribe corrected note 5 as another added a note at the end. In one try of three, a scholar with 64 steps at tolerance 10 then waited 14 s, and otherwise 0.01 s.

### What else was tried, with nothing found
- 3,085 random sessions of all five writes, with and without versions and rhythm, with reused names, bursts of writes and `kill -9`. Replies, and the million matches held at the end, agreed with a separate model written for this review. Scholars who had followed throughout always held what a new one was sent.
- Six scribes adding notes to one manuscript and renaming it at once, through 15 kills. No confirmed note was lost, and it always had just one name.
- Numbers up to 2^64, malformed notes, names in several scripts and with control characters, the longest line, a line cut short, and an HTTP request.
- Searching, correcting and renaming ten million notes, a restart on a full library, and long runs of one note.
- A write that fails for lack of room, a journal that's cut short or damaged, a linked folder, and a second broker on the same folder.
- Up to 60 scholars asking for too many matches at 128M and 512M, beside a scribe and a scholar who made small requests and were always served.
