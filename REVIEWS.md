# Reviews
Bugs 1 to 5 have since been fixed. The gaps that are listed for the owner remain.

## 2027-01-09, at 1fae47e
Two bugs, both seen in the built broker.

### 1. A client that sends `FOLLOW` and then stops sending gets `OK` and no matches
**Input.** A scribe sends `NOTES iviron 1 0 +3 +2 -1 -2`, and gets `OK 5`. Another client sends one line and shuts down only its sending side, as one does that pipes in a file:

    s = socket.create_connection(address)
    s.sendall(b"FOLLOW amen 1 +3 +2 -1 -2\n")
    s.shutdown(socket.SHUT_WR)
    print(s.makefile().read())

**Right answer.** `OK`, and then `MATCH amen iviron 2-5 cost=0 rows=4` with its rows. README.md says that `FOLLOW` covers "what's already there", and that "a client that has only stopped sending is still served".

**What it did.** It sent `OK` and closed the connection cleanly, 200 times out of 200. That looks just like a phrase that's in no manuscript. The match came every time if the client waited 10 ms before the shutdown, or sent `PING` after `FOLLOW`.

### 2. A scholar's use of memory gets a scribe's large `ERASE` reset
**Input.** Start the broker with `STET_MEMORY=256M`.
1. A scribe types 10,000,000 notes of `0` into `big`, and 50,000 of `+7` into `run`, 2,000 to a message.
2. One scholar sends `FOLLOW p0 0 +7` to `FOLLOW p41 0 +7`, each followed by `PING`. They read every notice, and then stay connected and idle.
3. Another client sends `ERASE big 1`.

**Right answer.** `OK 0`, with the scholar reset if room is needed. Rule 9 in NOTES.md says that a scholar who runs the broker short of memory "costs no other client a connection, a write or a notice". README.md says that the connection that holds the most is reset.

**What it did.** It reset the scribe, who was using 20 MB, and kept the scholar, who held over 100 MB. The erasure wasn't made, and each retry was reset too (three tries on each of three brokers). Once the scholar had left, it got `OK 0`. The same happens at `STET_MEMORY=128M` with four phrases. No note was lost. At 128M, erasing manuscripts of one, two or five million notes worked, even beside a scholar who was one phrase short of being reset.

### Known gaps, for the owner to decide
README.md or NOTES.md names each of these, so they aren't counted as bugs.
- **A write with no version can act twice, or on the wrong manuscript.** After `NOTES a 1 +1 +2` and `RENAME a b`, the same `NOTES` again gets `OK 2`. The notes are then under both names, and the copy's name can never be removed. A repeated `RENAME d e` likewise renames whichever manuscript is now `d`, if `e` has been freed. A repeated `NOTES` also brings back notes that were erased since.
- **Renames can fill the library for good.** Forty clients, who each kept renaming a one-note manuscript, used up the 160,000 names in 5 seconds. After that, beginning a manuscript or adding 70 notes to another got `ERR full`. There's no sign-in, so anyone who can connect can do this, or erase any manuscript.
- **Two small edits at once can hold up a scholar for as long as a whole search.** In a million notes, one scribe corrected note 5 as another added a note at the end. In one try of three, a scholar with 64 steps at tolerance 10 then waited 14 s, and otherwise 0.01 s.

### What else was tried, with nothing found
- 3,085 random sessions of all five writes, with and without versions and rhythm, with reused names, bursts of writes and `kill -9`. Replies, and the million matches held at the end, agreed with a separate model written for this review. Scholars who had followed throughout always held what a new one was sent.
- Six scribes adding notes to one manuscript and renaming it at once, through 15 kills. No confirmed note was lost, and it always had just one name.
- Numbers up to 2^64, malformed notes, names in several scripts and with control characters, the longest line, a line cut short, and an HTTP request.
- Searching, correcting and renaming ten million notes, a restart on a full library, and long runs of one note.
- A write that fails for lack of room, a journal that's cut short or damaged, a linked folder, and a second broker on the same folder.
- Up to 60 scholars asking for too many matches at 128M and 512M, beside a scribe and a scholar who made small requests and were always served.

## 2027-01-09, second review, at f703e33
Three more bugs, all seen in the built broker on four cores. They're numbered on from the two above, which are still open. A "random" note or step is drawn from `0 +1 +1 -1 -1 +2 -2`, and scribes send 2,000 notes to a message.

### 3. A closed connection's waiting writes are made later, and erase confirmed notes
**Input.** The library has 500,000 random notes in `big`, and `NOTES page 1 0 0 0`.
1. A client sends `FOLLOW p 10` with 64 random steps, and reads the `OK`.
2. During that search it sends `ERASE page 1`, and then retypes `page` in 50 messages of 2,000 `+1`s, which is 300 KB. A second later it gives up, and closes the socket.
3. Another scribe sends `NOTES page 4 -1 -2`, and gets `OK 5`.
4. Once the broker is idle, they send `READ page 1`.

**Right answer.** `OK 5 0 0 0 -1 -2`. These writes have no version, but README.md says of a connection's requests that if it's closed during a long search, "the search stops and they're dropped".

**What it did.** The search ran on for 13 to 15 s after the close, and then the erasure and the first `NOTES` were made. `READ` gave `OK 2000 +1 +1 …`, so the confirmed notes were gone, with no warning. That happened in all six tries with 180 KB or more waiting. With 120 KB or less, the requests were dropped.

One waiting line is enough if the wait is made of many short searches. A client follows 64 such phrases, and a scribe types 4,000 random notes. The client sends `ERASE page 1`, and closes a second later. Step 3 gets `OK 5`, and about 7 s later `page` is empty (three tries of three).

### 4. Other scholars' searches hold back a quick phrase's notice for a minute or more
**Input.** On an empty broker:
1. 100 scholars each send `FOLLOW p 10` with 64 random steps, and then `PING`. One more sends `FOLLOW p 0 -8` and `PING`.
2. A scribe types 200,000 random notes into `run`, which takes under a second, and then sends `NOTES k 1 -8`.

**Right answer.** The last scholar gets `MATCH p k 1-1 cost=0 rows=1` within a second or two. Their whole search takes 0.01 s alone, so an equal share of the cores would be enough for that. README.md says that "long searches hold up no other client", and that an exact match is sent at once.

**What it did.** The notice came after 54, 77 and 83 s, in three tries. With 50 such scholars and a million notes, the last scholar's `PING` still had no reply after 100 s (two tries of two). Ordinary phrases did it too: with 200 scholars at 12 steps and tolerance 2, and five million notes, the notice took 55 s. A newcomer's `FOLLOW p 0 -8` waited from 0.4 s to over 100 s. With 20 scholars or fewer, no wait was over 5 s. The scribe was served promptly throughout.

### 5. One scholar's long search gets another, idle scholar reset
**Input.** Start the broker with `STET_MEMORY=128M`.
1. A scribe types 8,000,000 notes of `+1` into `big`, and 99,000 of `+7` into `common`.
2. Scholar A sends `FOLLOW p 0 +7` and `PING`, reads every notice, and stays idle. That's about 5 MB of matches.
3. Scholar B sends `FOLLOW p 10 missing=11 altered=11`, with 63 steps of `0` and then `+9`, and then `PING`.
4. The scribe types 2,000,000 notes of `0` into `run`, which gives B a long search. Eight seconds later, they begin to `CORRECT` all of `big` to `+2`.

**Right answer.** A stays connected, and B is reset if room is needed. The shortage is B's: if B follows `0 +9` instead, the broker peaks at 59 MB instead of 80 MB, and nobody is reset (three tries of three). Rule 9 in NOTES.md says that a scholar who runs the broker short of memory "costs no other client a connection, a write or a notice".

**What it did.** It reset A, and then reset B as well, 2 to 4 s later (four tries of four). Every write was confirmed.

### More gaps, for the owner to decide
Each follows from a documented limit or from the server library, so they aren't counted as bugs.
- **A large `ERASE` can be reset with no scholar connected,** so bug 2 isn't the only way to that. With 10,200,000 notes in one manuscript, `ERASE name 1` was reset on both tries at 128M if the name had 41 bytes, and at 256M if it had 128. It worked if the name was `big`. No note was lost.
- **A library that fits in memory may be impossible to search.** With 156,000 manuscripts of 60 notes at 128M, a lone scholar was reset on each `FOLLOW`, for a phrase with no matches. The same happened at 256M with names of 128 bytes. README.md only says how much memory matches take.
- **A slow reader can be taken for one who reads nothing.** A scholar with 99,000 notices to read, who took 2 KB each second, was reset. One who took 10 KB each second wasn't.

### What else was tried, with nothing found
- 5,000 scholars at once, who each got all their notices, and a scribe's waits while 20,000 long alignments were sent and renamed.
- A phrase held at exactly 100,000 matches through bursts of renames, corrections and erasures. It was dropped only at the next match.
- 64 phrases on a library with 60,000 renames, where later writes and renames stayed quick.
- 30 kills and stops while four scribes added, corrected and erased notes beside four million others. Every confirmed write was kept, and the folder stayed under 55 MB.
- A folder from the build before `RENAME`, whose notes, versions and matches were kept. That build refuses a folder with renames, and leaves it whole.
- The folder or its files removed, moved or replaced while in use. Writes then got `ERR down`, except that the first after a move was still confirmed.
- Notices arriving in the middle of a half-sent line, an unknown command in the middle of a long piped file, tabs, CRLF, and names with joiners and Byzantine musical signs.
