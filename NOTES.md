# Notes

## Open questions
None.

## What must always hold
1. The same melody gives me the same matches, whatever other phrases I follow, and however the scribe has divided it into messages, corrected it or renamed it. Only correcting or erasing notes, or renaming their manuscript, withdraws a match.
2. A notice's alignment is true, and no alignment of its passage costs less. It has each note of the passage and each step of my phrase, once and in order. Its differences add up exactly to its cost, and that's within my tolerance.
3. I get the best of each cluster and no more. My matches never overlap, and once a manuscript is finished, any passage within my tolerance overlaps one that costs no more than it does.
4. A notice calls a note shorter or longer, and charges for it, exactly when its duration differs that way from its step's and nothing beside it excuses that. An ornament excuses a shorter note, and a missing step a longer one. Durations make no difference to the passages or costs of a phrase that has no `rhythm=`, or whose durations are all `*`.
5. A note that the broker has confirmed is never lost, and sending it again never adds it twice. A rename never loses or changes a note, and after a crash the manuscript is whole under just one of its two names.
6. A write that gives a version takes effect only on that version of the manuscript, so however late or often it arrives, it never undoes a write confirmed since. Neither a manuscript nor a name ever has the same version twice, whatever is erased or renamed, and across restarts. A write with no version isn't protected against arriving late, and may undo what was confirmed since.
7. A scholar who runs the broker short of memory, by their matches or by a long search, costs no other client a connection, a write or a notice.
8. Once I've closed my connection and the broker has had two seconds to notice, none of my waiting requests is carried out. If I only stop sending, I still get every reply, and every notice for what was saved by then.

## Other rules
### Requests
- A malformed request is refused first, then a stale one, and only then one that doesn't fit what's saved. Of several malformed parts, the wrong number of words is reported first, and then the first malformed word. A malformed `version=n` gets `ERR number`.
- A word that starts with `version=` directly after the manuscript's name is always its version. So `RENAME a version=1` gets `ERR arguments`, and a rename to such a name has to give a version first.
- A step may have a duration or `*` if `rhythm=` is anywhere in its `FOLLOW`, even after it or with a bad price. Otherwise even `+2:1` gets `ERR note`.
- A phrase is refused if its tolerance would pay for every step to be missing, or every step to be altered.
- Blank lines are ignored. A last line with no newline isn't a request, and gets no reply.
- Durations are shown in lowest terms.

### Writes
- `ERASE` removes nothing if it's given the number after the last note, and still reopens the manuscript.
- A rename gets `ERR missing` if there's no such manuscript, and otherwise `ERR exists` if the new name is taken, even by an emptied manuscript or by this one. It then gets `ERR full` just if the library is full and the new name has never been used.
- `READ`, `CORRECT`, `ERASE`, `FINISH` and `RENAME` get `ERR missing` for a freed name, until a scribe begins another manuscript under it or renames one to it.
- A rename adds 1 to the old name's version. A manuscript that's begun there goes on from it, so `version=0` is stale for good. The renamed manuscript's version is 1 more than the higher of its own and its new name's.
- A repeated `NOTES` with no version may be accepted after an `ERASE` or a `RENAME`. If it was a manuscript's first, then after a rename it begins another under the old name.
- A manuscript that was saved before there were versions starts at version 1.

### Matches and notices
- A phrase's first step counts like any other, and is measured from the note before the passage. A passage ends on a paired note, so its last step is reported as missing whenever that costs no more than calling it altered, shorter or longer.
- An ornament or a missing step is beside a note if it's anywhere between that pair and the one before or after it, or the alignment's start or end. Notes outside the passage excuse nothing.
- A correction or an erasure also withdraws a match that a better one now displaces, or could displace as more notes are typed. If that doesn't happen after all, the match is sent again.
- Correcting only a duration withdraws the match that shows it, and sends it again if it's still the best. For a phrase with rhythm, it can also bring a match, take one away, or change which is best.
- Notices are in order of position for one phrase in one manuscript, with a change's withdrawals first. There's no order between phrases or manuscripts, or between a rename's two names.
- A scholar who falls behind gets the net result of the changes since, and may never hear of a match that came and went.

### Connections
- The two seconds to notice a close assume a network that answers within half a second. Until then, only a version protects a write. One that's already on its way to the disk is finished, ahead of any that's sent later.
- A client that has stopped sending, or has over 64 KB of requests waiting, is sent a blank line about once a second while it's kept waiting.
- A connection that follows nothing is closed after an hour of silence.

### Time and memory
- Long searches take turns, about one for each core at a time among phrases that are about as wide. New phrases and those that are catching up wait separately. A search that takes up to 0.03 seconds never waits for another client's long one to end.
- Changes that a scholar catches up on together are searched as one stretch, from the first to the last. So two corrections at opposite ends of a manuscript can take as long as searching all of it.
- A rename copies no notes, and only the manuscript's end is searched again.
- Memory is short at 11/16 of `STET_MEMORY`, less a margin of up to 16 MB. The connection that's reset may be idle and within its quotas, but it's never one that holds 1 MB or less.
- A scholar is one connection. So someone who spreads their matches over many small connections counts as many scholars, and a scholar who holds more than any of those is reset first.
- A search keeps the notes that it began with. Before anyone is reset, it lets go of them and starts again if over 256 pages of 64 notes have been rewritten or erased since. So while memory stays short and scribes keep rewriting that much, a long search may not finish. Its scholar stays connected.
- The memory that an `ERASE` needs counts toward a shortage in advance, apart from half the margin, and never counts as the scribe's. It's estimated on the high side, so a scholar may be reset for an erasure that would just have fitted.
