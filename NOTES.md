# Notes

## Open questions
None.

## What must always hold
1. The same melody gives me the same matches, whatever other phrases I follow, and however the scribe has divided it into messages, corrected it or renamed it. Only correcting or erasing notes, or renaming their manuscript, withdraws a match.
2. A notice's alignment is true, and no alignment of its passage costs less. It has each note of the passage and each step of my phrase, once and in order. Its differences add up exactly to its cost, and that's within my tolerance.
3. I get the best of each cluster and no more. My matches never overlap, and once a manuscript is finished, any passage within my tolerance overlaps one that costs no more than it does.
4. A notice calls a note shorter or longer, and charges for it, exactly when its duration differs that way from its step's and nothing beside it excuses that. An ornament excuses a shorter note, and a missing step a longer one. Durations make no difference to the passages or costs of a phrase that has no `rhythm=`, or whose durations are all `*`.
5. A note that the broker has confirmed is never lost, and sending it again never adds it twice. A rename never loses or changes a note, and after a crash the manuscript is whole under just one of its two names.
6. A write that gives a version takes effect only on that version of the manuscript, so however late or often it arrives, it never undoes a write confirmed since. Neither a manuscript nor a name ever has the same version twice, whatever is erased or renamed, and across restarts. A write with no version isn't protected against arriving late, and may undo what was confirmed since.
7. A scholar who runs the broker short of memory, by their matches or by a long search, costs no other client a connection, a write or a notice.
8. Once I've closed my connection and the broker has had two seconds to notice, none of my waiting requests is carried out. If I only stop sending, I still get every reply, and every notice for what was saved by then.

## Other rules
- A scholar is one connection. So someone who spreads their matches over many small connections counts as many scholars, and a scholar who holds more than any of those is reset first.
- A step may have a duration if `rhythm=` is anywhere in its `FOLLOW`, even after it or with a bad price. Otherwise even `+2:1` gets `ERR note`.
- A cluster is the best match and those that overlap it, and not a whole chain of overlaps. So a phrase that's sung twice in a row is reported twice.
- A near match at the end waits for more notes or `FINISH`, however long that takes.
- There's no sign-in, so anyone who can connect may write to any manuscript.
- A manuscript can't be removed, and a name that a rename frees is remembered. So a client that uses 160,000 names fills the library for good.
- A rename adds 1 to the old name's version, and the free name keeps that. `VERSION` shows it, and a manuscript that's begun there goes on from it, so `version=0` is stale for good.
- A renamed manuscript's version is 1 more than the higher of its own and its new name's.
- A rename gets `ERR full` just if the library is full and the new name has never been used. That comes after `ERR exists`.
- A word that starts with `version=` directly after the manuscript's name is always its version. So `RENAME a version=1` gets `ERR arguments`, and a rename to such a name has to give a version first.
- A manuscript's first `NOTES` with no version, if it's sent again after a rename, begins another manuscript under the old name.
- A phrase's first step counts like any other, and is measured from the note before the passage.
- A passage ends on a paired note. If calling the phrase's last note missing costs no more than calling it altered, shorter or longer, it's reported as missing, since ties go to the match that ends first.
- A phrase is refused if its tolerance would pay for every step to be missing, or every step to be altered. The rhythm price plays no part in that.
- A correction also withdraws a match that a better one now displaces, or could displace as more notes are typed. If that doesn't happen after all, the match is sent again.
- Correcting only a duration withdraws the match that shows it, and sends it again if it's still the best. For a phrase with rhythm, it can also bring a match, take one away, or change which is best.
- Notices are in order of position for one phrase in one manuscript, with a change's withdrawals first. There's no order between phrases or manuscripts.
- A scholar who falls behind gets the net result of the changes since, and may never hear of a match that came and went. If they read nothing for a minute while notices are backed up, their connection is reset.
- Changes that a scholar catches up on together are searched as one stretch, from the first to the last. So two corrections at opposite ends of a manuscript can take as long as searching all of it.
- When memory runs short, the connection that holds the most is reset, even if it's idle and within its quotas. That's at 11/16 of `STET_MEMORY`, less a margin of up to 16 MB. One that holds 1 MB or less is never chosen.
- Before anyone is reset, each search starts again if over 256 pages of 64 notes have been rewritten or erased since it began. So while memory stays short and scribes keep rewriting that much, a long search may not finish. Its scholar stays connected.
- The memory that an `ERASE` needs counts toward a shortage in advance, apart from half the margin, and never counts as the scribe's. It's estimated on the high side, so a scholar may be reset for an erasure that would just have fitted.
- A scholar who reconnects has to follow their phrases again, and is then sent all the current matches. They should discard the ones that they had, as they should after `UNFOLLOW` or `DROPPED`, since those will no longer be withdrawn.
- A finished manuscript can be corrected. `ERASE` reopens it, and removes nothing if it's given the number after the last note. Either way, a near match at the new end is withdrawn if more notes could displace it.
- A manuscript that was saved before there were versions starts at version 1.
- A malformed `version=n` gets `ERR number`. If a request has several faults, the wrong number of words is reported first, and then the first malformed word.
- Names are compared byte by byte, so case and the encoding of accents matter.
- Durations are shown in lowest terms. Blank lines are ignored.
- A last line with no newline isn't a request, and gets no reply.
- A connection that follows nothing is closed after an hour of silence.
