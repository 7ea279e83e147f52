# Notes

## Open questions
- **Should durations count toward a match?** The spec's tolerance names only ornaments, missing notes and altered steps. So durations are saved and shown in notices, but cost nothing, and a phrase has none.
- **Where does a cluster end?** Here it's the best match and all that overlap it, and then the best of what's left, and so on. If chains of overlaps were one cluster, a phrase that's sung twice in a row would be reported once.
- **Should scribes sign in?** The spec has no accounts, so anyone who can connect may write to any manuscript.

## What must always hold
1. The same melody gives me the same notices, however the scribe divides it into messages.
2. The differences that a notice lists add up exactly to its cost, and that's within my tolerance.
3. A notice's alignment is true: it has each note of the passage and each note of my phrase, once and in order.
4. I get the best of each cluster and no more. My matches never overlap, and any passage within my tolerance overlaps one that costs no more than it does.
5. After a correction, I hold just the matches that I'd hold if the scribe had typed it right the first time. Only a correction withdraws a match.
6. A note that the broker has confirmed is never lost, and sending it again never adds it twice.
