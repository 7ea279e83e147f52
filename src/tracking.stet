// Keeps a phrase's matches in one manuscript up to date, by searching again around what changed.
//
// Two facts make that safe. A note can't affect a match that starts more than `reach` notes before
// it. And a search that begins anywhere outside a match finds the same matches from there on.
import ./notes { Note }
import ./phrases { Phrase }
import ./search { search }

// A match keeps its notes, so that a correction inside it is noticed even if it still matches.
pub data Match { start: Size, notes: List<Note> }

pub fn Match.end(self) -> Size { @start + @notes.size }

// Only the notes from `start` up to `end` may differ from last time. If the manuscript's size or
// `is_finished` changed, `end` is its size.
pub data Change { start: Size, end: Size, size: Size, is_finished: Bool } where start <= end <= size

// The matches that were held at `first..last` are to be replaced with `matches`.
pub data Update { first: Size, last: Size, matches: List<Match> }

// What to tell the scholar about an update. Both lists are in order of position.
pub data News { withdrawn: List<Match>, found: List<Match> }

pub data TooManyMatches {}

// A match can be displaced by an overlapping one that ends later, which frees or displaces another
// in turn. But each of those has to be strictly cheaper, so the tolerance limits the chain.
fn reach(phrase: Phrase) -> Size { (phrase.tolerance + 1) * phrase.longest_match() }

// `held` is the matches from before the change, in order. `read` returns the manuscript's notes
// between two positions, and is asked for about `batch_size` at a time.
pub fn rescan(
  phrase: Phrase,
  held: [Match],
  change: Change,
  read: fn(Size, Size) -> List<Note>,
  max_matches: Size,
  batch_size: Size = 256,
) -> Update {
  var start: Size = max(change.start - reach(phrase), 0)
  first = held.partition_point(it => it.start < start)
  if held[..first].last() is some(kept) { start = max(start, kept.end()) }

  var matches = List<Match>(), end = change.start
  loop {
    end = min(end + batch_size, change.size)
    is_at_end = end == change.size
    melody = read(start, end)
    choice = search(phrase, melody, is_at_end and change.is_finished)
    for chosen in choice.best {
      matches.push(Match { start: start + chosen.start, notes: melody[chosen.start..chosen.end] })
    }

    if matches.size > max_matches { fail TooManyMatches {} }
    if is_at_end { return Update { first, last: held.size, matches } }

    // Past the change, the old search agrees with this one from any point that's outside its
    // matches. That's unless it was still waiting there, as it may have been near the end.
    start += choice.settled
    last = held.partition_point(it => it.start < start)
    is_inside_old_match = held[..last].last() is some(earlier) and earlier.end() > start
    if change.end <= start <= change.size - reach(phrase) and not is_inside_old_match {
      return Update { first, last, matches }
    }
  }
}

pub fn apply(edit held: List<Match>, update: Update) -> News {
  require update.first <= update.last <= held.size

  // The scholar hears of each match that went or came, and nothing is sent needlessly.
  claim every it in old held { held.has(it) or result.withdrawn.has(it) }
  claim every it in held { (old held).has(it) or result.found.has(it) }
  claim every it in result.withdrawn { (old held).has(it) and not update.matches.has(it) }
  claim every it in result.found {
    held.has(it) and not (old held)[update.first..update.last].has(it)
  }

  replaced = held[update.first..update.last]
  news = News {
    withdrawn: without(replaced, update.matches),
    found: without(update.matches, replaced),
  }

  later = held.split_off(update.last)
  held.truncate(update.first)
  held.extend(update.matches)
  held.append(later)
  news
}

fn without(matches: [Match], others: [Match]) -> List<Match> {
  excluded = Set.of(others)
  matches.filter(it => not excluded.has(it))
}
