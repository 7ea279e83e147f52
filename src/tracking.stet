// Keeps a phrase's matches in one manuscript up to date, by searching again around what changed.
//
// Two facts make that safe. A note can't affect a match that starts more than `reach` notes before
// it. And a search that begins outside every match, whether certain or waiting, finds the same
// matches from there on. They're `change_is_out_of_reach` and `verdicts.earlier_notes_are_ignored`.
import ./clusters { Candidate, Choice }
import ./costs { match_cost }
import ./notes { Note }
import ./phrases { Phrase }
import ./search { is_right_choice, search }
import ./verdicts { Reading }

part proofs/tracking

// A match keeps its notes, so that a correction inside it is noticed even if it still matches.
pub data Match { start: Size, notes: List<Note> }

pub fn Match.end(self) -> Size { @start + @notes.size }

// Only the notes from `start` up to `end` may differ from last time. If the manuscript's size or
// `is_finished` changed, `end` is its size.
pub data Change { start: Size, end: Size, size: Size, is_finished: Bool } where start <= end <= size

// The matches that were held at `first..last` are to be replaced with `matches`.
pub data Update { first: Size, last: Size, matches: List<Match> }

// What to tell the scholar about an update. Both lists are in order of position.
pub data News { withdrawn: List<Match>, found: List<Match> }

pub data TooManyMatches {}

// A match can be displaced by an overlapping one that ends later, which frees or displaces another
// in turn. But each of those has to be strictly cheaper, so the tolerance limits the chain.
fn reach(phrase: Phrase) -> Size { (phrase.tolerance + 1) * phrase.longest_match() }

pub spec fn are_in_order(matches: [Match]) -> Bool {
  every j in 0..matches.size {
    every i in 0..j { matches[i].start < matches[j].start }
  }
}

// `matches` has just the chosen passages that start from `from` up to `to`, in order, and each has
// the notes that the melody has there.
spec fn has_chosen_between(reading: Reading, matches: [Match], from: Int, to: Int) -> Bool {
  (every it in matches {
    from <= it.start < to
      and it.start + it.notes.size <= reading.melody.size
      and reading.verdict(it.start, it.start + it.notes.size) is :chosen
      and it.notes == reading.melody[it.start..it.start + it.notes.size]
  })
    and are_in_order(matches)
    and every start in from..to {
      every end in 0..=reading.melody.size {
        if reading.verdict(start, end) is :chosen {
          matches.any(it => it.start == start and it.start + it.notes.size == end)
        }
      }
    }
}

// These are the matches that a scholar should hold.
pub spec fn are_right_matches(reading: Reading, matches: [Match]) -> Bool {
  has_chosen_between(reading, matches, 0, reading.melody.size)
}

pub spec fn Update.fits(self, held: [Match]) -> Bool { @first <= @last <= held.size }

pub spec fn Update.applied_to(self, held: [Match]) -> [Match] {
  require @fits(held)

  held[..@first] + @matches + held[@last..]
}

pub spec fn Update.makes_right(self, reading: Reading, held: [Match]) -> Bool {
  @fits(held) and are_right_matches(reading, @applied_to(held))
}

// A melody has only one right list of matches, so it doesn't matter how it was typed or corrected.
pub proof fn same_melody_same_matches(reading: Reading, matches: [Match], others: [Match]) {
  require are_right_matches(reading, matches), are_right_matches(reading, others)
  claim matches == others

  prove every it in matches { others.has(it) }
}

// Typing more notes, or finishing the manuscript, never takes a match away.
pub proof fn more_notes_withdraw_nothing(
  reading: Reading,
  size: Int,
  earlier: [Match],
  later: [Match],
) {
  require 0 <= size <= reading.melody.size
  require are_right_matches(reading.up_to(size), earlier), are_right_matches(reading, later)
  claim every it in earlier { later.has(it) } by {
    verdicts.verdict_is_final(reading, size, it.start, it.start + it.notes.size)
  }
}

// The news is just the difference between two lists of matches, with each match once and in order.
pub spec fn News.is_difference(self, was: [Match], now: [Match]) -> Bool {
  are_in_order(@withdrawn) and are_in_order(@found) and every it: Match {
    @withdrawn.has(it) == (was.has(it) and not now.has(it))
      and @found.has(it) == (now.has(it) and not was.has(it))
  }
}

pub spec fn are_within_tolerance(phrase: Phrase, matches: [Match]) -> Bool {
  every it in matches { match_cost(phrase, it.notes) <= phrase.tolerance }
}

// A manuscript's melody as it was at the last rescan, and as it is now.
pub spec data Melodies { was: List<Note>, was_finished: Bool, now: List<Note> }

// The change covers all that differs between the two.
pub spec fn Change.describes(self, melodies: Melodies) -> Bool {
  (was, now) = (melodies.was, melodies.now)
  now.size == @size
    and @start <= was.size
    and was[..@start] == now[..@start]
    and (@end == @size
      or (was.size == @size
        and was[@end..] == now[@end..]
        and melodies.was_finished == @is_finished))
}

// To a proof, this is none if the call doesn't return.
fn answer_of(read: fn(Size, Size) -> List<Note>, start: Size, end: Size) -> List<Note>? {
  read(start, end)
}

pub spec fn is_true_account(
  phrase: Phrase,
  held: [Match],
  change: Change,
  melodies: Melodies,
  read: fn(Size, Size) -> List<Note>,
) -> Bool {
  change.describes(melodies)
    and are_right_matches(
      Reading { phrase, melody: melodies.was, is_whole: melodies.was_finished },
      held,
    )
    and every start in 0..=change.size {
      every end in start..=change.size {
        if answer_of(read, start, end) is some(notes) { notes == melodies.now[start..end] }
      }
    }
}

// `held` is the matches from before the change, in order. `read` returns the manuscript's notes
// between two positions, and is asked for about `batch_size` at a time.
pub fn rescan(
  phrase: Phrase,
  held: [Match],
  change: Change,
  read: fn(Size, Size) -> List<Note>,
  max_matches: Size,
  batch_size: Size = 256,
) -> Update {
  require batch_size > 0
  claim if succeeds { are_within_tolerance(phrase, result.matches) }

  // If the matches were right before the change, then they're right once the update is applied.
  claim every melodies: Melodies {
    if succeeds and is_true_account(phrase, held, change, melodies, read) {
      result.makes_right(
        Reading { phrase, melody: melodies.now, is_whole: change.is_finished },
        held,
      )
    }
  }

  var start: Size = max(change.start - reach(phrase), 0)
  first = held.partition_point(it => it.start < start)
  if held[..first].last() is some(kept) { start = max(start, kept.end()) }

  prove every melodies: Melodies {
    if is_true_account(phrase, held, change, melodies, read) {
      start <= change.start
        and is_done_up_to(reading_now(phrase, change, melodies), held[..first], start)
    }
  } by {
    earlier_matches_stay(phrase, held, change, melodies, first, start)
  }

  var matches = List<Match>(), end = change.start
  loop {
    decreases change.size - end
    invariant are_within_tolerance(phrase, matches)
    invariant every melodies: Melodies {
      if is_true_account(phrase, held, change, melodies, read) {
        start <= end <= change.size
          and is_done_up_to(reading_now(phrase, change, melodies), held[..first] + matches, start)
      }
    }

    end = min(end + batch_size, change.size)
    is_at_end = end == change.size
    melody = read(start, end)
    choice = search(phrase, melody, is_at_end and change.is_finished)
    spec earlier_matches = matches
    for at, chosen in choice.best {
      invariant are_copied(matches[earlier_matches.size..], choice.best[..at], melody, start)

      matches.push(Match { start: start + chosen.start, notes: melody[chosen.start..chosen.end] })
    }

    prove every melodies: Melodies {
      if is_true_account(phrase, held, change, melodies, read) {
        is_done_up_to(
          reading_now(phrase, change, melodies),
          held[..first] + matches,
          start + choice.settled,
        )
          and (not is_at_end
            or are_right_matches(reading_now(phrase, change, melodies), held[..first] + matches))
      }
    } by {
      prove melody == melodies.now[start..end]
      prove held[..first] + matches
        == held[..first] + earlier_matches + matches[earlier_matches.size..]
      batch_is_right(
        reading_now(phrase, change, melodies),
        held[..first] + earlier_matches,
        matches[earlier_matches.size..],
        start,
        end,
        choice,
      )
    }

    if matches.size > max_matches { fail TooManyMatches {} }
    if is_at_end { return Update { first, last: held.size, matches } }

    // Past the change, the old search agrees with this one from any point that's outside its
    // matches. That's unless it was still waiting there, as it may have been near the end.
    start += choice.settled
    last = held.partition_point(it => it.start < start)
    is_inside_old_match = held[..last].last() is some(earlier) and earlier.end() > start
    if change.end <= start <= change.size - reach(phrase) and not is_inside_old_match {
      prove every melodies: Melodies {
        if is_true_account(phrase, held, change, melodies, read) {
          are_right_matches(
            reading_now(phrase, change, melodies),
            held[..first] + matches + held[last..],
          )
        }
      } by {
        later_matches_stay(phrase, held, change, melodies, held[..first] + matches, last, start)
      }

      return Update { first, last, matches }
    }
  }
}

// Turns an update of `held` into one that gives the same matches in place of all of `replaced`.
pub fn Update.moved(self, held: [Match], replaced: [Match]) -> Update {
  Update { first: 0, last: replaced.size, matches: held[..@first] + @matches + held[@last..] }
}

pub fn apply(edit held: List<Match>, update: Update) -> News {
  require update.first <= update.last <= held.size
  claim held == update.applied_to(old held)

  // The scholar hears of each match that went or came, and nothing is sent needlessly.
  claim if are_in_order(old held) and are_in_order(held) { result.is_difference(old held, held) }

  replaced = held[update.first..update.last]
  news = News {
    withdrawn: without(replaced, update.matches),
    found: without(update.matches, replaced),
  }

  later = held.split_off(update.last)
  held.truncate(update.first)
  held.extend(update.matches)
  held.append(later)
  news
}

fn without(matches: [Match], others: [Match]) -> List<Match> {
  claim every it: Match { result.has(it) == (matches.has(it) and not others.has(it)) }
  claim if are_in_order(matches) { are_in_order(result) }

  excluded = Set.of(others)
  matches.filter(it => not excluded.has(it))
}
