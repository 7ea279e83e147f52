// Why `rescan` leaves just the right matches.
part of tracking

spec fn reading_before(phrase: Phrase, melodies: Melodies) -> Reading {
  Reading { phrase, melody: melodies.was, is_whole: melodies.was_finished }
}

spec fn reading_now(phrase: Phrase, change: Change, melodies: Melodies) -> Reading {
  Reading { phrase, melody: melodies.now, is_whole: change.is_finished }
}

// `matches` is right as far as `position`, and a search can begin there.
spec fn is_done_up_to(reading: Reading, matches: [Match], position: Int) -> Bool {
  has_chosen_between(reading, matches, 0, position) and reading.is_clear_at(position)
}

spec fn are_copied(matches: [Match], best: [Candidate], melody: [Note], offset: Int) -> Bool {
  matches.size == best.size and every i in 0..best.size {
    best[i].end <= melody.size
      and matches[i].start == offset + best[i].start
      and matches[i].notes == melody[best[i].start..best[i].end]
  }
}

proof fn nothing_waits_out_of_reach(reading: Reading, start: Int, end: Int) {
  require start + reach(reading.phrase) <= reading.melody.size
  claim reading.verdict(start, end) is not :waiting

  if reading.verdict(start, end) is :waiting {
    verdicts.waits_near_the_end(reading, start, end)
    verdicts.passages_are_short(reading, start, end)
  }
}

proof fn change_is_out_of_reach(
  phrase: Phrase,
  change: Change,
  melodies: Melodies,
  start: Int,
  end: Int,
) {
  spec was = reading_before(phrase, melodies)
  spec now = reading_now(phrase, change, melodies)

  require change.describes(melodies), start + reach(phrase) <= change.start

  claim now.verdict(start, end) == was.verdict(start, end)
  claim now.verdict(start, end) is not :waiting
  claim now.verdict(start, end) is :rejected or end <= change.start

  // Both melodies go on from the same beginning, in which the verdict was already final.
  prove was.up_to(change.start) == now.up_to(change.start)
  nothing_waits_out_of_reach(now.up_to(change.start), start, min(end, change.start + 1))
  verdicts.verdict_is_final(was, change.start, start, end)
  verdicts.verdict_is_final(now, change.start, start, end)
}

proof fn earlier_matches_stay(
  phrase: Phrase,
  held: [Match],
  change: Change,
  melodies: Melodies,
  first: Int,
  position: Int,
) {
  spec was = reading_before(phrase, melodies)
  spec now = reading_now(phrase, change, melodies)
  spec limit = max(change.start - reach(phrase), 0)

  require change.describes(melodies), are_right_matches(was, held)
  require 0 <= first <= held.size,
    every i in 0..held.size { (i < first) == (held[i].start < limit) }
  require position
    == if first == 0 {
      limit
    } else {
      max(limit, held[first - 1].start + held[first - 1].notes.size)
    }

  claim position <= change.start and is_done_up_to(now, held[..first], position)

  prove every start in 0..limit {
    every end in 0..=max(was.melody.size, now.melody.size) + 1 {
      now.verdict(start, end) == was.verdict(start, end)
        and now.verdict(start, end) is not :waiting
        and (now.verdict(start, end) is :rejected or end <= change.start)
    }
  } by {
    change_is_out_of_reach(phrase, change, melodies, start, end)
  }

  prove has_chosen_between(now, held[..first], 0, limit)
}

// A search of the notes from `position` up to `stop` gives the verdicts that the whole melody has.
proof fn batch_is_right(
  reading: Reading,
  done: [Match],
  added: [Match],
  position: Int,
  stop: Int,
  choice: Choice,
) {
  spec size = reading.melody.size
  spec batch = Reading {
    phrase: reading.phrase,
    melody: reading.melody[position..stop],
    is_whole: stop == size and reading.is_whole,
  }

  require 0 <= position <= stop <= size, is_done_up_to(reading, done, position)
  require is_right_choice(batch, choice), are_copied(added, choice.best, batch.melody, position)

  claim position + choice.settled <= stop
  claim is_done_up_to(reading, done + added, position + choice.settled)
  claim stop < size or are_right_matches(reading, done + added)

  reached = position + choice.settled
  prove choice.settled <= batch.melody.size
  prove batch
    == if stop == size {
      reading.from(position)
    } else {
      reading.from(position).up_to(stop - position)
    }

  prove every start in position..(if stop == size { size } else { reached }) {
    every end in 0..=size + 1 {
      reading.verdict(start, end) == batch.verdict(start - position, min(end, stop + 1) - position)
    }
  } by {
    verdicts.earlier_notes_are_ignored(reading, position, start, end)
    if stop < size {
      verdicts.verdict_is_final(
        reading.from(position),
        stop - position,
        start - position,
        end - position,
      )
    }
  }

  prove has_chosen_between(reading, added, position, reached)
}

proof fn later_matches_stay(
  phrase: Phrase,
  held: [Match],
  change: Change,
  melodies: Melodies,
  done: [Match],
  last: Int,
  position: Int,
) {
  spec was = reading_before(phrase, melodies)
  spec now = reading_now(phrase, change, melodies)

  require change.describes(melodies),
    are_right_matches(was, held),
    is_done_up_to(now, done, position)
  require change.end <= position <= change.size - reach(phrase)
  require 0 <= last <= held.size,
    every i in 0..held.size { (i < last) == (held[i].start < position) }
  require last == 0 or held[last - 1].start + held[last - 1].notes.size <= position

  claim are_right_matches(now, done + held[last..])

  prove was.from(position) == now.from(position)
  prove every start in 0..position {
    every end in position + 1..=change.size + 1 { was.verdict(start, end) is :rejected }
  } by {
    nothing_waits_out_of_reach(was, start, end)

    // A match that reached past `position` would overlap the last one that was held before it.
    if last > 0 and start <= held[last - 1].start and was.verdict(start, end) is :chosen {
      verdicts.chosen_excludes_others(
        was,
        held[last - 1].start,
        held[last - 1].start + held[last - 1].notes.size,
        start,
        end,
      )
    }
  }

  prove every start in position..change.size {
    every end in 0..=change.size { now.verdict(start, end) == was.verdict(start, end) }
  } by {
    // Both melodies are clear here, and have the same notes from here on.
    verdicts.earlier_notes_are_ignored(now, position, start, end)
    verdicts.earlier_notes_are_ignored(was, position, start, end)
  }
}
