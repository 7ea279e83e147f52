// Which passages of a melody a scholar should be told of. These definitions are only for claims.
// A verdict depends on the notes alone, and not on how they came to be typed.
import ./costs { cost_so_far, match_cost }
import ./notes { Note }
import ./phrases { Phrase }

pub spec type Verdict = chosen | waiting | rejected

// A phrase, and the melody that it's sought in. Unless that `is_whole`, more notes may follow.
pub spec data Reading { phrase: Phrase, melody: List<Note>, is_whole: Bool }

// The cost of the notes from `start` up to `end`. An `end` just past the melody stands for all the
// passages from `start` that are still being typed. What isn't a passage is over the tolerance.
pub spec fn Reading.cost(self, start: Int, end: Int) -> Int {
  opaque

  claim result >= 0
  claim if result <= @phrase.tolerance {
    0 <= start < end <= @melody.size + 1 and start < @melody.size
  }

  if 0 <= start < end <= @melody.size {
    match_cost(@phrase, @melody[start..end])
  } else if 0 <= start < @melody.size and end == @melody.size + 1 and not @is_whole {
    cost_so_far(@phrase, @melody[start..])
  } else {
    @phrase.tolerance + 1
  }
}

// The passage from `from` up to `to` overlaps the other and is better: it's cheaper, or else it
// ends first, or else it's shorter.
pub spec fn Reading.beats(self, from: Int, to: Int, start: Int, end: Int) -> Bool {
  (cost, other_cost) = (@cost(from, to), @cost(start, end))
  from < end
    and start < to
    and (cost < other_cost or (cost == other_cost and (to < end or (to == end and from > start))))
}

pub spec fn Reading.verdict(self, start: Int, end: Int) -> Verdict {
  opaque

  decreases (@cost(start, end), max(end, 0), max(end - start, 0), 1)
  claim result is :rejected or @cost(start, end) <= @phrase.tolerance
  claim result is not :chosen or end <= @melody.size

  if @cost(start, end) > @phrase.tolerance or @is_beaten_by(:chosen, start, end) {
    :rejected
  } else if end > @melody.size or @is_beaten_by(:waiting, start, end) {
    :waiting
  } else {
    :chosen
  }
}

pub spec fn Reading.is_beaten_by(self, verdict: Verdict, start: Int, end: Int) -> Bool {
  require @cost(start, end) <= @phrase.tolerance
  decreases (@cost(start, end), max(end, 0), max(end - start, 0), 0)

  any from in 0..end {
    any to in from + 1..=@melody.size + 1 {
      @beats(from, to, start, end) and @verdict(from, to) == verdict
    }
  }
}

// ## What follows from that

// Chosen passages never overlap each other, or one that waits.
pub proof fn chosen_excludes_others(reading: Reading, from: Int, to: Int, start: Int, end: Int) {
  require reading.verdict(from, to) is :chosen
  require max(from, start) < min(to, end), (from, to) != (start, end)
  claim reading.verdict(start, end) is :rejected
}

// Nothing waits in a finished manuscript, and an exact match never has to.
pub proof fn waits_only_for_cheaper(reading: Reading, start: Int, end: Int) {
  require end <= reading.melody.size, reading.is_whole or reading.cost(start, end) == 0
  decreases (reading.cost(start, end), max(end, 0), max(end - start, 0))
  claim reading.verdict(start, end) is not :waiting

  if reading.cost(start, end) > reading.phrase.tolerance { return }
  prove every from in 0..end {
    every to in from + 1..=reading.melody.size + 1 {
      if reading.beats(from, to, start, end) { reading.verdict(from, to) is not :waiting }
    }
  } by {
    waits_only_for_cheaper(reading, from, to)
  }
}

// In a finished manuscript, any passage within the tolerance overlaps a chosen one that costs no
// more.
pub proof fn no_match_is_overlooked(reading: Reading, start: Int, end: Int) {
  require reading.is_whole, 0 <= start < end <= reading.melody.size
  require match_cost(reading.phrase, reading.melody[start..end]) <= reading.phrase.tolerance
  claim any from in 0..end {
    any to in start + 1..=reading.melody.size {
      reading.verdict(from, to) is :chosen
        and reading.cost(from, to) <= match_cost(reading.phrase, reading.melody[start..end])
    }
  }

  waits_only_for_cheaper(reading, start, end)
}

pub proof fn passages_are_short(reading: Reading, start: Int, end: Int) {
  require reading.cost(start, end) <= reading.phrase.tolerance
  claim end - start <= reading.phrase.longest_match()

  costs.matches_are_short(reading.phrase, reading.melody[start..min(end, reading.melody.size)])
}

// A passage only waits for a chain of overlapping ones that reaches the melody's end. Each that
// ends later than the one before has to be strictly cheaper, so the cost limits the chain.
pub proof fn waits_near_the_end(reading: Reading, start: Int, end: Int) {
  require reading.verdict(start, end) is :waiting
  decreases (reading.cost(start, end), max(end, 0), max(end - start, 0))
  claim end + reading.cost(start, end) * reading.phrase.longest_match() > reading.melody.size

  prove every from in 0..end {
    every to in from + 1..=reading.melody.size + 1 {
      if reading.beats(from, to, start, end) and reading.verdict(from, to) is :waiting {
        end + reading.cost(start, end) * reading.phrase.longest_match() > reading.melody.size
      }
    }
  } by {
    waits_near_the_end(reading, from, to)
    passages_are_short(reading, from, to)
  }
}

// That bound comes from the search's own `longest_match`, so this gives one that doesn't.
pub proof fn waits_are_short(reading: Reading, start: Int, end: Int) {
  require reading.verdict(start, end) is :waiting
  claim reading.melody.size - end
    < reading.cost(start, end) * (reading.phrase.steps.size + reading.phrase.tolerance)

  waits_near_the_end(reading, start, end)
}

// The reading as it was when only `size` notes had been typed.
pub spec fn Reading.up_to(self, size: Int) -> Reading {
  require 0 <= size <= @melody.size

  Reading { phrase: @phrase, melody: @melody[..size], is_whole: false }
}

// The reading without the notes before `position`.
pub spec fn Reading.from(self, position: Int) -> Reading {
  require 0 <= position <= @melody.size

  Reading { phrase: @phrase, melody: @melody[position..], is_whole: @is_whole }
}

proof fn cost_up_to(reading: Reading, size: Int, start: Int, end: Int) {
  require 0 <= size <= reading.melody.size, start < size
  claim if end <= size {
    reading.up_to(size).cost(start, end) == reading.cost(start, end)
  }

  claim if end > size {
    reading.up_to(size).cost(start, size + 1) <= reading.cost(start, end)
  }

  if start >= 0 and size < min(end, reading.melody.size) {
    passage = reading.melody[start..min(end, reading.melody.size)]
    costs.cost_only_grows(reading.phrase, passage, size - start)
  }
}

// Once a passage is chosen or rejected, it stays so, whatever is typed next and whenever the
// manuscript is finished.
pub proof fn verdict_is_final(reading: Reading, size: Int, start: Int, end: Int) {
  spec early = reading.up_to(size)

  require 0 <= size <= reading.melody.size, start < size
  require early.verdict(start, min(end, size + 1)) is not :waiting
  decreases (reading.cost(start, end), max(end, 0), max(end - start, 0))

  claim reading.verdict(start, end) == early.verdict(start, min(end, size + 1))

  cost_up_to(reading, size, start, end)
  if reading.cost(start, end) > reading.phrase.tolerance { return }

  if early.verdict(start, min(end, size + 1)) is :chosen {
    prove every from in 0..end {
      every to in from + 1..=reading.melody.size + 1 {
        if reading.beats(from, to, start, end) { reading.verdict(from, to) is :rejected }
      }
    } by {
      // Each rival was already better then, so it had been rejected.
      prove early.beats(from, min(to, size + 1), start, end)
      verdict_is_final(reading, size, from, to)
    }
  } else {
    prove every from in 0..end {
      every to in from + 1..=size + 1 {
        if early.beats(from, to, start, min(end, size + 1)) and early.verdict(from, to) is :chosen {
          reading.is_beaten_by(:chosen, start, end)
        }
      }
    } by {
      verdict_is_final(reading, size, from, to)
    }
  }
}

// No passage that's chosen or waiting has notes on both sides of this position.
pub spec fn Reading.is_clear_at(self, position: Int) -> Bool {
  every start in 0..position {
    every end in position + 1..=@melody.size + 1 { @verdict(start, end) is :rejected }
  }
}

// The notes before a clear position make no difference to the passages after it.
pub proof fn earlier_notes_are_ignored(reading: Reading, position: Int, start: Int, end: Int) {
  spec rest = reading.from(position)

  require 0 <= position <= reading.melody.size, position <= start, reading.is_clear_at(position)
  decreases (reading.cost(start, end), max(end, 0), max(end - start, 0))

  claim reading.verdict(start, end) == rest.verdict(start - position, end - position)

  if reading.cost(start, end) > reading.phrase.tolerance { return }

  prove every from in 0..end {
    every to in from + 1..=reading.melody.size + 1 {
      if reading.beats(from, to, start, end) and reading.verdict(from, to) is not :rejected {
        rest.is_beaten_by(reading.verdict(from, to), start - position, end - position)
      }
    }
  } by {
    earlier_notes_are_ignored(reading, position, from, to)
  }

  prove every from in 0..end - position {
    every to in from + 1..=rest.melody.size + 1 {
      if rest.beats(from, to, start - position, end - position) {
        reading.is_beaten_by(rest.verdict(from, to), start, end)
      }
    }
  } by {
    earlier_notes_are_ignored(reading, position, from + position, to + position)
  }
}
