// Which passages of a melody a scholar should be told of. These definitions are only for claims.
// A verdict depends on the notes alone, and not on how they came to be typed.
import ./costs { cost_so_far, match_cost }
import ./notes { Note }
import ./phrases { Phrase }

pub spec type Verdict = chosen | waiting | rejected

// A phrase, and the melody that it's sought in. Unless that `is_whole`, more notes may follow.
pub spec data Reading { phrase: Phrase, melody: List<Note>, is_whole: Bool }

// The cost of the notes from `start` up to `end`. An `end` just past the melody stands for all the
// passages from `start` that are still being typed. What isn't a passage is over the tolerance.
pub spec fn Reading.cost(self, start: Int, end: Int) -> Int {
  opaque

  claim result >= 0
  claim if result <= @phrase.tolerance {
    0 <= start < end <= @melody.size + 1 and start < @melody.size
  }

  if 0 <= start < end <= @melody.size {
    match_cost(@phrase, @melody[start..end])
  } else if 0 <= start < @melody.size and end == @melody.size + 1 and not @is_whole {
    cost_so_far(@phrase, @melody[start..])
  } else {
    @phrase.tolerance + 1
  }
}

// The passage from `from` up to `to` overlaps the other and is better: it's cheaper, or else it
// ends first, or else it's shorter.
pub spec fn Reading.beats(self, from: Int, to: Int, start: Int, end: Int) -> Bool {
  (cost, other_cost) = (@cost(from, to), @cost(start, end))
  from < end
    and start < to
    and (cost < other_cost or (cost == other_cost and (to < end or (to == end and from > start))))
}

pub spec fn Reading.verdict(self, start: Int, end: Int) -> Verdict {
  opaque

  decreases (@cost(start, end), max(end, 0), max(end - start, 0), 1)
  claim result is :rejected or @cost(start, end) <= @phrase.tolerance

  if @cost(start, end) > @phrase.tolerance or @is_beaten_by(:chosen, start, end) {
    :rejected
  } else if end > @melody.size or @is_beaten_by(:waiting, start, end) {
    :waiting
  } else {
    :chosen
  }
}

pub spec fn Reading.is_beaten_by(self, verdict: Verdict, start: Int, end: Int) -> Bool {
  require @cost(start, end) <= @phrase.tolerance
  decreases (@cost(start, end), max(end, 0), max(end - start, 0), 0)

  any from in 0..end {
    any to in from + 1..=@melody.size + 1 {
      @beats(from, to, start, end) and @verdict(from, to) == verdict
    }
  }
}
