// Chooses the best of each cluster of overlapping matches, once no later note could change it.

// The notes from `start` up to `end` match at this cost.
pub data Candidate { start: Size, end: Size, cost: Size } where start < end

fn Candidate.overlaps(self, other: Candidate) -> Bool { @start < other.end and other.start < @end }

// `best` is in order of position. Whatever is typed next, it's all that will ever be chosen from
// the candidates that start before `settled`. `waiting` has those that could still go either way.
pub data Choice { best: List<Candidate>, settled: Size, waiting: ProofOnly<List<Candidate>> }

spec fn shares_a_note(a: Candidate, b: Candidate) -> Bool {
  max(a.start, b.start) < min(a.end, b.end)
}

spec fn is_covered(candidate: Candidate, best: [Candidate]) -> Bool {
  any chosen in best {
    shares_a_note(chosen, candidate) and chosen.cost <= candidate.cost
  }
}

// The cheaper is better, then the one that ends first, and then the shorter.
spec fn is_better(a: Candidate, b: Candidate) -> Bool {
  if a.cost != b.cost { return a.cost < b.cost }
  if a.end != b.end { a.end < b.end } else { a.end - a.start < b.end - b.start }
}

pub spec fn is_beaten(candidate: Candidate, rivals: [Candidate]) -> Bool {
  any rival in rivals {
    shares_a_note(rival, candidate) and is_better(rival, candidate)
  }
}

// A candidate is dropped if a chosen one beats it. Otherwise it waits if it's still being typed or
// a waiting one beats it, and otherwise it's chosen.
pub spec fn is_judged_rightly(
  candidate: Candidate,
  best: [Candidate],
  waiting: [Candidate],
  size: Int,
) -> Bool {
  is_dropped = is_beaten(candidate, best)
  is_in_doubt = candidate.end > size or is_beaten(candidate, waiting)
  waiting.has(candidate) == (not is_dropped and is_in_doubt)
    and best.has(candidate) == (not is_dropped and not is_in_doubt)
}

// Takes the cheapest candidate, drops all that overlap it, and repeats. A tie goes to the one that
// ends first, and then to the shorter, which leaves the most room for other matches.
//
// `size` notes are known. A candidate that ends after that is still being typed, and its cost is
// the least that it could come to. It may yet displace those that rank below it, so they have to
// wait, and so do the ones that they might displace in turn.
pub fn choose(take candidates: List<Candidate>, size: Size) -> Choice {
  claim result.settled <= size
  claim every chosen in result.best {
    (old candidates).has(chosen) and chosen.end <= result.settled
  }

  // Nothing waits unless a match is still being typed.
  claim if (old candidates).all(candidate => candidate.end <= size) { result.settled == size }

  // Each candidate gets the one verdict that the rules allow, and only what waits is unsettled.
  claim every candidate in old candidates {
    is_judged_rightly(candidate, result.best, result.waiting, size)
  }

  claim every it in result.waiting { (old candidates).has(it) and it.start >= result.settled }
  claim result.settled == size or result.waiting.any(it => it.start == result.settled)

  // The chosen matches are in order of position, and each ends before the next starts.
  claim every j in 0..result.best.size {
    every i in 0..j { result.best[i].end <= result.best[j].start }
  }

  // Nothing is passed over, except for an overlapping match that's at least as good.
  claim every candidate in old candidates {
    candidate.start >= result.settled or is_covered(candidate, result.best)
  }

  candidates.sort_by(candidate => (candidate.cost, candidate.end, -candidate.start))
  var best = List<Candidate>(), settled = size
  spec var waiting = List<Candidate>()
  for at, candidate in candidates {
    invariant every done in candidates[..at] { is_judged_rightly(done, best, waiting, size) }
    invariant every i, a in best {
      every j, b in best { i == j or not shares_a_note(a, b) }
    }

    invariant every it in best { candidates[..at].has(it) and it.end <= settled }
    invariant every it in waiting { candidates[..at].has(it) and it.start >= settled }
    invariant settled <= size and (settled == size or waiting.any(it => it.start == settled))
    invariant every note in settled..size { waiting.any(it => it.start <= note < it.end) }

    invariant every done in candidates[..at] { done.start >= settled or is_covered(done, best) }

    prove every done in candidates[..at] { done == candidate or is_better(done, candidate) }
    if best.any(chosen => chosen.overlaps(candidate)) { continue }
    if candidate.end <= settled {
      best.push(candidate)
    } else {
      prove candidate.end > size or waiting.any(it => it.start <= candidate.end - 1 < it.end)
      spec waiting = waiting + [candidate]
      settled = min(settled, candidate.start)
    }
  }

  best.sort_by(chosen => chosen.start)
  prove every i, a in best {
    every j, b in best { i == j or not shares_a_note(a, b) }
  }

  Choice { best, settled, waiting: proof_only(waiting) }
}
