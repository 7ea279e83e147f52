// Chooses the best of each cluster of overlapping matches, once no later note could change it.

// The notes from `start` up to `end` match at this cost.
pub data Candidate { start: Size, end: Size, cost: Size } where start < end

fn Candidate.overlaps(self, other: Candidate) -> Bool { @start < other.end and other.start < @end }

// `best` is in order of position. Whatever is typed next, it's all that will ever be chosen from
// the candidates that start before `settled`.
pub data Choice { best: List<Candidate>, settled: Size }

spec fn shares_a_note(a: Candidate, b: Candidate) -> Bool {
  max(a.start, b.start) < min(a.end, b.end)
}

spec fn is_covered(candidate: Candidate, best: [Candidate]) -> Bool {
  any chosen in best {
    shares_a_note(chosen, candidate) and chosen.cost <= candidate.cost
  }
}

// Takes the cheapest candidate, drops all that overlap it, and repeats. A tie goes to the one that
// ends first, and then to the shorter, which leaves the most room for other matches.
//
// `size` notes are known. A candidate that ends after that is still being typed, and its cost is
// the least that it could come to. It may yet displace those that rank below it, so they have to
// wait, and so do the ones that they might displace in turn.
pub fn choose(take candidates: List<Candidate>, size: Size) -> Choice {
  claim result.settled <= size
  claim every chosen in result.best {
    (old candidates).has(chosen) and chosen.end <= result.settled
  }

  // Nothing waits unless a match is still being typed.
  claim if (old candidates).all(candidate => candidate.end <= size) { result.settled == size }

  // No two chosen matches overlap.
  claim every i, a in result.best {
    every j, b in result.best { i == j or not shares_a_note(a, b) }
  }

  // Nothing is passed over, except for an overlapping match that's at least as good.
  claim every candidate in old candidates {
    candidate.start >= result.settled or is_covered(candidate, result.best)
  }

  candidates.sort_by(candidate => (candidate.cost, candidate.end, -candidate.start))
  var best = List<Candidate>(), settled = size
  for at, candidate in candidates {
    invariant every chosen in best {
      every later in candidates[at..] { chosen.cost <= later.cost }
    }

    invariant every done in candidates[..at] { done.start >= settled or is_covered(done, best) }

    if best.any(chosen => chosen.overlaps(candidate)) { continue }
    if candidate.end <= settled {
      best.push(candidate)
    } else {
      settled = min(settled, candidate.start)
    }
  }

  best.sort_by(chosen => chosen.start)
  Choice { best, settled }
}
