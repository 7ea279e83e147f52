// The phrases that one connection follows, and the matches that it has been sent.
import ./library { Library, nothing_yet }
import ./names { Name }
import ./phrases { Phrase }
import ./refusal { Refusal }
import ./shelves { Shelves }
import ./tracking {
  are_in_order, are_right_matches, are_within_tolerance, Match, News, TooManyMatches, Update,
}

const max_phrases = 64

type Subscription {
  phrase: Phrase,
  revision: Int = 0,  // the revision of the library that `matches` is right for
  shelves: Frozen<Shelves> = Frozen.of(Shelves()),  // the library's, at that revision
  matches: Map<Name, List<Match>> = Map(),
  match_count: Size = 0,
}
  claim every _, held in @matches { are_within_tolerance(@phrase, held) }

pub type Following { subscriptions: Map<Name, Subscription> = Map(), max_matches: Size }

// What brings one phrase's matches up to a revision of the library. A renamed manuscript's update
// is to the matches that are held under its former name.
pub type Findings {
  revision: Int,
  shelves: Frozen<Shelves>,
  updates: List<(Name, Update)>,
  match_count: Size,
}

pub spec fn Findings.are_for(self, phrase: Phrase) -> Bool {
  every (_, update) in @updates { are_within_tolerance(phrase, update.matches) }
}

// The matches that the scholar has been told of.
pub spec fn Following.held(self, name: Name, manuscript: Name) -> [Match] {
  subscription = @subscriptions.get(name) else return []
  subscription.held(manuscript)
}

spec fn Subscription.held(self, manuscript: Name) -> [Match] { @matches.get(manuscript) else [] }

// In every manuscript of this library, the scholar holds just the right matches for this phrase.
pub spec fn Following.is_up_to_date(self, name: Name, library: Library) -> Bool {
  @subscriptions.get(name) is some(it)
    and it.revision == library.revision
    and identical(it.shelves.value, library.shelves)
    and every manuscript: Name {
      are_right_matches(library.reading(it.phrase, manuscript), @held(name, manuscript))
    }
}

// Each update would make its manuscript's matches right, and the rest are right already.
pub spec fn Findings.are_right(self, following: Following, name: Name, library: Library) -> Bool {
  subscription = following.subscriptions.get(name) else return false
  @revision == library.revision
    and identical(@shelves.value, library.shelves)
    and are_right_updates(subscription, library, @updates)
    and every manuscript: Name {
      has_update(@updates, manuscript)
        or are_right_matches(
          library.reading(subscription.phrase, manuscript),
          following.held(name, manuscript),
        )
    }
}

spec fn are_distinct(updates: [(Name, Update)]) -> Bool {
  every j in 0..updates.size {
    every i in 0..j { updates[i].0 != updates[j].0 }
  }
}

spec fn tells(news: News, was: [Match], now: [Match]) -> Bool {
  if are_in_order(was) and are_in_order(now) { news.is_difference(was, now) } else { true }
}

spec fn has_update(updates: [(Name, Update)], manuscript: Name) -> Bool {
  updates.any(it => it.0 == manuscript)
}

spec fn Subscription.held_before_rename(self, shelves: Shelves, manuscript: Name) -> [Match] {
  @held(shelves.former_name(@shelves, manuscript))
}

// `moved` does to its own name's matches what `found` does to its former name's.
spec fn Subscription.is_moved(
  self,
  shelves: Shelves,
  found: (Name, Update),
  moved: (Name, Update),
) -> Bool {
  (held, former) = (@held(found.0), @held_before_rename(shelves, found.0))
  moved.0 == found.0
    and (if found.1.fits(former) {
      moved.1.fits(held) and moved.1.applied_to(held) == found.1.applied_to(former)
    })
    and if are_within_tolerance(@phrase, found.1.matches) {
      are_within_tolerance(@phrase, moved.1.matches)
    }
}

spec fn are_right_updates(
  subscription: Subscription,
  library: Library,
  updates: [(Name, Update)],
) -> Bool {
  are_distinct(updates) and every (manuscript, update) in updates {
    update.makes_right(
      library.reading(subscription.phrase, manuscript),
      subscription.held_before_rename(library.shelves, manuscript),
    )
  }
}

spec fn Following.can_catch_up(self, name: Name, earlier: Library, library: Library) -> Bool {
  earlier.is_valid()
    and library.is_valid()
    and library.follows(earlier)
    and @is_up_to_date(name, earlier)
}

spec fn Following.differs_only_in(self, earlier: Following, name: Name) -> Bool {
  every other: Name {
    other == name or identical(@subscriptions.get(other), earlier.subscriptions.get(other))
  }
}

// A connection has to remember each match in order to withdraw it, so their number is limited. Each
// phrase has its own quota. If they shared one, which of them was dropped would depend on how the
// scribes divided their notes.
pub fn Following.new(max_matches: Size = 100_000) -> Following { Following { max_matches } }

pub fn Following.follow(edit self, name: Name, phrase: Phrase) {
  claim if succeeds {
    @is_up_to_date(name, nothing_yet()) and @phrase(name) == phrase
  }

  claim @differs_only_in(old self, name)
  claim if fails { identical(self, old self) }

  if @subscriptions.has(name) { fail Refusal.exists }
  if @subscriptions.size >= max_phrases { fail Refusal.full }
  @subscriptions[name] = Subscription { phrase }
}

// Returns false if no such phrase was followed.
pub fn Following.unfollow(edit self, name: Name) -> Bool {
  claim @differs_only_in(old self, name) and not @subscriptions.has(name)

  @subscriptions.swap_remove(name) is not none
}

fn Following.subscription(self, name: Name) -> read Subscription {
  @subscriptions.get(name) else panic("the phrase is followed")
}

fn Subscription.matches_in(self, manuscript: Name) -> [Match] {
  if @matches.get(manuscript) is some(held) { held[..] } else { [] }
}

pub fn Following.phrase(self, name: Name) -> read Phrase { @subscription(name).phrase }

// The phrase hasn't been sought yet.
pub fn Following.is_new(self, name: Name) -> Bool { @subscription(name).revision == 0 }

// Returns none if nothing is followed.
pub fn Following.oldest_revision(self) -> Int? { @subscriptions.map((_, it) => it.revision).min() }

pub fn Following.names_behind(self, revision: Int) -> List<Name> {
  @subscriptions.keys().filter(name => @subscription(name).revision < revision)
}

// Searches what has changed. This is the slow part, and it changes nothing.
pub fn Following.look(self, name: Name, library: Library) -> Findings {
  claim terminates
  claim if succeeds { result.are_for(@phrase(name)) }
  claim every earlier: Library {
    if succeeds and @can_catch_up(name, earlier, library) { result.are_right(self, name, library) }
  }

  subscription = @subscription(name)
  var updates = List<(Name, Update)>(), match_count = subscription.match_count, found = 0
  changes = library.changes_since(subscription.revision)
  for manuscript, change in changes {
    invariant every (done, _) in updates { not _rest.has(done) }
    invariant every earlier: Library {
      if @can_catch_up(name, earlier, library) {
        are_right_updates(subscription, library, updates) and every other: Name {
          _rest.has(other)
            or has_update(updates, other)
            or are_right_matches(library.reading(subscription.phrase, other), @held(name, other))
        }
      }
    }

    // A renamed manuscript isn't searched afresh. It starts from its former name's matches.
    former = library.shelves.former_name(subscription.shelves, manuscript)
    update = tracking.rescan(
      subscription.phrase,
      subscription.matches_in(former),
      change,
      (start, end) => library.notes(manuscript, start, end),
      @max_matches - found,
    )

    prove every earlier: Library {
      if @can_catch_up(name, earlier, library) {
        update.makes_right(library.reading(subscription.phrase, manuscript), @held(name, former))
      }
    } by {
      melodies = library.melodies_since(earlier, manuscript)
      prove library.has_changed_by(earlier, manuscript, change)
      prove change.describes(melodies)
      prove every start in 0..=change.size {
        every end in start..=change.size {
          if library.notes(manuscript, start, end) returns notes {
            notes == melodies.now[start..end]
          }
        }
      }

      prove are_right_matches(earlier.reading(subscription.phrase, former), @held(name, former))
    }

    found += update.matches.size
    match_count = match_count - (update.last - update.first) + update.matches.size
    has_moves = former != manuscript
      and (subscription.matches.has(former) or subscription.matches.has(manuscript))
    if has_moves or update.first < update.last or not update.matches.is_empty() {
      updates.push((manuscript, update))
    }
  }

  if match_count > @max_matches { fail TooManyMatches {} }
  Findings {
    revision: library.revision,
    shelves: Frozen.of(copy library.shelves),
    updates,
    match_count,
  }
}

// About how much memory `accept` needs. It makes two copies of each match that comes or goes.
pub fn Following.bytes_to_accept(self, name: Name, findings: Findings) -> Int {
  subscription = @subscription(name)
  count = findings.updates.sum(((manuscript, it)) => {
    former = findings.shelves.former_name(subscription.shelves, manuscript)
    if former == manuscript { return it.last - it.first + it.matches.size }
    subscription.matches_in(manuscript).size
      + subscription.matches_in(former).size
      + it.matches.size
  })

  2 * count * (48 + 4 * @phrase(name).longest_match())
}

// Makes each update apply to the matches that are held under its own name. `look` leaves this to
// `accept`, since a rename has every scholar copy matches at once, and room has to be made first.
fn Subscription.move_matches(self, shelves: Shelves, edit updates: List<(Name, Update)>) {
  claim updates.size == (old updates).size
    and every i in 0..updates.size { @is_moved(shelves, (old updates)[i], updates[i]) }

  for i in 0..updates.size {
    invariant every done in 0..i { @is_moved(shelves, (old updates)[done], updates[done]) }

    manuscript = updates[i].0
    former = shelves.former_name(@shelves, manuscript)
    if former != manuscript {
      updates[i].1 = updates[i].1.moved(@matches_in(former), @matches_in(manuscript))
    }
  }
}

// Records what `look` just found, and returns the news from each manuscript.
pub fn Following.accept(edit self, name: Name, take findings: Findings) -> List<(Name, News)> {
  proved require findings.are_for(@phrase(name))
  claim every library: Library {
    if findings.are_right(old self, name, library) { @is_up_to_date(name, library) }
  }

  // The scholar is told of just the matches that came or went.
  claim every library: Library {
    if findings.are_right(old self, name, library) {
      result.map(it => it.0) == findings.updates.map(it => it.0)
        and (every (manuscript, news) in result {
          tells(news, (old self).held(name, manuscript), @held(name, manuscript))
        })
        and every other: Name {
          has_update(findings.updates, other) or @held(name, other) == (old self).held(name, other)
        }
    }
  }

  claim @phrase(name) == (old self).phrase(name) and @differs_only_in(old self, name)
  claim every (_, news) in result { are_within_tolerance(@phrase(name), news.found) }

  edit subscription = @subscriptions.get(name) else panic("the phrase is followed")
  subscription.move_matches(findings.shelves, edit findings.updates)
  subscription.revision = findings.revision
  subscription.shelves = copy findings.shelves
  subscription.match_count = findings.match_count

  var news = List<(Name, News)>()
  for at, (manuscript, update) in findings.updates {
    invariant subscription.revision == findings.revision
      and subscription.phrase == (old self).phrase(name)
    invariant identical(subscription.shelves, findings.shelves)
    invariant news.size == at and every i in 0..at { news[i].0 == findings.updates[i].0 }
    invariant if are_distinct(findings.updates) {
      every (done, told) in news {
        tells(told, (old self).held(name, done), subscription.held(done))
      }
    }

    invariant if are_distinct(findings.updates) {
      (every (done, applied) in findings.updates[..at] {
        applied.fits((old self).held(name, done))
          and subscription.held(done) == applied.applied_to((old self).held(name, done))
      })
        and every other: Name {
          has_update(findings.updates[..at], other)
            or subscription.held(other) == (old self).held(name, other)
        }
    }

    edit held = subscription.matches.get_or_insert(manuscript, [])
    news.push((manuscript, tracking.apply(edit held, update)))
    if held.is_empty() { subscription.matches.swap_remove(manuscript) }
  }

  news
}
