// The phrases that one connection follows, and the matches that it has been sent.
import ./library { Library }
import ./names { Name }
import ./phrases { Phrase }
import ./refusal { Refusal }
import ./tracking { are_within_tolerance, Match, News, TooManyMatches, Update }

const max_phrases = 64

type Subscription {
  phrase: Phrase,
  revision: Int = 0,  // the revision of the library that `matches` is right for
  matches: Map<Name, List<Match>> = Map(),
  match_count: Size = 0,
}

pub type Following { subscriptions: Map<Name, Subscription> = Map(), max_matches: Size }

// What brings one phrase's matches up to a revision of the library.
pub type Findings { revision: Int, updates: List<(Name, Update)>, match_count: Size }

pub spec fn Findings.are_for(self, phrase: Phrase) -> Bool {
  every (_, update) in @updates { are_within_tolerance(phrase, update.matches) }
}

// A connection has to remember each match in order to withdraw it, so their number is limited.
pub fn Following.new(max_matches: Size = 100_000) -> Following { Following { max_matches } }

pub fn Following.follow(edit self, name: Name, phrase: Phrase) {
  if @subscriptions.has(name) { fail Refusal.exists }
  if @subscriptions.size >= max_phrases { fail Refusal.full }
  @subscriptions[name] = Subscription { phrase }
}

// Returns false if no such phrase was followed.
pub fn Following.unfollow(edit self, name: Name) -> Bool {
  @subscriptions.swap_remove(name) is not none
}

fn Following.subscription(self, name: Name) -> read Subscription {
  @subscriptions.get(name) else panic("the phrase is followed")
}

pub fn Following.phrase(self, name: Name) -> read Phrase { @subscription(name).phrase }

// Returns none if nothing is followed.
pub fn Following.oldest_revision(self) -> Int? { @subscriptions.map((_, it) => it.revision).min() }

pub fn Following.names_behind(self, revision: Int) -> List<Name> {
  @subscriptions.keys().filter(name => @subscription(name).revision < revision)
}

// Searches what has changed. This is the slow part, and it changes nothing.
pub fn Following.look(self, name: Name, library: Library) -> Findings {
  claim if succeeds { result.are_for(@phrase(name)) }

  subscription = @subscription(name)
  room =
    @max_matches - (@subscriptions.map((_, it) => it.match_count).sum() - subscription.match_count)

  var updates = List<(Name, Update)>(), match_count = subscription.match_count, found = 0
  for manuscript, change in library.changes_since(subscription.revision) {
    update = tracking.rescan(
      subscription.phrase,
      if subscription.matches.get(manuscript) is some(held) { held[..] } else { [] },
      change,
      (start, end) => library.notes(manuscript, start, end),
      room - found,
    )

    found += update.matches.size
    match_count = match_count - (update.last - update.first) + update.matches.size
    if update.first < update.last or not update.matches.is_empty() {
      updates.push((manuscript, update))
    }
  }

  if match_count > room { fail TooManyMatches {} }
  Findings { revision: library.revision, updates, match_count }
}

// Records what `look` just found, and returns the news from each manuscript.
pub fn Following.accept(edit self, name: Name, findings: Findings) -> List<(Name, News)> {
  claim @phrase(name) == (old self).phrase(name)
  claim if findings.are_for(@phrase(name)) {
    every (_, news) in result { are_within_tolerance(@phrase(name), news.found) }
  }

  edit subscription = @subscriptions.get(name) else panic("the phrase is followed")
  subscription.revision = findings.revision
  subscription.match_count = findings.match_count

  var news = List<(Name, News)>()
  for (manuscript, update) in findings.updates {
    edit held = subscription.matches.get_or_insert(manuscript, [])
    news.push((manuscript, tracking.apply(edit held, update)))
    if held.is_empty() { subscription.matches.swap_remove(manuscript) }
  }

  news
}
