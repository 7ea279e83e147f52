import random
import ./model { matches_in, melody_of, phrase_of, random_melody, RhythmSample }
import ./notes { Note }

fn catch_up(edit following: Following, name: Name, library: Library) -> List<(Name, News)> {
  following.accept(name, following.look(name, library))
}

test "a connection follows at most 64 phrases" {
  var following = Following()
  for i in 0..64 { following.follow("p{i}", phrase_of([1], 0)) }
  expect following.follow("more", phrase_of([1], 0)) fails :full
}

test "a phrase's quota covers its matches in every manuscript" {
  var library = Library(), following = Following(max_matches: 2)
  following.follow("up", phrase_of([1], 0))
  following.follow("down", phrase_of([-1], 0))
  _ = library.append("a", 0, melody_of([1, -1]))
  _ = library.append("b", 0, melody_of([1]))
  expect catch_up(edit following, "up", library).size == 2
  expect catch_up(edit following, "down", library).size == 1

  // A match that's found again isn't counted again.
  _ = library.append("b", 1, melody_of([0]))
  expect catch_up(edit following, "up", library).all(((_, news)) => news.found.is_empty())

  _ = library.append("b", 2, melody_of([-1, 1]))
  expect following.look("up", library) fails TooManyMatches {}
  expect catch_up(edit following, "down", library)[0].1.found.size == 1
}

test "a match that's withdrawn no longer counts toward the quota" {
  var library = Library(), following = Following(max_matches: 2)
  following.follow("up", phrase_of([1], 0))
  _ = library.append("a", 0, melody_of([1, 1]))
  _ = catch_up(edit following, "up", library)

  // The new matches are seen before the old ones are found to be gone.
  _ = library.append("b", 0, melody_of([1, 1]))
  _ = library.erase("a", 0)
  expect catch_up(edit following, "up", library).map(((_, news)) => news.found.size) == [2, 0]

  _ = library.append("a", 0, melody_of([1]))
  expect following.look("up", library) fails TooManyMatches {}
}

test "a renamed manuscript's matches count toward the quota only once" {
  var library = Library(), following = Following(max_matches: 2)
  following.follow("up", phrase_of([1], 0))
  _ = library.append("a", 0, melody_of([1, 1]))
  _ = catch_up(edit following, "up", library)

  _ = library.rename("a", "b")
  news = catch_up(edit following, "up", library)
  expect news.map(((name, it)) => (name, it.withdrawn.size, it.found.size)).sorted()
    == [("a", 2, 0), ("b", 0, 2)]

  _ = library.append("a", 0, melody_of([1]))
  expect following.look("up", library) fails TooManyMatches {}
}

type Edit = append | correct | erase | finish

// A manuscript as a plain list, and the matches in it that the scholar has been told of.
type Mirror { name: Name, melody: List<Note> = [], heard: List<Match> = [] }

fn Mirror.make_random_edit(edit self, edit library: Library, edit rng: random.Rng) {
  count = 1 + rng.below(60)
  notes = random_melody(edit rng, count)
  (size, at) = (@melody.size, rng.below(@melody.size + 1))
  match [Edit.append, :append, :correct, :correct, :erase, :finish][rng.below(6)] {
    :append => {
      _ = library.erase(@name, size)  // This reopens a finished manuscript.
      _ = library.append(@name, size, notes)
      @melody.extend(notes)
    }
    :correct => {
      corrected = notes.first_items(min(3, size - at))
      _ = library.correct(@name, at, corrected)
      for i, note in corrected { @melody[at + i] = note }
    }
    :erase => {
      _ = library.erase(@name, at)
      @melody.truncate(at)
    }
    :finish => _ = library.finish(@name)
  }
}

fn Mirror.hear(edit self, news: News) {
  for gone in news.withdrawn {
    _ = @heard.remove(@heard.find(gone) else panic("it was never sent"))
  }

  @heard.extend(news.found)
  @heard.sort_by(it => it.start)
  for it in @heard { expect it.notes == @melody[it.start..it.end()] }
}

test "a scholar who sees several edits at once still ends with the model's matches" (
  sample: RhythmSample,
  seed: u32,
) {
  var rng = random.new(seed), library = Library(), following = Following()
  var mirrors = [Mirror { name: "a" }, Mirror { name: "ab" }]
  phrase = sample.each_phrase()
  following.follow("p", phrase)
  for edit it in mirrors {
    it.melody = random_melody(edit rng, 150)
    _ = library.append(it.name, 0, it.melody)
  }

  for round in 0..=8 {
    for edit it in mirrors {
      for _ in 0..rng.below(3) { it.make_random_edit(edit library, edit rng) }
      if round == 8 { _ = library.finish(it.name) }
    }

    for (name, news) in catch_up(edit following, "p", library) {
      mirrors[if name == "a" { 0 } else { 1 }].hear(news)
    }
  }

  for it in mirrors {
    expect library.notes(it.name, 0, library.manuscript(it.name).size) == it.melody
    expect it.heard.map(heard => (Int(heard.start), Int(heard.end())))
      == matches_in(phrase, it.melody).map(((start, end, _)) => (start, end))
  }
}

// The matches that were heard stay with their names, until the scholar is told otherwise.
fn rename_mirror(edit mirrors: [Mirror], edit library: Library, from: Int, to: Int) {
  _ = library.rename(mirrors[from].name, mirrors[to].name)
  mirrors[to].melody = replace(edit mirrors[from].melody, [])
}

test "a scholar who sees renames and edits at once holds what a new scholar would" (
  sample: RhythmSample,
  seed: u32,
) {
  var rng = random.new(seed), library = Library(), following = Following()
  var mirrors = [Mirror { name: "a" }, Mirror { name: "ab" }, Mirror { name: "b" }], free = 2
  phrase = sample.each_phrase()
  following.follow("p", phrase)
  for edit it in mirrors[..free] {
    it.melody = random_melody(edit rng, 150)
    _ = library.append(it.name, 0, it.melody)
  }

  for _ in 0..8 {
    for _ in 0..rng.below(5) {
      taken = (free + 1 + rng.below(2)) % 3
      if rng.below(3) == 0 {
        mirrors[taken].make_random_edit(edit library, edit rng)
      } else {
        rename_mirror(edit mirrors, edit library, taken, free)
        free = taken
      }
    }

    for (name, news) in catch_up(edit following, "p", library) {
      mirrors[mirrors.find_where(it => it.name == name) else panic("no such name")].hear(news)
    }

    // In this library, each manuscript has had its name from the start.
    var unrenamed = Library(), newcomer = Following()
    for i, it in mirrors {
      if i == free { continue }
      _ = unrenamed.append(it.name, 0, it.melody)
      if library.manuscript(it.name).is_finished { _ = unrenamed.finish(it.name) }
    }

    newcomer.follow("p", phrase)
    sent = Map.of_pairs(catch_up(edit newcomer, "p", unrenamed))
    for it in mirrors { expect it.heard == (sent.get(it.name)?.found else []) }
  }
}

// Catches up as a connection does, and returns the names of the phrases that are still followed.
fn catch_up_all(edit following: Following, library: Library) -> List<Name> {
  for name in following.names_behind(library.revision) {
    _ = catch_up(edit following, name, library) catch TooManyMatches(_) {
      _ = following.unfollow(name)
    }
  }

  following.subscriptions.keys().sorted()
}

// The test that calls this runs once with no rhythm, and once with rhythm in all but the first.
fn mixed(samples: [RhythmSample]) -> List<Phrase> {
  plain = each(samples.size, 1)
  samples[..plain].map(it => it.plain.phrase()) + samples[plain..].map(it => it.phrase())
}

test "however melodies are divided, a phrase is dropped just if its own matches pass the quota" (
  samples: [RhythmSample; 3],
  seed: u32,
) {
  var rng = random.new(seed), library = Library()
  melodies = List.filled_by(2, _ => random_melody(edit rng, 40))
  phrases = mixed(samples)
  counts = phrases.map(it => melodies.sum(melody => matches_in(it, melody).size))

  // One of the phrases is just at the quota, or just over it.
  quota = max(counts[rng.below(3)] - rng.below(2), 0)
  var following = Following(max_matches: quota)
  for i, it in phrases { following.follow("p{i}", it) }
  for i, melody in melodies {
    for part in melody.chunks(1 + rng.below(40)) {
      _ = library.append("m{i}", library.manuscript("m{i}").size catch _ { 0 }, part)
      _ = catch_up_all(edit following, library)
    }

    _ = library.finish("m{i}")
  }

  kept = catch_up_all(edit following, library)
  for i, count in counts { expect kept.has("p{i}") == (count <= quota) }
}

test "whatever is edited, a phrase fares the same beside others as it would alone" (
  samples: [RhythmSample; 3],
  quota: u8,
  seed: u32,
) {
  var rng = random.new(seed), library = Library(), mirror = Mirror { name: "a" }
  var together = Following(max_matches: quota % 60), alone = copy together
  _ = library.append("a", 0, [])
  for i, it in mixed(samples) { together.follow("p{i}", it) }
  name: Name = "p{rng.below(3)}"
  alone.follow(name, together.phrase(name))

  for _ in 0..12 {
    mirror.make_random_edit(edit library, edit rng)
    _ = catch_up_all(edit together, library)
    _ = catch_up_all(edit alone, library)
    expect together.subscriptions.get(name)?.matches == alone.subscriptions.get(name)?.matches
  }
}
