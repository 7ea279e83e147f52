import random
import ./notes { Step }
import ./phrases { PhraseStep, Prices }
import ./model { matches_in, melody_of, phrase_of, random_melody, RhythmSample }

// A manuscript, and a scholar who follows one phrase in it.
type Scene {
  phrase: Phrase,
  melody: List<Note> = [],
  held: List<Match> = [],
  batch_size: Size = 3,  // Small batches make a rescan stop as early as it can.
}

fn Scene.track(edit self, start: Size, end: Size, is_finished: Bool = false) -> News {
  change = Change { start, end, size: @melody.size, is_finished }
  update = rescan(@phrase, @held, change, (from, to) => copy @melody[from..to], 1_000, @batch_size)
  apply(edit @held, update)
}

fn Scene.type_in(edit self, notes: [Note]) -> News {
  @melody.extend(notes)
  @track(@melody.size - notes.size, @melody.size)
}

fn Scene.correct(edit self, position: Size, note: Note) -> News {
  @melody[position] = note
  @track(position, position + 1)
}

fn Scene.expect_same_as_fresh_search(self) {
  expect @held == search(@phrase, @melody, false).best
    .map(it => Match { start: it.start, notes: @melody[it.start..it.end] })
}

test "however a melody is divided, it gives the model's matches" (sample: RhythmSample, seed: u32) {
  var rng = random.new(seed), scene = Scene { phrase: sample.each_phrase() }, found = List<Match>()
  while scene.melody.size < 80 {
    size = 1 + rng.below(9)
    news = scene.type_in(random_melody(edit rng, size))
    expect news.withdrawn == []
    found.extend(news.found)
    scene.expect_same_as_fresh_search()
  }

  news = scene.track(scene.melody.size, scene.melody.size, is_finished: true)
  expect news.withdrawn == []
  expect (found + news.found).map(it => (Int(it.start), Int(it.end())))
    == matches_in(scene.phrase, scene.melody).map(((start, end, _)) => (start, end))
}

test "corrections leave the matches of the corrected melody" (sample: RhythmSample, seed: u32) {
  var rng = random.new(seed), scene = Scene { phrase: sample.each_phrase() }
  _ = scene.type_in(random_melody(edit rng, 120))
  for _ in 0..20 {
    _ = scene.correct(rng.below(120), random_melody(edit rng, 1)[0])
    scene.expect_same_as_fresh_search()
  }
}

test "a correction can shift every later match in a long run of one note" {
  var scene = Scene { phrase: phrase_of([0, 0, 0], each(0..3)) }
  _ = scene.type_in(melody_of(List.filled(each(100..103), 0)))
  _ = scene.correct(each(0..4), Note { step: 5 })
  scene.expect_same_as_fresh_search()
}

test "correcting a duration replaces the match that shows it, and no other" {
  var scene = Scene { phrase: phrase_of([1, -1], 0) }
  _ = scene.type_in(melody_of([1, -1, 1, -1]))
  before = copy scene.held
  news = scene.correct(3, Note { step: -1, beats: 2 })
  expect news == News { withdrawn: [before[1]], found: [scene.held[1]] }
}

test "correcting only durations leaves the matches of the corrected melody" (
  sample: RhythmSample,
  seed: u32,
) {
  var rng = random.new(seed), scene = Scene { phrase: sample.phrase() }
  _ = scene.type_in(random_melody(edit rng, 120))
  for _ in 0..20 {
    at = rng.below(120)
    _ = scene.correct(at, Note { ..random_melody(edit rng, 1)[0], step: scene.melody[at].step })
    scene.expect_same_as_fresh_search()
  }
}

test "a rescan gives up when it finds too many matches" {
  (phrase, melody) = (phrase_of([0], 0), melody_of([0, 0, 0]))
  change = Change { start: 0, end: 3, size: 3, is_finished: true }
  expect rescan(phrase, [], change, (from, to) => copy melody[from..to], 3).matches.size == 3
  expect rescan(phrase, [], change, (from, to) => copy melody[from..to], 2) fails TooManyMatches {}
}

test "a correction can pass back along a chain of overlapping matches" {
  // Four matches, at costs of 3, 2, 1 and 0. Each shares a note with the next.
  var scene = Scene {
    phrase: phrase_of([9, 1, 2, 3, 4, 5, 9], 3, Prices { ornament: 9, missing: 9 }),
  }

  _ = scene.type_in(melody_of([
    9, 0, 0, 0, 4, 5, 9, 1, 0, 0, 4, 5, 9, 1, 2, 0, 4, 5, 9, 1, 2, 3, 4, 5, 9,
  ]))
  expect scene.held.map(it => it.start) == [6, 18]

  _ = scene.correct(24, Note { step: 0 })
  expect scene.held.map(it => it.start) == [0, 12]
}

test "a correction can release a later match that was waiting" {
  var scene = Scene { phrase: phrase_of([-1, 0, 0, 1, 0], 4, Prices { ornament: 2, altered: 3 }) }
  _ = scene.type_in(melody_of([0, 1, -1, 0, 0, 1]))
  _ = scene.correct(2, Note { step: 0 })
  scene.expect_same_as_fresh_search()
}

// ## Long phrases

type Difference = ornament | altered | longer

// Returns a phrase of 64 steps at a tolerance of 10, and a melody of 11 matches, at costs of 10
// down to 0. Each shares its last note with the next, so the last one decides about the first.
fn longest_chain(difference: Difference) -> (Phrase, List<Note>) {
  steps = List.filled_by(64, i => PhraseStep {
    step: Step(i % 63 + 1),
    length: if difference is :longer { :exactly(1, 1) } else { :unstated },
  })

  prices = match difference {
    :ornament => Prices { missing: 99, altered: 99 }
    :altered => Prices { ornament: 99, missing: 99 }
    :longer => Prices { ornament: 99, missing: 99, altered: 99 }
  }

  var sung = melody_of([1])
  for cost in reverse 0..=10 {
    for i in 1..64 {
      (note, other) = (Note { step: steps[i].step }, Note { step: 0 })
      match difference {
        _ if i < 20 or i >= 20 + cost => sung.push(note)
        :ornament => sung.extend([other, note])
        :altered => sung.push(other)
        :longer => sung.push(Note { ..note, beats: 2 })
      }
    }
  }

  (Phrase(steps, 10, prices), sung)
}

test "the last note of the longest chain decides about its first match" {
  set_time_limit(120s)
  (phrase, melody) = longest_chain(each(Difference.all))
  var scene = Scene { phrase, batch_size: 256 }
  last = melody.size - 1
  expect scene.type_in(melody[..last]).found == []
  expect scene.type_in(melody[last..]).found.size == 6
  expect scene.held[0].start == 0

  // Without the last match, each one that had lost wins, and each one that had won loses.
  _ = scene.type_in(melody_of(List.filled(11, 99)))
  news = scene.correct(last, Note { step: -9 })
  expect news.withdrawn.size == 6 and news.found.size == 5
  scene.expect_same_as_fresh_search()
}

type LowPrice = Int where 1 <= it <= 4

data LongSample {
  size: Int where 33 <= it <= 64,
  tolerance: Int where 0 <= it <= 10,
  prices: [LowPrice; 4],
  seed: u32,
}

// Sings the phrase with about as many differences as the tolerance allows.
fn varied(edit rng: random.Rng, phrase: Phrase) -> List<Note> {
  var sung = phrase.steps.map(it => Int(it.step))
  for _ in 0..rng.below(phrase.tolerance / 2 + 2) {
    at = rng.below(sung.size - 1)
    match rng.below(3) {
      0 => sung.insert(at, 0)
      1 => sung[at] = sung.remove(at) + sung[at]
      else => sung[at] += 1
    }
  }

  var melody = melody_of(sung)
  for _ in 0..rng.below(3) { melody[rng.below(sung.size)].beats = 2 }
  for _ in 0..rng.below(3) { melody[rng.below(sung.size)].divisor = 3 }
  melody
}

test "a long phrase is tracked as it's typed a few notes at a time, and corrected" (
  sample: LongSample,
) {
  set_time_limit(120s)
  var rng = random.new(sample.seed)
  prices = Prices {
    ornament: sample.prices[0],
    missing: sample.prices[1],
    altered: sample.prices[2],
    rhythm: sample.prices[3],
  }

  length = each(phrases.Length.unstated, :exactly(1, 1))
  steps = List.filled_by(sample.size, _ => PhraseStep { step: Step(rng.below(15) - 7), length })
  phrase = Phrase(steps, sample.tolerance, prices)
  melody = random_melody(edit rng, 10) + varied(edit rng, phrase) + varied(edit rng, phrase)

  var scene = Scene { phrase, batch_size: 256 }
  while scene.melody.size < melody.size {
    expect scene.type_in(melody[scene.melody.size..].first_items(1 + rng.below(9))).withdrawn == []
  }

  scene.expect_same_as_fresh_search()
  _ = scene.correct(rng.below(melody.size), Note { step: 50 })
  scene.expect_same_as_fresh_search()
}
