import random
import ./model {
  certain_matches_in, matches_in, melody_of, phrase_of, PhraseSample, random_melody, rhythm_of,
  RhythmSample, sung,
}
import ./phrases { PhraseStep, Prices }

fn spans(phrase: Phrase, melody: [Note], is_whole: Bool) -> List<(Int, Int, Int)> {
  search(phrase, melody, is_whole).best.map(it => (Int(it.start), Int(it.end), Int(it.cost)))
}

test "a phrase that's sung twice running matches twice" {
  melody = melody_of([1, 2, -1, -2, 1, 2, -1, -2])
  expect spans(phrase_of([1, 2, -1, -2], 2), melody, true) == [(0, 4, 0), (4, 8, 0)]
}

test "an exact match is certain at its last note, and a near one waits while it could improve" {
  phrase = phrase_of([1, 2, -1, -2], 1)
  expect spans(phrase, melody_of([1, 2, -1]), false) == []
  expect spans(phrase, melody_of([1, 2, -1, -2]), false) == [(0, 4, 0)]
  expect spans(phrase, melody_of([1, 2, -1, 5]), false) == [(0, 3, 1)]
  expect spans(phrase, melody_of([1, 2, -1]), true) == [(0, 3, 1)]
}

// Checks the whole melody against the model, and that no beginning of it gives a match too soon.
fn check_search(phrase: Phrase, melody: [Note]) {
  expected = matches_in(phrase, melody)
  expect spans(phrase, melody, true) == expected
  for size in 0..=melody.size {
    settled = search(phrase, melody[..size], false).settled
    expect spans(phrase, melody[..size], false) == expected.filter(span => span.0 < settled)
  }
}

test "a search agrees with the model" (sample: PhraseSample, seed: u32) {
  var rng = random.new(seed)
  check_search(sample.phrase(), melody_of(List.filled_by(30, _ => rng.below(3) - 1)))
}

test "a search agrees with the model on every melody of six notes" {
  phrase = phrase_of(each([0, 0, 0], [1, -1, 1], [1, 1, 0]), each(0..3))
  for digits in 0..3.pow(6) {
    check_search(phrase, melody_of(List.filled_by(6, i => digits / 3.pow(i) % 3 - 1)))
  }
}

// ## Rhythm

test "a search for a rhythm agrees with the model" (sample: RhythmSample, seed: u32) {
  var rng = random.new(seed)
  check_search(sample.phrase(), random_melody(edit rng, 30))
}

test "a search for a rhythm agrees with the model on every melody of four notes" {
  phrase = rhythm_of(each("0 0 0", "+1 0 +1"), each(1, 2), Prices { rhythm: each(1, 2, 99) })
  notes = sung("0:1/2 0 0:2 +1:1/2 +1 +1:2")
  for digits in 0..6.pow(4) {
    check_search(phrase, List.filled_by(4, i => notes[digits / 6.pow(i) % 6]))
  }
}

test "the dearer way to a pair wins if it excuses the note's duration" {
  // It's cheaper to call the third note an ornament, but then there's none beside the short one.
  phrase = rhythm_of("+6 +5 +1 +2 +7", 3, Prices { missing: 9, rhythm: 9 })
  expect spans(phrase, sung("+6 +5 0 +1 +2 +7"), true) == [(0, 6, 1)]
  expect spans(phrase, sung("+6 +5 0 +1 +2:1/2 +7"), true) == [(0, 6, 3)]
}

test "a match doesn't wait for a rival that can no longer afford its rhythm" {
  // A rival begins at the third note. It's exact so far unless that note's duration is wrong.
  expect spans(rhythm_of("+1 +2 +1:2", 1), sung("+1 +4 +1:2"), false) == [(0, 3, 1)]
  expect spans(rhythm_of("+1 +2 +1", 1), sung("+1 +4 +1"), false) == []
}

test "a match waits just as long as further notes could displace it" (
  sample: RhythmSample,
  seed: u32,
) {
  var rng = random.new(seed)
  (phrase, melody) = (sample.phrase(), random_melody(edit rng, 6))
  for size in 1..=melody.size {
    expect spans(phrase, melody[..size], false) == certain_matches_in(phrase, melody[..size])
  }
}

test "durations make no difference to a phrase that has none, or only *" (
  sample: RhythmSample,
  seed: u32,
) {
  var rng = random.new(seed)
  (plain, melody) = (sample.plain.phrase(), random_melody(edit rng, 30))
  free = Phrase(
    plain.steps.map(it => PhraseStep { ..it, length: :free }),
    plain.tolerance,
    sample.phrase().prices,
  )
  for is_whole in [false, true] {
    expected = spans(plain, melody.map(note => Note { step: note.step }), is_whole)
    expect spans(plain, melody, is_whole) == expected and spans(free, melody, is_whole) == expected
  }
}
