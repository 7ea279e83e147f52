import random
import ./model { matches_in, melody_of, phrase_of, PhraseSample }

fn spans(phrase: Phrase, melody: [Note], is_whole: Bool) -> List<(Int, Int, Int)> {
  search(phrase, melody, is_whole).best.map(it => (Int(it.start), Int(it.end), Int(it.cost)))
}

test "a phrase that's sung twice running matches twice" {
  melody = melody_of([1, 2, -1, -2, 1, 2, -1, -2])
  expect spans(phrase_of([1, 2, -1, -2], 2), melody, true) == [(0, 4, 0), (4, 8, 0)]
}

test "an exact match is certain at its last note, and a near one waits while it could improve" {
  phrase = phrase_of([1, 2, -1, -2], 1)
  expect spans(phrase, melody_of([1, 2, -1]), false) == []
  expect spans(phrase, melody_of([1, 2, -1, -2]), false) == [(0, 4, 0)]
  expect spans(phrase, melody_of([1, 2, -1, 5]), false) == [(0, 3, 1)]
  expect spans(phrase, melody_of([1, 2, -1]), true) == [(0, 3, 1)]
}

// Checks the whole melody against the model, and that no beginning of it gives a match too soon.
fn check_search(phrase: Phrase, melody: [Note]) {
  expected = matches_in(phrase, melody)
  expect spans(phrase, melody, true) == expected
  for size in 0..=melody.size {
    settled = search(phrase, melody[..size], false).settled
    expect spans(phrase, melody[..size], false) == expected.filter(span => span.0 < settled)
  }
}

test "a search agrees with the model" (sample: PhraseSample, seed: u32) {
  var rng = random.new(seed)
  check_search(sample.phrase(), melody_of(List.filled_by(30, _ => rng.below(3) - 1)))
}

test "a search agrees with the model on every melody of six notes" {
  phrase = phrase_of(each([0, 0, 0], [1, -1, 1], [1, 1, 0]), each(0..3))
  for digits in 0..3.pow(6) {
    check_search(phrase, melody_of(List.filled_by(6, i => digits / 3.pow(i) % 3 - 1)))
  }
}
