// What asking for a rhythm can never do to a scholar.
part of costs

spec fn ignores_durations(phrase: Phrase) -> Bool {
  every it in phrase.steps { it.length is not :exactly(_, _) }
}

// The two phrases differ only in rhythm, and so do the two melodies.
spec fn differ_only_in_rhythm(
  phrase: Phrase,
  melody: [Note],
  other: Phrase,
  variant: [Note],
) -> Bool {
  phrase.steps.size == other.steps.size
    and (every i in 0..phrase.steps.size { phrase.steps[i].step == other.steps[i].step })
    and phrase.tolerance == other.tolerance
    and phrase.prices.ornament == other.prices.ornament
    and phrase.prices.missing == other.prices.missing
    and phrase.prices.altered == other.prices.altered
    and melody.size == variant.size
    and every i in 0..melody.size { melody[i].step == variant[i].step }
}

// A rhythm never lets in a passage that its steps alone rule out, or makes one cheaper.
pub proof fn rhythm_only_adds_cost(plain: Phrase, passage: [Note], other: Phrase, variant: [Note]) {
  require ignores_durations(plain), differ_only_in_rhythm(plain, passage, other, variant)
  claim match_cost(plain, passage) <= match_cost(other, variant)
  claim cost_so_far(plain, passage) <= cost_so_far(other, variant)

  prove every notes in 0..=passage.size {
    every steps in 0..=plain.steps.size {
      cost_if_continued(plain, passage, notes, steps)
        <= cost_if_continued(other, variant, notes, steps)
    }
  } by {
    plain_pair_is_no_dearer(plain, passage, other, variant, notes, steps, :fits)
    plain_pair_is_no_dearer(plain, passage, other, variant, notes, steps, :shorter)
    plain_pair_is_no_dearer(plain, passage, other, variant, notes, steps, :longer)
  }

  prove every steps in 0..=plain.steps.size {
    cost_if_ended(plain, passage, steps) <= cost_if_ended(other, variant, steps)
  } by {
    owed = settling(other, variant, variant.size, steps, 0, other.steps.size - steps)
    plain_pair_is_no_dearer(plain, passage, other, variant, passage.size, steps, owed)
  }
}

// A phrase whose durations are all `*` costs the same as one with no rhythm, whatever is sung.
pub proof fn unasked_durations_are_free(
  phrase: Phrase,
  passage: [Note],
  other: Phrase,
  variant: [Note],
) {
  require ignores_durations(phrase), ignores_durations(other)
  require differ_only_in_rhythm(phrase, passage, other, variant)
  claim match_cost(phrase, passage) == match_cost(other, variant)
  claim cost_so_far(phrase, passage) == cost_so_far(other, variant)

  rhythm_only_adds_cost(phrase, passage, other, variant)
  rhythm_only_adds_cost(other, variant, phrase, passage)
}

spec fn is_sung_as_written(phrase: Phrase, passage: [Note]) -> Bool {
  passage.size == phrase.steps.size and every i, note in passage {
    note.step == phrase.steps[i].step and match phrase.steps[i].length {
      :exactly(beats, divisor) => note.beats == beats and note.divisor == divisor
      :free | :unstated => true
    }
  }
}

// A phrase that's sung just as it's written costs nothing, however dear its rhythm.
pub proof fn exact_rendition_is_free(phrase: Phrase, passage: [Note]) {
  require is_sung_as_written(phrase, passage)
  claim match_cost(phrase, passage) == 0

  exact_beginning_is_free(phrase, passage, passage.size)
}

proof fn exact_beginning_is_free(phrase: Phrase, passage: [Note], size: Int) {
  require is_sung_as_written(phrase, passage), 0 <= size <= passage.size
  decreases size
  claim paired_cost(phrase, passage, size, size, :fits) == 0

  if size == 0 { return }
  exact_beginning_is_free(phrase, passage, size - 1)

  // Pairing the next note with the next step adds nothing.
  paired_cost_is_least(phrase, passage, size - 1, size - 1, size, size)
}

proof fn same_rises(
  phrase: Phrase,
  melody: [Note],
  other: Phrase,
  variant: [Note],
  notes: Int,
  steps: Int,
) {
  require differ_only_in_rhythm(phrase, melody, other, variant)
  require 0 <= notes <= melody.size, 0 <= steps <= phrase.steps.size
  decreases notes + steps
  claim rise(melody, notes) == rise(variant, notes)
    and phrase_rise(phrase, steps) == phrase_rise(other, steps)

  if notes > 0 { same_rises(phrase, melody, other, variant, notes - 1, steps) }
  if steps > 0 { same_rises(phrase, melody, other, variant, notes, steps - 1) }
}

proof fn plain_pair_is_no_dearer(
  plain: Phrase,
  melody: [Note],
  other: Phrase,
  variant: [Note],
  notes: Int,
  steps: Int,
  owed: Timing,
) {
  require ignores_durations(plain), differ_only_in_rhythm(plain, melody, other, variant)
  require 0 <= notes <= melody.size, 0 <= steps <= plain.steps.size
  decreases notes
  claim paired_cost(plain, melody, notes, steps, :fits)
    <= paired_cost(other, variant, notes, steps, owed)

  if notes == 0 or paired_cost(other, variant, notes, steps, owed) > other.tolerance { return }
  paired_cost_is_reached(other, variant, notes, steps, owed)
  prove every n in 0..notes {
    every s in 0..steps {
      paired_cost(plain, melody, notes, steps, :fits)
        <= cost_by_link(other, variant, n, s, notes, steps)
    }
  } by {
    plain_pair_is_no_dearer(
      plain,
      melody,
      other,
      variant,
      n,
      s,
      settling(other, variant, n, s, notes - n - 1, steps - s - 1),
    )
    same_rises(plain, melody, other, variant, n, s)
    same_rises(plain, melody, other, variant, notes, steps)
    paired_cost_is_least(plain, melody, n, s, notes, steps)
  }
}
