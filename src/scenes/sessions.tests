// Compares what a scholar hears in a random session with the model, reading each notice's text.
import random
import server/scenarios { power_loss, start }
import ../main { send, with_server, written }
import ../model { matches_in, random_melody, RhythmSample }
import ../notes { format_note, Note }
import ../phrases { Phrase }

with scenarios

type Action = append | correct | erase | finish | lose_power
type Actions = List<Action> where it.size <= 12

// One manuscript as a plain list, and the (start, end, cost) of each match that the scholar holds.
type Session {
  phrase: Phrase,
  melody: List<Note> = [],
  held: List<(Int, Int, Int)> = [],
  is_finished: Bool = false,
  restarts: Int = 0,
}

fn number_in(word: Str) -> Int { word.to_int() else panic("{word} isn't a number") }

fn Session.has_rhythm(self) -> Bool { @phrase.steps[0].length is not :unstated }

fn Session.follow(edit self) {
  prices = @phrase.prices
  var options = "ornament={prices.ornament} missing={prices.missing} altered={prices.altered}"
  if @has_rhythm() { options.add(" rhythm={prices.rhythm}") }
  steps = @phrase.steps.map(step => step.format()).join(" ")
  @held.clear()
  @hear(send("scholar-{@restarts}", "FOLLOW p {@phrase.tolerance} {options} {steps}"))
}

// Sends a scribe's request, which `melody` already shows, and hears what comes of it.
fn Session.write(edit self, request: Str) {
  expect send("scribe-{@restarts}", request) == "OK {@melody.size}"
  @hear(send("scholar-{@restarts}", "PING"))
}

fn Session.hear(edit self, text: Str) {
  lines = text.lines()
  for at, line in lines {
    if line == "OK" or line.starts_with(" ") { continue }
    words = line.words().list()
    (first, last) = words[3].cut('-')
    (start, end) = (number_in(first) - 1, number_in(last else ""))
    if words[..3] == ["WITHDRAW", "p", "a"] {
      _ = @held.remove(@held.find_where(it => (it.0, it.1) == (start, end)) else panic("not held"))
      continue
    }

    expect words[..3] == ["MATCH", "p", "a"]
    expect @held.all(it => it.1 <= start or end <= it.0)
    (cost, rows) =
      (number_in(words[4].trim_prefix("cost=")), number_in(words[5].trim_prefix("rows=")))
    @check_rows(lines[at + 1..at + 1 + rows], start, end, cost)
    @held.push((start, end, cost))
  }
}

// Checks an alignment from its text alone, as a scholar could.
fn Session.check_rows(self, rows: [Str], start: Int, end: Int, cost: Int) {
  var position = start, steps = List<Text>(), gap = 0, total = 0
  for at, row in rows {
    [number, note, step, kind, price] = row.words().list()[..] else panic("a row has five words")
    if note != "." {
      expect (number, note) == ("{position + 1}", format_note(@melody[position]))
      gap += @melody[position].step
      position += 1
    }

    if step != "." {
      steps.push(step)
      gap -= number_in(step.cut(':').0)
    }

    prices = @phrase.prices
    expect (kind, number_in(price)) == match (note, step) {
      (".", _) => ("missing", prices.missing)
      (_, ".") => ("ornament", prices.ornament)
      _ => match (gap == 0, if @has_rhythm() { charge_for(rows, at) } else { none }) {
        (true, none) => ("same", 0)
        (false, none) => ("altered", prices.altered)
        (true, some(charge)) => (charge, prices.rhythm)
        (false, some(charge)) => ("altered+{charge}", prices.altered + prices.rhythm)
      }
    }

    if note != "." and step != "." { gap = 0 }
    total += number_in(price)
  }

  expect position == end and steps == @phrase.steps.map(step => step.format())
  expect total == cost and cost <= @phrase.tolerance
}

// Says whether the pair in that row should be charged as "shorter" or "longer".
fn charge_for(rows: [Str], at: Int) -> Text? {
  [_, note, step, ..] = rows[at].words().list()[..] else panic("a row has five words")
  if step.ends_with(":*") { return none }

  from = rows[..at].find_last_where(row => not row.contains(" . ")) else 0
  to = at + 1 + (rows[at + 1..].find_where(row => not row.contains(" . ")) else rows.size - at - 1)
  beside = rows[from..to].join("\n")
  if beats_in(note) < beats_in(step) and not beside.contains("ornament") { return "shorter" }
  if beats_in(note) > beats_in(step) and not beside.contains("missing") { return "longer" }
  none
}

fn beats_in(note: Str) -> F64 {
  (above, below) = (note.cut(':').1 else "1").cut('/')
  F64(number_in(above)) / F64(number_in(below else "1"))
}

fn Session.act(edit self, action: Action, edit rng: random.Rng) {
  (size, at) = (@melody.size, rng.below(@melody.size + 1))
  match action {
    :append => {
      if @is_finished {
        expect send("scribe-{@restarts}", "NOTES a {size + 1} 0") == "ERR finished"
        return
      }

      held = copy @held
      added = random_melody(edit rng, 1 + rng.below(20))
      @melody.extend(added)
      @write("NOTES a {size + 1} {written(added)}")
      expect held.all(it => @held.has(it))
    }
    :correct => if at < size {
      corrected = random_melody(edit rng, min(3, size - at))
      for i, note in corrected { @melody[at + i] = note }
      @write("CORRECT a {at + 1} {written(corrected)}")
    }
    :erase => {
      @melody.truncate(at)
      @is_finished = false
      @write("ERASE a {at + 1}")
    }
    :finish => {
      @is_finished = true
      @write("FINISH a")
    }
    :lose_power => {
      held = @held.sorted()
      power_loss()
      start([])
      @restarts += 1
      @follow()
      expect @held == held
    }
  }
}

test "a scholar who reads the notices ends with the model's matches, despite power failures" (
  sample: RhythmSample,
  actions: Actions,
  seed: u32,
) {
  set_time_limit(120s)
  phrase = sample.each_phrase()
  with_server(() => {
    var rng = random.new(seed), session = Session { phrase }
    session.follow()
    session.melody = random_melody(edit rng, 55)  // A page ends at 64.
    session.write("NOTES a 1 {written(session.melody)}")
    for action in actions + [:finish] { session.act(action, edit rng) }

    expect session.held.sorted() == matches_in(session.phrase, session.melody)
    expect send("reader", "READ a 1")
      == "OK {session.melody.size} {written(session.melody.first_items(256))}".trim_end()
  })
}
