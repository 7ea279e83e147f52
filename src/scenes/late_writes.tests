// Compares the replies to random writes, which arrive late and more than once, with a plain model.
import random
import server/scenarios { power_loss, start }
import ../library { Write }
import ../main { send, with_server, written }
import ../model { random_melody }
import ../names { Name }
import ../notes { Note }

with scenarios

// A manuscript as a plain list, which answers a write as README.md says.
type Draft {
  melody: List<Note> = [],
  is_finished: Bool = false,
  version: Int = 0,
  is_begun: Bool = false,
}

type Letter { name: Name, line: Text, version: Int?, write: Write }

// `others` has the drafts under every other name.
fn Draft.answer(edit self, letter: Letter, edit others: Map<Name, Draft>) -> Text {
  if letter.version is some(version) and version != @version { return "ERR stale {@version}" }
  if not @is_begun and letter.write is not :append(_, _) { return "ERR missing" }
  match letter.write {
    :append(at, added) => {
      if @is_finished { return "ERR finished" }
      if at != @melody.size { return "ERR next {@melody.size + 1}" }
      @melody.extend(added)
      @is_begun = true
    }
    :correct(at, corrected) => {
      if at + corrected.size > @melody.size { return "ERR number" }
      for i, note in corrected { @melody[at + i] = note }
    }
    :erase(at) => {
      if at > @melody.size { return "ERR number" }
      @melody.truncate(at)
      @is_finished = false
    }
    :finish => @is_finished = true
    :rename(new_name) => {
      if new_name == letter.name { return "ERR exists" }
      edit renamed = others.get_or_insert(new_name, Draft {})
      if renamed.is_begun { return "ERR exists" }
      renamed = Draft { ..self, version: max(@version, renamed.version) + 1 }
      self = Draft { version: @version + 1 }
      return "OK {renamed.melody.size}"
    }
  }

  @version += 1
  "OK {@melody.size}"
}

// Most letters are for the draft's version, but some are for the next one, or have none.
fn Draft.random_letter(self, name: Name, new_names: [Name], edit rng: random.Rng) -> Letter {
  version = [some(@version), @version, @version, @version + 1, none][rng.below(5)]
  start = if version is some(it) { "{name} version={it}" } else { "{name}" }
  (size, at, sung) = (@melody.size, rng.below(@melody.size + 1), random_melody(edit rng, 2))
  (line, write) = match rng.below(5 + new_names.size) {
    0 | 1 => ("NOTES {start} {size + 1} {written(sung)}", Write.append(size, sung))
    2 => ("CORRECT {start} {at + 1} {written(sung)}", Write.correct(at, sung))
    3 => ("ERASE {start} {at + 1}", Write.erase(at))
    4 => ("FINISH {start}", Write.finish)
    choice => ("RENAME {start} {new_names[choice - 5]}", Write.rename(new_names[choice - 5]))
  }

  Letter { name, line, version, write }
}

// The writes are to `names`, and rename manuscripts only to `new_names`.
fn check_late_writes(seed: u32, names: [Name], new_names: [Name]) {
  with_server(() => {
    var rng = random.new(seed), letters = List<Letter>()
    var drafts = Map.of(names, name => (name, Draft {}))
    for run in 0..2 {
      (scribe, scholar) = ("scribe-{run}", "scholar-{run}")
      expect send(scholar, "FOLLOW p 0 +1").starts_with("OK")
      for _ in 0..12 * names.size {
        // Either the newest letter arrives, or any of them does, perhaps not for the first time.
        name = names[rng.below(names.size)]
        letters.push(drafts[name].random_letter(name, new_names, edit rng))
        letter = letters[if rng.below(2) == 0 { letters.size - 1 } else { rng.below(letters.size) }]
        var addressed = drafts.swap_remove(letter.name) else panic("each name has a draft")
        reply = addressed.answer(letter, edit drafts)
        drafts[letter.name] = addressed
        expect send(scribe, letter.line) == reply

        for shown, draft in drafts {
          notes = "OK {draft.melody.size} {written(draft.melody)}".trim_end()
          expect send(scribe, "VERSION {shown}\nREAD {shown} 1").lines()
            == ["OK {draft.version}", if draft.is_begun { notes } else { "ERR missing" }]
        }

        heard = send(scholar, "PING")
        expect heard == "OK" or reply.starts_with("OK")
      }

      power_loss()
      start([])
    }
  })
}

test "however late or often writes arrive, each takes effect only on the version that it's for" (
  seed: u32,
) {
  set_time_limit(120s)
  check_late_writes(seed, ["a"], [])
}

test "late writes keep to their versions as manuscripts are renamed and names are reused" (
  seed: u32,
) {
  set_time_limit(120s)
  check_late_writes(seed, ["a", "b", "c"], ["a", "b", "c"])
}
