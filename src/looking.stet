// Runs a connection's searches, which can take minutes, while other connections are served.
import cores
import runtime
import tasks
import server/listener { Connection, EndReason }
import server/slots
import ./following { Findings, Following }
import ./library { database }
import ./memory { Holder, Usage }
import ./names { Name }
import ./phrases { Phrase }
import ./presence { Presence }
import ./tracking { TooManyMatches }

// A search that takes no more CPU time than this never waits for a long one to end.
const quick_search = 30ms

// A search that keeps no more old pages than this isn't the cause of a shortage of memory.
const max_old_pages = 256

// The search stops, and the connection ends, if the client leaves meanwhile.
pub fn look(
  edit connection: Connection,
  client: Presence,
  holder: Holder,
  following: Following,
  name: Name,
) -> Findings {
  claim if succeeds { result.are_for(following.phrase(name)) }

  findings = tasks.cancel_when_with(
    edit connection,
    () => look_in_turn(holder, following, name),
    (edit it) => client.watch(edit it),
  )
  findings else fail if tasks.is_canceled() { EndReason.draining } else { EndReason.closed }
}

// Only about one long search for each core runs at a time in each queue. If its queue is full, a
// search is tried briefly, and starts again in its turn if that wasn't enough.
fn look_in_turn(holder: Holder, following: Following, name: Name) -> Findings? {
  (width, helpers) = (width_of(following.phrase(name)), max(runtime.read(:helpers) else 0, 1))
  (queue, count) = if following.is_new(name) {
    ("new {width}", cores.count())
  } else {
    ("behind {width}", helpers)
  }

  in_queue(queue, count, 0s, () => compute(holder, following, name, forever))
    else in_queue(
      "quick {width}",
      helpers,
      forever,
      () => compute(holder, following, name, quick_search),
    )
    else in_queue(queue, count, forever, () => compute(holder, following, name, forever))
}

// Roughly how much work a note can take, as a power of ten. Each width has its own queues, so that
// a narrow phrase doesn't wait even while a crowd of wide ones are each tried briefly.
fn width_of(phrase: Phrase) -> Size {
  prices = phrase.prices
  differences = phrase.tolerance / min(prices.ornament, min(prices.missing, prices.altered))
  match phrase.steps.size * (differences + 1).pow(2) {
    0..=9 => 0
    10..=99 => 1
    100..=999 => 2
    else => 3
  }
}

// Runs `count` searches at a time. Returns none if `search` does, or if its turn doesn't come
// within `timeout`.
fn in_queue(
  queue: Str,
  count: Int,
  timeout: Duration,
  search: fn() -> Findings? fails TooManyMatches,
) -> Findings? {
  // A tenant is a client's address. The spare slot is so that one address can't hold them all.
  try slots.run_when_free(queue, () => count + 1, timeout, count, search)
}

// Returns none if it's canceled, or needs more than `cpu_time`. Otherwise a search only stops to
// let go of old pages, and then it starts again with the library as it now stands.
fn compute(holder: Holder, following: Following, name: Name, cpu_time: Duration) -> Findings? {
  start = cpu_micros()
  while has_time_left(start, cpu_time) and not tasks.is_canceled() {
    findings = memory.as_run(run => {
      library = database.state()
      tasks.cancel_when(
        // The runtime takes turns between sources, and runs any one source's work in order.
        () => runtime.with_source(
          holder.to_int(),
          () => cores.compute(() => following.look(name, library)),
        ),
        () => memory.watch_growth(holder, () => {
          if database.state().pages_lost_since(library) > max_old_pages { Usage.mark_outdated(run) }

          has_time_left(start, cpu_time)
        }),
      )
    })

    if findings is not none { return findings }
  }

  none
}

fn has_time_left(start: Int, cpu_time: Duration) -> Bool {
  cpu_micros() - start < cpu_time.micros()
}

// This is the connection's own, so it doesn't grow while a search waits for a core.
fn cpu_micros() -> Int { runtime.read(:cpu_micros) else 0 }
