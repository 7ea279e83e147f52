// Runs a connection's searches, which can take minutes, while other connections are served.
import cores
import runtime
import tasks
import server/slots
import ./following { Findings, Following }
import ./library { database, Library }
import ./memory { Holder, Run, Usage }
import ./names { Name }
import ./phrases { Phrase }

// A search that takes no more CPU time than this never waits for a long one to end.
const quick_search = 30ms

// A search that keeps no more old pages than this isn't the cause of a shortage of memory.
const max_old_pages = 256

// A search for what has changed for one of a connection's phrases.
type Search { holder: Holder, following: read Following, name: read Name }

type Outcome =
  | found(Findings)
  | no_slot      // Its queue was full.
  | out_of_time  // It needed more CPU time than it was given.
  | start_again  // It was stopped so as to let go of its old pages.
  | canceled

// Returns none only if it's canceled.
pub fn look(holder: Holder, following: Following, name: Name) -> Findings? {
  claim if succeeds and result is some(findings) { findings.are_for(following.phrase(name)) }

  outcome = Search { holder, following, name }.run_in_turn()
  if take outcome is :found(findings) { findings } else { none }
}

// ## Taking turns

type Queue = new | behind | quick

// How many searches of one width run at a time.
//
// Searches run on the runtime's helper threads. It has one for each processor, or none if there's
// only one processor or very little memory. `cores.count()` is the same by default, but STET_CORES
// sets it, and a low STET_MEMORY lowers it. So those settings limit new phrases, which each search
// the whole library, while the searches that notices are waiting for may use every thread.
fn Queue.slots(self) -> Int {
  match self {
    :new => cores.count()
    :behind | :quick => max(runtime.read(:helpers) else 0, 1)
  }
}

// Roughly how much work a note can take, as a power of ten. Each width has its own queues, so that
// a narrow phrase doesn't wait even while a crowd of wide ones are each tried briefly.
//
// `find_anchors` starts at each note, and reads on for about as many notes as the phrase has steps.
// If the tolerance pays for d differences, then about d + 1 alignments reach each of those, and
// each can go on in about d + 1 ways.
fn width_of(phrase: Phrase) -> Size {
  prices = phrase.prices
  differences = phrase.tolerance / min(prices.ornament, min(prices.missing, prices.altered))
  match phrase.steps.size * (differences + 1).pow(2) {
    0..=9 => 0
    10..=99 => 1
    100..=999 => 2
    else => 3
  }
}

// If its queue is full, a search is tried briefly. If that isn't enough, it waits for its turn.
fn Search.run_in_turn(self) -> Outcome {
  queue = if @following.is_new(@name) { Queue.new } else { :behind }
  at_once = @run_in(queue, timeout: 0s, cpu_time: forever)
  if at_once is not :no_slot { return at_once }

  briefly = @run_in(:quick, timeout: forever, cpu_time: quick_search)
  if briefly is not :out_of_time { return briefly }

  @run_in(queue, timeout: forever, cpu_time: forever)
}

// Waits up to `timeout` for a slot, and keeps it however often the search has to start again.
fn Search.run_in(self, queue: Queue, timeout: Duration, cpu_time: Duration) -> Outcome {
  (key, count) = ("{queue.name} {width_of(@following.phrase(@name))}", queue.slots())

  // A tenant is a client's address. The spare slot is so that one address can't hold them all.
  slots.run_when_free(key, () => count + 1, timeout, max_per_tenant: count, () => @run(cpu_time))
    else if tasks.is_canceled() { :canceled } else { :no_slot }
}

// ## Running a search

fn Search.run(self, cpu_time: Duration) -> Outcome {
  budget = Budget { start: cpu_micros(), cpu_time }
  loop {
    outcome = @run_once(budget)
    if outcome is not :start_again { return outcome }
  }
}

// Searches the library as it now stands, unless `supervise` or a shortage of memory stops it.
fn Search.run_once(self, budget: Budget) -> Outcome {
  found = memory.as_run(run => {
    library = database.state()
    tasks.cancel_when(() => @compute(library), () => @supervise(run, library, budget))
  })

  match take found {
    some(findings) => :found(findings)
    none if tasks.is_canceled() => :canceled
    none if budget.is_spent() => :out_of_time
    none => :start_again
  }
}

// Returns none if it's stopped.
fn Search.compute(self, library: Library) -> Findings? {
  // The runtime takes turns between sources, and runs any one source's work in order.
  runtime.with_source(@holder.to_int(), () => cores.compute(() => @following.look(@name, library)))
}

// Makes room for the search, and reports when it's keeping many old pages, until its time is up.
fn Search.supervise(self, run: Run, library: Library, budget: Budget) {
  memory.watch_growth(@holder, () => {
    if database.state().pages_lost_since(library) > max_old_pages { Usage.mark_outdated(run) }
    not budget.is_spent()
  })
}

type Budget { start: Int, cpu_time: Duration }

fn Budget.is_spent(self) -> Bool { cpu_micros() - @start >= @cpu_time.micros() }

// This is the connection's own, so it doesn't grow while a search waits for a core.
fn cpu_micros() -> Int { runtime.read(:cpu_micros) else 0 }
