// Decides who is reset when memory runs short. Near the process's limit, the runtime stops the next
// connection that asks for much, even if another holds nearly all of it. So each connection makes
// room as it grows, by ending the one that holds the most. But first, any search that's keeping old
// pages in memory starts again without them.
import runtime
import serving { Split }
import tasks

// A connection that holds no more than this isn't the cause of a shortage.
pub const per_connection = 1 << 20

// A connection can only read its own use of memory as what's left of a limit, so it's given one
// that's out of reach. The runtime would take a much larger one as no limit.
pub const limits: tasks.Limits = tasks.Limits { ..tasks.request_limits, memory: 1 << 40 }

const check_interval = 5ms

// The process's use of memory is sampled, so it takes this long to show what has been freed.
const sample_delay = 30ms

// Identifies a connection, and wakes it when it's chosen to be reset.
pub type Holder = tasks.Notify

// Identifies one run of a search, and stops it when it's woken.
pub type Run = tasks.Notify

// ## Who could free memory

pub shared port Usage = Ledger {
  record,
  forget_holder,
  choose_largest,
  is_chosen,
  mark_outdated,
  stop_outdated,
  forget_run,
}

pub type Ledger {
  // The bytes that each connection holds or is about to, if that's more than `per_connection`.
  held: Map<Holder, Int> = Map(),

  // The runs that keep many old pages, and whether each has been told to stop.
  outdated: Map<Run, Bool> = Map(),

  chosen: Holder? = none,
  last_freed: MonotonicTime = MonotonicTime.distant_past(),
}

// What came of looking for a connection to reset.
type Relief =
  | chosen   // One has just been chosen.
  | awaited  // Memory is being freed already, and that may be enough.
  | nobody   // No connection holds much.

pub fn Ledger.new() -> Ledger { Ledger {} }

fn Ledger.record(edit self, holder: Holder, bytes: Int) {
  if bytes > per_connection { @held[holder] = bytes } else { @forget_holder(holder) }
}

fn Ledger.forget_holder(edit self, holder: Holder) {
  if @held.swap_remove(holder) is none { return }
  @last_freed = Clock.monotonic()
  if @chosen == holder { @chosen = none }
}

fn Ledger.choose_largest(edit self) -> Relief {
  is_freeing = @chosen is not none or @outdated.any((_, is_stopping) => is_stopping)
  if is_freeing or Clock.monotonic() - @last_freed < sample_delay { return :awaited }

  largest = @held.entry_list().max_by(it => it.value)?.key else return :nobody
  @chosen = largest
  largest.wake_all()
  :chosen
}

fn Ledger.is_chosen(self, holder: Holder) -> Bool { @chosen == holder }

fn Ledger.mark_outdated(edit self, run: Run) { _ = @outdated.get_or_insert(run, false) }

fn Ledger.stop_outdated(edit self) {
  for run in @outdated.keys() {
    @outdated[run] = true
    run.wake_all()
  }
}

fn Ledger.forget_run(edit self, run: Run) {
  if @outdated.swap_remove(run) is not none { @last_freed = Clock.monotonic() }
}

unique type HolderEntry { holder: Holder } cleanup Usage.forget_holder(holder)

unique type RunEntry { run: Run } cleanup Usage.forget_run(run)

// Runs a connection's work, and resets the connection if it's chosen.
pub fn as_holder<E>(serve: fn(Holder) fails E) {
  entry = HolderEntry { holder: tasks.Notify.new() }
  holder = entry.holder
  tasks.cancel_when(
    () => serve(holder),
    () => {
      if holder.wait_until(forever, () => Usage.is_chosen(holder)) { out_of_memory() }
    },
  )
}

// Runs a search once. After `Usage.mark_outdated`, it's canceled if memory runs short.
pub fn as_run<R: Any, E>(search: fn(Run) -> R fails E) -> R {
  entry = RunEntry { run: tasks.Notify.new() }
  tasks.cancel_on_wake(entry.run, () => search(entry.run))
}

// ## Making room

// Waits until there's room for `bytes` more, or no connection is left that could free much. The
// bytes count against `payer`, if there is one, so that it may be the one to be reset.
pub fn make_room(payer: Holder?, bytes: Int = 0) {
  // This is done just once, or a scribe who keeps rewriting could put off a reset for ever.
  if is_short(bytes) { Usage.stop_outdated() }
  loop {
    if payer is some(holder) { Usage.record(holder, bytes_held() + bytes) }
    if not wait_if_short(bytes) { return }
  }
}

// Runs a write that needs `bytes` for a moment. Those don't count against its connection, so the
// room comes from whoever holds the most, and is kept clear until the write has taken it.
pub fn lend_to_write<R: Any, E>(bytes: Int, write: fn() -> R fails E) -> R {
  needed = bytes - margin() / 2
  if needed <= 0 { return write() }

  make_room(payer: none, needed)
  before = bytes_held()
  tasks.cancel_when(write, () => {
    var taken = 0
    while wait_if_short(needed - min(taken, bytes)) or tasks.sleep(check_interval) is :woke {
      taken = max(taken, bytes_held() - before)
    }
  })
}

// Keeps making room for a search that runs beside it, and for the copy of its result.
pub fn watch_growth(holder: Holder, may_go_on: fn() -> Bool) {
  before = bytes_held()
  while tasks.sleep(check_interval) is :woke and may_go_on() {
    make_room(holder, max(bytes_held() - before, 0))
  }
}

// Returns true if there was no room for `bytes` more, and it has waited a little for some.
fn wait_if_short(bytes: Int) -> Bool {
  is_short(bytes) and Usage.choose_largest() is not :nobody and tasks.sleep(check_interval) is :woke
}

// ## Measuring

// This includes a search that's under way.
fn bytes_held() -> Int {
  limits.memory - (runtime.read(:memory_left) else limits.memory)
}

// The runtime begins to stop connections at `Split.large`, and counts freed pages that it has kept.
fn is_short(bytes: Int) -> Bool {
  limit = runtime.read(:memory_limit) else return false
  used = runtime.read(:memory) else return false
  used + bytes + margin() > Split.large.of(limit) - Split.idle.of(limit)
}

// This is for what searches take between two checks. A write may have half of it.
fn margin() -> Int { min(16 << 20, (runtime.read(:memory_limit) else 0) / 8) }
