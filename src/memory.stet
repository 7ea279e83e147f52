// Decides who is reset when memory runs short. Near the process's limit, the runtime stops the next
// connection that asks for much, even if another holds nearly all of it. So each connection makes
// room as it grows, by ending the one that holds the most. But first, any search that's keeping old
// pages in memory starts again without them.
import runtime
import serving { Split }
import tasks

// A connection that holds no more than this isn't the cause of a shortage.
pub const per_connection = 1 << 20

// A connection can only read its own use of memory as what's left of a limit, so it's given one
// that's out of reach. The runtime would take a much larger one as no limit.
pub const limits: tasks.Limits = tasks.Limits { ..tasks.request_limits, memory: 1 << 40 }

const check_interval = 5ms

// The process's use of memory is sampled, so it takes this long to show what has been freed.
const sample_delay = 30ms

// Identifies a connection, and wakes it when it's chosen.
pub type Holder = tasks.Notify

pub shared port Holders = Ledger {
  record,
  choose_largest,
  is_chosen,
  mark_outdated,
  restart_outdated,
  forget_search,
}

// Identifies one run of a search, and stops it when it's woken.
pub type Search = tasks.Notify

pub type Ledger {
  // The bytes that each connection holds or is about to, if that's more than `per_connection`.
  held: Map<Holder, Int> = Map(),

  // The searches that keep many old pages, and whether each has been told to stop.
  outdated: Map<Search, Bool> = Map(),

  chosen: Holder? = none,
  last_freed: MonotonicTime = MonotonicTime.distant_past(),
}

pub fn Ledger.new() -> Ledger { Ledger {} }

fn Ledger.record(edit self, holder: Holder, bytes: Int) {
  if bytes > per_connection {
    @held[holder] = bytes
  } else if @held.swap_remove(holder) is not none {
    @last_freed = Clock.monotonic()
    if @chosen == holder { @chosen = none }
  }
}

// Chooses one at a time, since that may free enough. Returns false if there's nobody to choose.
fn Ledger.choose_largest(edit self) -> Bool {
  is_freeing = @chosen is not none or @outdated.any((_, is_stopping) => is_stopping)
  if is_freeing or Clock.monotonic() - @last_freed < sample_delay { return true }

  largest = @held.entry_list().max_by(it => it.value)?.key else return false
  @chosen = largest
  largest.wake_all()
  true
}

fn Ledger.is_chosen(self, holder: Holder) -> Bool { @chosen == holder }

fn Ledger.mark_outdated(edit self, search: Search) { _ = @outdated.get_or_insert(search, false) }

fn Ledger.restart_outdated(edit self) {
  for search in @outdated.keys() {
    @outdated[search] = true
    search.wake_all()
  }
}

fn Ledger.forget_search(edit self, search: Search) {
  if @outdated.swap_remove(search) is not none { @last_freed = Clock.monotonic() }
}

unique type SearchEntry { search: Search } cleanup Holders.forget_search(search)

unique type Entry { holder: Holder } cleanup Holders.record(holder, 0)

// Runs a connection's work, and resets the connection if it's chosen.
pub fn as_holder<E>(serve: fn(Holder) fails E) {
  entry = Entry { holder: tasks.Notify.new() }
  holder = entry.holder
  tasks.cancel_when(
    () => serve(holder),
    () => {
      if holder.wait_until(forever, () => Holders.is_chosen(holder)) { out_of_memory() }
    },
  )
}

// Runs a search. Once it has called `Holders.mark_outdated`, it's canceled if memory runs short.
pub fn as_search<R: Any, E>(run: fn(Search) -> R fails E) -> R {
  entry = SearchEntry { search: tasks.Notify.new() }
  tasks.cancel_on_wake(entry.search, () => run(entry.search))
}

// Waits until there's room for `bytes` more, or no connection is left that could free much.
pub fn make_room(holder: Holder, bytes: Int = 0) {
  // This is done just once, or a scribe who keeps rewriting could put off a reset for ever.
  if is_short(bytes) { Holders.restart_outdated() }
  loop {
    Holders.record(holder, bytes_held() + bytes)
    if not wait_if_short(bytes) { return }
  }
}

// Runs a write that needs `bytes` for a moment. Those don't count against its connection, so the
// room comes from whoever holds the most, and is kept clear until the write has taken it.
pub fn with_room<R: Any, E>(bytes: Int, write: fn() -> R fails E) -> R {
  needed = bytes - margin() / 2
  if needed <= 0 { return write() }

  if is_short(needed) { Holders.restart_outdated() }
  while wait_if_short(needed) {}
  before = bytes_held()
  tasks.cancel_when(write, () => {
    var taken = 0
    while wait_if_short(needed - min(taken, bytes)) or tasks.sleep(check_interval) is :woke {
      taken = max(taken, bytes_held() - before)
    }
  })
}

// Returns true if there was no room for `bytes` more, and it has waited a little for some.
fn wait_if_short(bytes: Int) -> Bool {
  is_short(bytes) and Holders.choose_largest() and tasks.sleep(check_interval) is :woke
}

// Keeps making room for a search that runs beside it, and for the copy of its result.
pub fn make_room_while(holder: Holder, may_go_on: fn() -> Bool) {
  before = bytes_held()
  while tasks.sleep(check_interval) is :woke and may_go_on() {
    make_room(holder, max(bytes_held() - before, 0))
  }
}

// This includes a search that's under way.
fn bytes_held() -> Int {
  limits.memory - (runtime.read(:memory_left) else limits.memory)
}

// The runtime begins to stop connections at `Split.large`, and counts freed pages that it has kept.
fn is_short(bytes: Int) -> Bool {
  limit = runtime.read(:memory_limit) else return false
  used = runtime.read(:memory) else return false
  used + bytes + margin() > Split.large.of(limit) - Split.idle.of(limit)
}

// This is for what searches take between two checks. A write may have half of it.
fn margin() -> Int { min(16 << 20, (runtime.read(:memory_limit) else 0) / 8) }
