// Runs a connection's searches, which can take minutes, while other connections are served.
import cores
import net
import tasks
import server/listener { EndReason }
import server/slots
import ./following { Findings, Following }
import ./library { database }
import ./memory { Holder }
import ./names { Name }

// Most searches are over well before this.
const long_search = 500ms

// The connection ends if its client leaves meanwhile. Otherwise its waiting requests would run
// later, when the client may have sent them again and gone on to write more.
pub fn look(socket: net.ConnId, holder: Holder, following: Following, name: Name) -> Findings {
  claim if succeeds { result.are_for(following.phrase(name)) }

  findings =
    tasks.cancel_when(() => look_in_turn(holder, following, name), () => wait_for_hang_up(socket))
  findings else fail if tasks.is_canceled() { EndReason.draining } else { EndReason.closed }
}

// A new phrase is sought in the whole library. If that takes long, it starts again when a core is
// free for it, since a crowd of such searches would hold up everyone's notices.
fn look_in_turn(holder: Holder, following: Following, name: Name) -> Findings? {
  if not following.is_new(name) { return compute(holder, following, name) }

  quick = tasks.limit_waits(long_search, () => compute(holder, following, name))
  if quick is not none { return quick }

  // A tenant is a client's address. The spare slot is so that one address can't hold them all.
  count = cores.count()
  try slots.run_when_free(
    "search",
    () => count + 1,
    forever,
    count,
    () => compute(holder, following, name),
  )
}

// Returns none if it's canceled or runs out of time.
fn compute(holder: Holder, following: Following, name: Name) -> Findings? {
  library = database.state()
  tasks.cancel_when(
    () => cores.compute(() => following.look(name, library)),
    () => memory.keep_making_room(holder),
  )
}

// A client that has stopped sending may still be listening, and only a write can tell. So this
// sends it a blank line every second, which the client's system rejects if it has left.
fn wait_for_hang_up(socket: net.ConnId) {
  if tasks.sleep(long_search) is not :woke or Net.wait_for_close(socket) is not :closed { return }
  while Net.write_some(socket, "\n") is not :closed {
    for _ in 0..20 {
      if tasks.sleep(50ms) is not :woke or Net.peek(socket) is :broken { return }
    }
  }
}
