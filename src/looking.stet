// Runs a connection's searches, which can take minutes, while other connections are served.
import cores
import tasks
import server/listener { Connection, EndReason }
import server/slots
import ./following { Findings, Following }
import ./library { database }
import ./memory { Holder }
import ./names { Name }
import ./presence { Presence }

// Most searches are over well before this.
const long_search = 500ms

// The search stops, and the connection ends, if the client leaves meanwhile.
pub fn look(
  edit connection: Connection,
  client: Presence,
  holder: Holder,
  following: Following,
  name: Name,
) -> Findings {
  claim if succeeds { result.are_for(following.phrase(name)) }

  findings = tasks.cancel_when_with(
    edit connection,
    () => look_in_turn(holder, following, name),
    (edit it) => client.watch(edit it),
  )
  findings else fail if tasks.is_canceled() { EndReason.draining } else { EndReason.closed }
}

// A new phrase is sought in the whole library. If that takes long, it starts again when a core is
// free for it, since a crowd of such searches would hold up everyone's notices.
fn look_in_turn(holder: Holder, following: Following, name: Name) -> Findings? {
  if not following.is_new(name) { return compute(holder, following, name) }

  quick = tasks.limit_waits(long_search, () => compute(holder, following, name))
  if quick is not none { return quick }

  // A tenant is a client's address. The spare slot is so that one address can't hold them all.
  count = cores.count()
  try slots.run_when_free(
    "search",
    () => count + 1,
    forever,
    count,
    () => compute(holder, following, name),
  )
}

// Returns none if it's canceled or runs out of time.
fn compute(holder: Holder, following: Following, name: Name) -> Findings? {
  library = database.state()
  tasks.cancel_when(
    () => cores.compute(() => following.look(name, library)),
    () => memory.keep_making_room(holder),
  )
}
