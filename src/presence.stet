// Notices when a client has closed its connection, so that its waiting requests are dropped. It may
// have sent them again since, or another scribe may have written what they would undo.
//
// TCP delivers a close only after all that was sent before it, and shows a client that has left
// just as it shows one that has only stopped sending. What tells them apart is a write, which the
// client's system rejects if it has left.
import net
import tasks
import server/listener { Connection, EndReason }

// A busy connection goes on for this long after its client was last known to be there.
const check_interval = 1s

// This is shorter, so that a client that's being sent replies needs no blank lines.
const reply_interval = 750ms

// A write that hasn't been rejected by then is taken to be waiting for the client to read.
const answer_time = 500ms

const poll_interval = 1ms

const never_woken = tasks.Notify.new()

// The write that a client's system will reject if the client has left, and what has to be added.
table Probe  | text: Str {
  blank_line | "\n"

  // The reply that has just been sent is enough, so the client sees nothing extra. Writing no bytes
  // only asks whether the socket is already known to be closed.
  sent_reply | ""
}

pub type Presence { last_known: MonotonicTime }

pub fn Presence.new() -> Presence { Presence { last_known: Clock.monotonic() } }

// Runs a read. If that has to wait for input, then the client is there until it ends.
pub fn Presence.reading<R: Owned>(
  edit self,
  edit connection: Connection,
  read: fn(edit Connection) -> R fails EndReason,
) -> R {
  has_to_wait = not connection.buffered().has('\n') and Net.peek(connection.socket) is :quiet
  received = read(edit connection)
  if has_to_wait { @last_known = Clock.monotonic() }
  received
}

// Fails if the client has left. Call it before doing anything for them.
pub fn Presence.check(edit self, edit connection: Connection) {
  if Clock.monotonic() - @last_known < check_interval { return }
  probe(edit connection, :blank_line)
  @last_known = Clock.monotonic()
}

// Sends a reply, and fails if that shows that the client has left. When a check is nearly due, the
// reply stands in for it, and saves the client a blank line.
pub fn Presence.reply(edit self, edit connection: Connection, text: Str) {
  connection.send(text)
  waited = Clock.monotonic() - @last_known
  if waited < reply_interval { return }
  probe(edit connection, :sent_reply)

  // After a long stall, `check` asks again, since some systems only report a rejection at the next
  // write.
  if waited < 2 * check_interval { @last_known = Clock.monotonic() }
}

// Keeps checking until the client leaves, or this is canceled.
pub fn Presence.watch(self, edit connection: Connection) {
  var wait = @last_known + check_interval - Clock.monotonic()
  while tasks.sleep(wait) is :woke {
    // A read that was canceled partway would look like a close.
    tasks.uncanceled(forever, () => probe(edit connection, :blank_line)) catch _ { return }
    wait = check_interval
  }
}

// If the client may have left, this waits for its system to accept or reject all that's been sent.
fn probe(edit connection: Connection, kind: Probe) {
  connection.flush()
  socket = connection.socket
  if may_have_left(edit connection) {
    if Net.write_some(socket, kind.text) is :closed { fail EndReason.closed }
    deadline = Clock.monotonic() + answer_time
    while Net.unacked_bytes(socket) > 0
        and Net.peek(socket) is not :broken
        and Clock.monotonic() < deadline {
      if tasks.sleep(poll_interval) is not :woke { fail EndReason.draining }
    }
  }

  if Net.peek(socket) is :broken { fail EndReason.closed }
}

// The client has stopped sending, or has sent more than the 64 KB that a connection reads ahead.
fn may_have_left(edit connection: Connection) -> Bool {
  while Net.peek(connection.socket) is :has_input {
    size = connection.buffered_size()
    _ = connection.wait_for(never_woken, 0s, () => false)
    if connection.buffered_size() == size { return true }
  }

  false
}
