// Runs a connection's searches, which can take minutes, while other connections are served.
import cores
import net
import tasks
import server/listener { EndReason }
import ./following { Findings, Following }
import ./library { database }
import ./names { Name }

// Most searches are over well before this.
const long_search = 500ms

// The connection ends if its client leaves meanwhile. Otherwise its waiting requests would run
// later, when the client may have sent them again and gone on to write more.
pub fn look(socket: net.ConnId, following: Following, name: Name) -> Findings {
  claim if succeeds { result.are_for(following.phrase(name)) }

  findings = tasks.cancel_when(() => compute(following, name), () => wait_for_hang_up(socket))
  findings else fail if tasks.is_canceled() { EndReason.draining } else { EndReason.closed }
}

// Returns none if it's canceled.
fn compute(following: Following, name: Name) -> Findings? {
  library = database.state()
  cores.compute(() => following.look(name, library))
}

// A client that has stopped sending may still be listening, and only a write can tell. So this
// sends it a blank line every second, which the client's system rejects if it has left.
fn wait_for_hang_up(socket: net.ConnId) {
  if tasks.sleep(long_search) is not :woke or Net.wait_for_close(socket) is not :closed { return }
  while Net.write_some(socket, "\n") is not :closed {
    for _ in 0..20 {
      if tasks.sleep(50ms) is not :woke or Net.peek(socket) is :broken { return }
    }
  }
}
