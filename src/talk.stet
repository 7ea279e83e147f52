// Handles one connection. A write gets its reply only once it's on disk, and scholars see only
// what's on disk. Each scholar's own task does their matching, so there's no queue of notices, and
// one who reads slowly just sees several changes at once.
import error
import net
import server/listener
import server/rules
import ./following { Following }
import ./library { database, Library, Write }
import ./looking
import ./memory { Holder }
import ./names { Name }
import ./notes { format_note }
import ./notices
import ./presence { Presence }
import ./protocol { Request }
import ./refusal { Refusal }
import ./tracking { TooManyMatches }

const max_line_size = 8_192
const notes_per_read = 256

pub const options: listener.Options = listener.Options {
  idle_timeout: 1h,  // A scribe may spend a long time over one faded sign.
  request_read_timeout: 5m,
  shutdown_timeout: 4s,
  queues_new_callers: false,  // A scribe mustn't wait in line behind scholars' searches.
  files_per_connection: 0,
  memory_per_connection: memory.per_connection,
  limits: memory.limits,
}

pub fn handle_connection(edit connection: listener.Connection, holder: Holder) {
  var following = Following(), client = Presence()
  loop {
    memory.make_room(holder)
    received = client.reading(
      edit connection,
      (edit it) => read_line_or_news(edit it, following),
    ) catch reason {
      // No more requests will be read, but the client may still be listening.
      if reason is :closed | :too_long {
        send_notices(edit connection, edit client, holder, edit following)
        connection.flush()
        connection.mark_idle()
      }

      fail reason
    }

    // A reply comes after the notices for all that was saved before its request.
    send_notices(edit connection, edit client, holder, edit following)
    line = received else continue
    if line.trim().is_empty() { continue }

    reply = carry_out(edit connection, edit client, edit following, protocol.parse(line)) catch e {
      match e {
        listener.EndReason(reason) => fail reason

        // The client may be speaking another protocol, so its later lines mustn't run as commands.
        Refusal(:unknown) => return connection.send("{Refusal.unknown.reply()}\n")
        Refusal(refusal) => refusal.reply()
        error.Error(failure) => {
          Log.line("can't save a change: {failure}")
          return connection.send("ERR down\n")
        }
      }
    }

    client.reply(edit connection, "{reply}\n")
  }
}

// Returns none if the library changes first.
fn read_line_or_news(edit connection: listener.Connection, following: Following) -> List<u8>? {
  connection.mark_idle()
  seen = following.oldest_revision() else {
    connection.idle_timeout = options.idle_timeout
    return connection.read_line(max_line_size)
  }

  connection.idle_timeout = forever  // A scholar may only listen. TCP keepalive drops a dead one.
  news = database.watch(library => library.revision > seen) catch _ {
    fail listener.EndReason.aborted
  }

  connection.read_line_or(max_line_size, news.key, () => news.is_due())
}

fn send_notices(
  edit connection: listener.Connection,
  edit client: Presence,
  holder: Holder,
  edit following: Following,
) {
  for name in following.names_behind(database.state().revision) {
    connection.flush()
    client.check(edit connection)
    findings = looking.look(
      edit connection,
      client,
      holder,
      following,
      name,
    ) catch TooManyMatches(_) {
      _ = following.unfollow(name)
      connection.send(notices.dropped(name))
      continue
    }

    memory.make_room(holder, following.bytes_to_accept(name, findings))
    for (manuscript, news) in following.accept(name, findings) {
      for gone in news.withdrawn { connection.send(notices.withdrawn(name, manuscript, gone)) }
      for found in news.found {
        connection.send(notices.found(name, following.phrase(name), manuscript, found))
      }
    }
  }
}

pub fn send_goodbye(socket: net.Conn, reason: listener.EndReason) {
  match reason {
    :full => _ = Net.write(socket, "BYE full\n")
    :idle => _ = Net.write(socket, "BYE idle\n")
    :too_long => _ = Net.write(socket, "BYE too_long\n")
    :draining => _ = Net.write(socket, "BYE shutdown\n")
    :stopped(_) | :closed | :aborted => {}
  }
}

fn carry_out(
  edit connection: listener.Connection,
  edit client: Presence,
  edit following: Following,
  request: Request,
) -> Text {
  bytes = match request {
    :write(name, version, :erase(at)) => database.state().bytes_to_erase(name, version, at)
    else => 0  // No other request needs enough to matter.
  }

  memory.lend_to_write(bytes, () => {
    client.check(edit connection)  // This comes after every wait.
    respond(edit following, request)
  })
}

fn respond(edit following: Following, request: Request) -> Text {
  match request {
    :write(name, version, write) => "OK {save(name, version, write)}"
    :read(name, position) => read_notes(database.state(), name, position)
    :version(name) => "OK {database.state().version(name)}"
    :follow(name, phrase) => {
      following.follow(name, phrase)
      "OK"
    }
    :unfollow(name) => {
      if not following.unfollow(name) { fail Refusal.missing }
      "OK"
    }
    :ping => "OK"
  }
}

// Returns the manuscript's size once the change is on disk.
fn save(name: Name, version: Int?, write: Write) -> Size {
  database.change(rules.no_caller(), (library, _) => library.write(name, version, write))
}

fn read_notes(library: Library, name: Name, position: Size) -> Text {
  manuscript = library.manuscript(name)
  if position > manuscript.size { fail Refusal.number }

  var reply = "OK {manuscript.size}"
  for note in library.notes(name, position, min(position + notes_per_read, manuscript.size)) {
    reply.add(" {format_note(note)}")
  }

  reply
}
