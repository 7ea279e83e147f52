// Handles one connection. A write gets its reply only once it's on disk, and scholars see only
// what's on disk. Each scholar's own task does their matching, so there's no queue of notices, and
// one who reads slowly just sees several changes at once.
import error
import net
import tasks
import server/listener { Connection, EndReason }
import server/rules
import ./following { Findings, Following }
import ./library { database, Library, Write }
import ./looking
import ./memory { Holder }
import ./names { Name }
import ./notes { format_note }
import ./notices
import ./presence { Presence }
import ./protocol { Request }
import ./refusal { Refusal }
import ./tracking { TooManyMatches }

const max_line_size = 8_192
const notes_per_read = 256

pub const options: listener.Options = listener.Options {
  idle_timeout: 1h,  // A scribe may spend a long time over one faded sign.
  request_read_timeout: 5m,
  shutdown_timeout: 4s,
  queues_new_callers: false,  // A scribe mustn't wait in line behind scholars' searches.
  files_per_connection: 0,
  memory_per_connection: memory.per_connection,
  limits: memory.limits,
}

// What the broker keeps for one connection.
type Client { holder: Holder, presence: Presence, following: Following }

type Answer =
  | reply(Text)
  | last_reply(Text)  // The connection is closed after this.

pub fn handle_connection(edit connection: Connection, holder: Holder) {
  var client = Client { holder, presence: Presence(), following: Following() }
  loop {
    line = client.next_request(edit connection)
    match client.answer(edit connection, line) {
      :reply(text) => client.presence.reply(edit connection, "{text}\n")
      :last_reply(text) => return connection.send("{text}\n")
    }
  }
}

pub fn send_goodbye(socket: net.Conn, reason: EndReason) {
  match reason {
    :full => _ = Net.write(socket, "BYE full\n")
    :idle => _ = Net.write(socket, "BYE idle\n")
    :too_long => _ = Net.write(socket, "BYE too_long\n")
    :draining => _ = Net.write(socket, "BYE shutdown\n")
    :stopped(_) | :closed | :aborted => {}
  }
}

// ## Reading

// Sends notices until there's a request, and then those for all that was saved before it.
fn Client.next_request(edit self, edit connection: Connection) -> List<u8> {
  loop {
    memory.make_room(@holder)
    received = @presence.reading(
      edit connection,
      (edit it) => read_line_or_news(edit it, @following),
    ) catch reason {
      if reason is :closed | :too_long { @send_last_notices(edit connection) }
      fail reason
    }

    @send_notices(edit connection)
    if take received is some(line) and not line.trim().is_empty() { return line }
  }
}

// Returns none if the library changes first.
fn read_line_or_news(edit connection: Connection, following: Following) -> List<u8>? {
  connection.mark_idle()
  seen = following.oldest_revision() else {
    connection.idle_timeout = options.idle_timeout
    return connection.read_line(max_line_size)
  }

  connection.idle_timeout = forever  // A scholar may only listen. TCP keepalive drops a dead one.
  news = database.watch(library => library.revision > seen) catch _ { fail EndReason.aborted }
  connection.read_line_or(max_line_size, news.key, () => news.is_due())
}

// ## Notices

// No more requests will be read, but the client may still be listening.
fn Client.send_last_notices(edit self, edit connection: Connection) {
  @send_notices(edit connection)
  connection.flush()
  connection.mark_idle()
}

fn Client.send_notices(edit self, edit connection: Connection) {
  for name in @following.names_behind(database.state().revision) {
    connection.flush()
    @presence.check(edit connection)
    findings = @search(edit connection, name) catch TooManyMatches(_) {
      _ = @following.unfollow(name)
      connection.send(notices.dropped(name))
      continue
    }

    memory.make_room(@holder, @following.bytes_to_accept(name, findings))
    for (manuscript, news) in @following.accept(name, findings) {
      for gone in news.withdrawn { connection.send(notices.withdrawn(name, manuscript, gone)) }
      for found in news.found {
        connection.send(notices.found(name, @following.phrase(name), manuscript, found))
      }
    }
  }
}

// The search stops, and the connection ends, if the client leaves meanwhile.
fn Client.search(self, edit connection: Connection, name: Name) -> Findings {
  claim if succeeds { result.are_for(@following.phrase(name)) }

  findings = tasks.cancel_when_with(
    edit connection,
    () => looking.look(@holder, @following, name),
    (edit it) => @presence.watch(edit it),
  )
  findings else fail if tasks.is_canceled() { EndReason.draining } else { EndReason.closed }
}

// ## Requests

fn Client.answer(edit self, edit connection: Connection, line: [u8]) -> Answer {
  text = {
    request = protocol.parse(line)
    memory.lend_to_write(bytes_needed(request), () => {
      @presence.check(edit connection)  // This comes after every wait.
      carry_out(edit @following, request)
    })
  } catch e {
    match e {
      EndReason(reason) => fail reason

      // The client may be speaking another protocol, so its later lines mustn't run as commands.
      Refusal(:unknown) => return :last_reply(Refusal.unknown.reply())
      Refusal(refusal) => refusal.reply()
      error.Error(failure) => {
        Log.line("can't save a change: {failure}")
        return :last_reply("ERR down")
      }
    }
  }

  :reply(text)
}

// Only an erasure needs enough memory to matter.
fn bytes_needed(request: Request) -> Int {
  :write(name, version, :erase(position)) = request else return 0
  database.state().bytes_to_erase(name, version, position)
}

fn carry_out(edit following: Following, request: Request) -> Text {
  match request {
    :write(name, version, write) => "OK {save(name, version, write)}"
    :read(name, position) => read_notes(database.state(), name, position)
    :version(name) => "OK {database.state().version(name)}"
    :follow(name, phrase) => {
      following.follow(name, phrase)
      "OK"
    }
    :unfollow(name) => {
      if not following.unfollow(name) { fail Refusal.missing }
      "OK"
    }
    :ping => "OK"
  }
}

// Returns the manuscript's size once the change is on disk.
fn save(name: Name, version: Int?, write: Write) -> Size {
  database.change(rules.no_caller(), (library, _) => library.write(name, version, write))
}

fn read_notes(library: Library, name: Name, position: Size) -> Text {
  manuscript = library.manuscript(name)
  if position > manuscript.size { fail Refusal.number }

  var reply = "OK {manuscript.size}"
  for note in library.notes(name, position, min(position + notes_per_read, manuscript.size)) {
    reply.add(" {format_note(note)}")
  }

  reply
}
