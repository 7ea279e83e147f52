// Handles one connection. A write gets its reply only once it's on disk.
import error
import net
import server/listener
import server/rules
import ./library { database, Library }
import ./names { Name }
import ./notes { format_note }
import ./protocol { Request }
import ./refusal { Refusal }

const max_line_size = 8_192
const notes_per_read = 256

pub const options: listener.Options = listener.Options {
  idle_timeout: 1h,  // A scribe may spend a long time over one faded sign.
  request_read_timeout: 5m,
  shutdown_timeout: 4s,
  files_per_connection: 0,
}

pub fn handle_connection(edit connection: listener.Connection) {
  loop {
    connection.mark_idle()
    line = connection.read_line(max_line_size)
    if line.trim().is_empty() { continue }

    reply = respond(protocol.parse(line)) catch e {
      match e {
        // The client may be speaking another protocol, so its later lines mustn't run as commands.
        Refusal(:unknown) => return connection.send("{Refusal.unknown.reply()}\n")
        Refusal(refusal) => refusal.reply()
        error.Error(failure) => {
          Log.line("can't save a change: {failure}")
          return connection.send("ERR down\n")
        }
      }
    }

    connection.send("{reply}\n")
  }
}

pub fn send_goodbye(socket: net.Conn, reason: listener.EndReason) {
  match reason {
    :full => _ = Net.write(socket, "BYE full\n")
    :idle => _ = Net.write(socket, "BYE idle\n")
    :too_long => _ = Net.write(socket, "BYE too_long\n")
    :draining => _ = Net.write(socket, "BYE shutdown\n")
    :stopped(_) | :closed | :aborted => {}
  }
}

fn respond(request: Request) -> Text {
  match request {
    :append(name, position, added) => {
      size =
        database.change(rules.no_caller(), (library, _) => library.append(name, position, added))
      "OK {size}"
    }
    :read(name, position) => read_notes(database.state(), name, position)
  }
}

fn read_notes(library: Library, name: Name, position: Size) -> Text {
  manuscript = library.manuscript(name)
  if position > manuscript.size { fail Refusal.number }

  var reply = "OK {manuscript.size}"
  for note in library.notes(name, position, min(position + notes_per_read, manuscript.size)) {
    reply.add(" {format_note(note)}")
  }

  reply
}
