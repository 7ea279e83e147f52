// broker --listen HOST:PORT [--data DIR]
//
// Saves the chant that scribes type, and tells scholars where it resembles the phrases that they
// follow. README.md has the protocol.
import cli
import net
import system
import tasks
import server/listener
import server/saved_state
import ./library { database }
import ./memory
import ./talk

data Options is cli.Cli {
  listen: net.Address,  // where scribes and scholars connect
  data: cli.File?,      // the folder that holds the manuscripts (data by default)
}

fn serve(address: net.Address) {
  has_listened = listener.serve(
    address.host,
    address.port,
    talk.options,
    port => Console.line("listening on {address.line_with_port(port)}"),
    connection => memory.as_holder(holder => talk.handle_connection(edit connection, holder)),
    talk.send_goodbye,
  )
  if not has_listened { tasks.quit(1) }
}

fn main() {
  system.private_file_modes()
  options = cli.read<Options>("broker")
  data: Path = options.data?.path() else "data"
  with saved_state.Store = database.open_in(data), memory.Usage = memory.Ledger() {
    database.upkeep().run(() => serve(options.listen))
  }
}
