// Merges a drilling rig's sensor streams into a log by depth. README.md has the protocol.
import cli
import net
import system
import tasks
import server/listener
import server/saved_state
import ./history { database }
import ./talk

data Options is cli.Cli {
  listen: net.Address,  // where sensors and geologists connect
  data: cli.File,       // the folder that holds this well's frames
}

fn serve(address: net.Address) {
  has_listened = listener.serve(
    address.host,
    address.port,
    talk.options,
    port => Console.line("listening on {address.line_with_port(port)}"),
    connection => talk.handle_connection(edit connection),
    talk.send_goodbye,
  )
  if not has_listened { tasks.quit(1) }
}

fn main() {
  system.private_file_modes()  // so that this machine's other users can't read what it saves
  options = cli.read<Options>("merger")
  with saved_state.Store = database.open_in(options.data.path(), saved_state.Options {}) {
    database.upkeep().run(() => serve(options.listen))
  }
}
