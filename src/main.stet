// Merges a drilling rig's sensor streams into a log by depth. README.md has the protocol.
import cli
import io
import net
import system
import tasks
import server/config
import server/listener
import server/rules
import server/saved_state
import ./history { database }
import ./lag { LagTable }
import ./limits { Limits, Rate }
import ./merge { Settings }
import ./talk
import ./units { Depth, Metres, Tolerance }

// Frames reach the history by one path, whose claims say where they came from.
claim never uses history.History.record except [talk.save]

// Replies leave by one path, whose claim says that they leave at once.
claim never uses listener.Connection.send except [talk.reply]

data Options is cli.Cli {
  listen: net.Address,             // where sensors and geologists connect
  data: cli.File,                  // the folder that holds this well's frames
  lag: cli.File,                   // a CSV file with the columns depth and strokes
  max_gap: Duration = 60s,         // the longest time between a sensor's frames to interpolate over
  hole_depth: Metres?,             // how deep the hole already is, in metres, if the folder is new
  max_pump_rate: Rate?,            // the most strokes a minute, for all the pumps
  max_drill_rate: Rate?,           // the most metres that can be drilled in an hour
  bottom_tolerance: Metres = 0.1,  // how many metres off bottom is still on bottom, up to 2
}

fn read_lag_table(path: Path) -> LagTable {
  lag.parse(io.read_text(path)) catch e { fail config.exit_error(2, "--lag: {e}") }
}

// Without this, a bit that's run into an existing hole would seem to drill it.
fn set_initial_depth(metres: Metres) {
  depth = Depth.of(metres.units) else fail config.exit_error(2, "--hole-depth is out of range")
  is_set = database.change(rules.no_caller(), (history, _) => history.set_initial_depth(depth))
  if not is_set {
    fail config.exit_error(2, "this well's log began with another --hole-depth")
  }
}

fn serve(address: net.Address, settings: Settings, limits: Limits) {
  has_listened = listener.serve(
    address.host,
    address.port,
    talk.options,
    port => Console.line("listening on {address.line_with_port(port)}"),
    connection => talk.handle_connection(edit connection, settings, limits),
    talk.send_goodbye,
  )
  if not has_listened { tasks.quit(1) }
}

fn main() {
  system.private_file_modes()  // so that this machine's other users can't read what it saves
  options = cli.read<Options>("merger")
  settings = Settings { lags: read_lag_table(options.lag.path()), max_gap: options.max_gap }
  limits = Limits { pump_rate: options.max_pump_rate, drill_rate: options.max_drill_rate }
  tolerance = Tolerance.of(options.bottom_tolerance.units)
    else fail config.exit_error(2, "--bottom-tolerance has to be from 0 to 2")
  with saved_state.Store = database.open_in(options.data.path(), saved_state.Options {}) {
    database.upkeep().run(() => {
      if options.hole_depth is some(metres) { set_initial_depth(metres) }
      database.change(rules.no_caller(), (history, _) => history.set_tolerance(tolerance))
      serve(options.listen, settings, limits)
    })
  }
}
