// Handles one connection. A frame is acknowledged only once it's on disk.
import net
import tasks
import server/listener
import server/rules
import ./history { Receipt, database }
import ./merge { Settings }
import ./protocol { Frame, Listing, Request }
import ./queries

const max_line_size = 256

pub const options: listener.Options = listener.Options {
  idle_timeout: 1h,  // Cuttings may be sampled rarely.
  request_read_timeout: 30s,
  shutdown_timeout: 4s,
  files_per_connection: 0,
}

pub fn handle_connection(edit connection: listener.Connection, settings: Settings) {
  var request = read_request(edit connection)

  // Noise doesn't end a stream. But a client that begins with it may be speaking another protocol,
  // so its later lines mustn't be taken for frames.
  if request is :garbled { return connection.send("ERR garbled\n") }

  loop {
    match request {
      :garbled => connection.send("ERR garbled\n")
      :invalid => connection.send("ERR invalid\n")
      :status => connection.send(queries.status(database.state()))
      :list(listing) => send_listing(edit connection, settings, listing)
      :frame(frame) => {
        reply = save(frame) catch e {
          // Closing keeps later frames from being saved first, which would make this one late.
          Log.line("can't save a frame: {e}")
          return connection.send("ERR down\n")
        }

        connection.send(reply)
      }
    }

    request = read_request(edit connection)
  }
}

fn read_request(edit connection: listener.Connection) -> Request {
  connection.mark_idle()  // A shutdown doesn't wait for a connection that is between requests.
  line = connection.read_line(max_line_size) catch :too_long {
    connection.skip_line()
    return :garbled
  }

  protocol.parse(line)
}

// The listing is of the history as it stood when it began, and sensors carry on meanwhile.
fn send_listing(edit connection: listener.Connection, settings: Settings, listing: Listing) {
  var count = 0
  queries.scan(database.state(), settings, listing, row => {
    if row is some(text) {
      connection.send(text)
      count += 1
    }

    if not tasks.yield_now() { fail listener.EndReason.aborted }
  })

  connection.send("END {count}\n")
}

// Returns the reply.
fn save(frame: Frame) -> Text {
  receipt = database.change(rules.no_caller(), (history, tx) => history.record(frame, tx.now))
  "{verdict(receipt)} {frame.label()}\n"
}

table verdict(receipt: Receipt) -> Str {
  :saved    => "OK"
  :repeated => "DUP"
  :conflict => "ERR conflict"
  :late     => "ERR late"
  :future   => "ERR future"
}

// The protocol has no message for the end of a connection.
pub fn send_goodbye(_socket: net.Conn, _reason: listener.EndReason) {}
