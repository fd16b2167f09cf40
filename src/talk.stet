// Handles one connection. A frame is acknowledged only once it's on disk.
import error
import net
import tasks
import server/listener
import server/rules
import ./history { History, Receipt, database }
import ./limits { Limits }
import ./merge { Settings }
import ./protocol { Frame, Listing, Request }
import ./queries

const max_line_size = 256

// Frames that arrive together are saved together, so a backlog doesn't wait for the disk each time.
const max_batch_size = 1_000

// A listing may have nothing to send for minutes, so it looks this often for a reset.
const steps_per_check = 1_000

pub const options: listener.Options = listener.Options {
  idle_timeout: 1h,  // Cuttings may be sampled rarely.
  request_read_timeout: 30s,
  shutdown_timeout: 4s,
  queues_new_callers: false,  // A sensor that reconnects mustn't wait in line behind listings.
  files_per_connection: 0,
  memory_per_connection: 512 << 10,  // for a batch and its replies
}

pub fn handle_connection(edit connection: listener.Connection, settings: Settings, limits: Limits) {
  // Nothing is saved but the frames that were parsed from this connection.
  claim before save(frames, _) {
    every frame in frames { protocol.parse returned :frame(frame) }
  }

  // **A garbled frame can be replaced,** since nothing is saved after it that could take its place
  // or make it late.
  claim before save(_, _) { report_garbled never called }

  var requests = read_requests(edit connection)

  // A client that begins with noise may be speaking another protocol, so its later lines mustn't be
  // taken for frames.
  if requests[0] is :garbled { return report_garbled(edit connection) }

  var has_garbled = false
  loop {
    invariant were_parsed(requests)
    invariant has_garbled or report_garbled never called

    for group in requests.chunks_by(request => request is :frame(_)) {
      if group.has(:garbled) { has_garbled = true }

      // The garbled line may have been a frame, which has to be saved before this one.
      if has_garbled and group[0] is :frame(frame) {
        reply(edit connection, "ERR resend {frame.label()}\n")
        return finish_sending(edit connection)
      }

      answer(edit connection, settings, limits, group) catch error.Error(e) {
        // Closing keeps later frames from being saved first, which would make these ones late.
        Log.line("can't save frames: {e}")
        return reply(edit connection, "ERR down\n")
      }
    }

    requests = read_requests(edit connection)
  }
}

spec fn were_parsed(requests: [Request]) -> Bool {
  every request in requests {
    if request is :frame(frame) { protocol.parse returned :frame(frame) }
  }
}

// Waits for one request, and adds those that have arrived behind it.
fn read_requests(edit connection: listener.Connection) -> List<Request> {
  claim if succeeds { were_parsed(result) }

  connection.mark_idle()  // A shutdown doesn't wait for a connection that is between requests.
  var requests: List<Request> = [read_request(edit connection)]
  while requests.size < max_batch_size and connection.buffered().has('\n') {
    requests.push(read_request(edit connection))
  }

  requests
}

fn read_request(edit connection: listener.Connection) -> Request {
  line = connection.read_line(max_line_size) catch :too_long {
    connection.skip_line()
    return :garbled
  }

  protocol.parse(line)
}

// The requests are either all frames or none, so that the replies keep their order.
fn answer(
  edit connection: listener.Connection,
  settings: Settings,
  limits: Limits,
  requests: [Request],
) {
  claim before save(given, _) {
    not given.is_empty() and every frame in given { requests.has(:frame(frame)) }
  }

  claim before save(_, _) { requests.has(:garbled) or report_garbled never called }
  claim requests.has(:garbled) or report_garbled never called

  var frames = List<Frame>()
  for request in requests {
    match request {
      :garbled => report_garbled(edit connection)
      :invalid => reply(edit connection, "ERR invalid\n")
      :status => reply(edit connection, queries.status(database.state()))
      :list(listing) => send_listing(edit connection, settings, listing)
      :frame(frame) => frames.push(frame)
    }
  }

  if not frames.is_empty() { reply(edit connection, save(frames, limits)) }
}

// The listing is of the history as it stood when it began, and sensors carry on meanwhile.
fn send_listing(edit connection: listener.Connection, settings: Settings, listing: Listing) {
  var count = 0, steps = 0
  queries.scan(database.state(), settings, listing, row => {
    if row is some(text) {
      reply(edit connection, text)
      count += 1
    }

    steps += 1
    if steps % steps_per_check == 0 { fail_if_reset(edit connection) }
    if not tasks.yield_now() { fail listener.EndReason.aborted }
  })

  reply(edit connection, "END {count}\n")
}

// A client that has only closed its sending side may still be reading, so that isn't a failure.
fn fail_if_reset(edit connection: listener.Connection) {
  _ = connection.wait_for(tasks.Notify.new(), 0s, () => false)
}

fn report_garbled(edit connection: listener.Connection) { reply(edit connection, "ERR garbled\n") }

fn reply(edit connection: listener.Connection, text: Str) {
  // Nothing is held back, since the requests that are waiting behind this one may take minutes.
  claim if succeeds {
    after listener.Connection.send(_, _) returned _ { listener.Connection.flush returned _ }
  }

  connection.send(text)
  connection.flush()
}

// Drops the client's input until the replies have reached it, or it has stopped reading them. The
// listener waits only a few seconds, and input to a closed socket discards what's still unsent.
fn finish_sending(edit connection: listener.Connection) {
  Net.shutdown(connection.socket)
  var unsent = Net.unacked_bytes(connection.socket), progressed_at = Clock.monotonic()
  while unsent > 0 and Clock.monotonic() - progressed_at < options.write_timeout {
    connection.skip(connection.buffered_size())
    connection.mark_idle()
    _ = connection.wait_for_input_or(tasks.Notify.new(), 100ms, () => false)
    if not tasks.yield_now() { return }  // A flood of input would never make that wait.

    left = Net.unacked_bytes(connection.socket)
    if left < unsent { progressed_at = Clock.monotonic() }
    unsent = left
  }
}

// Saves the frames in one change, and returns their replies.
fn save(frames: [Frame], limits: Limits) -> Text {
  claim before History.record_all(_, given, _, judged_by) {
    given == frames and judged_by == limits
  }

  receipts =
    database.change(rules.no_caller(), (history, tx) => history.record_all(frames, tx.now, limits))
  var replies = ""
  for at, frame in frames { replies.add("{verdict(receipts[at])} {frame.label()}\n") }
  replies
}

table verdict(receipt: Receipt) -> Str {
  :saved    => "OK"
  :repeated => "DUP"
  :conflict => "ERR conflict"
  :late     => "ERR late"
  :future   => "ERR future"
  :unlikely => "ERR unlikely"
}

// The protocol has no message for the end of a connection.
pub fn send_goodbye(_socket: net.Conn, _reason: listener.EndReason) {}
