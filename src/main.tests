// Helpers for the tests in scenes/, which run the real main on a simulated network, disk and clock.
import crc
import server/scenarios { write_bytes }

// ## Starting the server

const lag_csv = "depth,strokes\n0,20\n2000,20\n"

pub const usual_flags: List<Text> = [
  "--listen", "127.0.0.1:8090", "--data", "well", "--lag", "lag.csv",
]

pub fn with_flags(flags: [Text], scenario: fn()) {
  scenarios.run(main, settings: usual_flags + flags, files: [("lag.csv", lag_csv)], scenario)
}

pub fn with_server(scenario: fn()) { with_flags([], scenario) }

pub fn tolerating(metres: Str) -> List<Text> { ["--bottom-tolerance", metres] }

// Stops the server, and expects it not to start again with these flags. Returns what it says.
pub fn refusal(flags: Str) -> Text {
  scenarios.send_sigterm()
  run = scenarios.run_command("{usual_flags.join(" ")} {flags}")
  expect run.exit_code == 2 and run.stdout == ""
  run.stderr
}

// ## Writing frames

pub fn framed(body: Str) -> Text { "{body}*{Int(crc.crc32(0, body)).hex(8)}\n" }

// The frame with a wrong checksum.
pub fn garbled(body: Str) -> Text { "{body}*{Int(~crc.crc32(0, body)).hex(8)}\n" }

// How a reply names the frame.
pub fn label_of(body: Str) -> Str { body.cut_last(' ').0 }

// Frames of one kind, from their fields. A comma separates each frame from the next.
fn bodies_of(kind: Str, fields: Str) -> List<Text> {
  fields.split(',').map(it => "{kind} {it.trim()}")
}

pub fn depths(fields: Str) -> List<Text> { bodies_of("DEPTH", fields) }

pub fn strokes(fields: Str) -> List<Text> { bodies_of("STROKES", fields) }

pub fn cuttings(fields: Str) -> List<Text> { bodies_of("CUTTINGS", fields) }

// ## Talking to the server

// Sends text on the named connection, which stays open, and returns the reply.
pub fn send(connection: Str, text: Str) -> Text {
  write_bytes(connection, text, 5s).bytes().utf8_lossy().trim_end()
}

pub fn send_frame(connection: Str, body: Str) -> Text { send(connection, framed(body)) }

pub fn send_frames(connection: Str, bodies: [Text]) -> Text {
  send(connection, bodies.map(body => framed(body)).join(""))
}

// Sets up a rig, and expects every frame to be saved. A restart closes the connection, so name
// another after one.
pub fn save(bodies: [Text], connection: Str = "rig") {
  expect send_frames(connection, bodies) == bodies.map(body => "OK {label_of(body)}").join("\n")
}

// Sends text, and expects the server to close the connection after the replies that are returned.
pub fn last_replies(connection: Str, text: Str) -> Text {
  reply = write_bytes(connection, text, 5s)
  expect reply.is_closed()
  reply.bytes().utf8_lossy().trim_end()
}

pub fn intervals_of(range: Str) -> List<Text> {
  send("geologist", "INTERVALS {range}\n").lines().map(line => copy line)
}

// ## A steady rig

// A metre every ten seconds, at a stroke a second. The lag is 20 strokes.
pub const depth_frames: List<Text> = ["DEPTH 0 100", "DEPTH 60000 106"]
pub const stroke_frames: List<Text> = ["STROKES 0 0", "STROKES 60000 60"]

pub const cuttings_frames: List<Text> = [
  "CUTTINGS 10000 gas 1",
  "CUTTINGS 30000 gas 2.5",
  "CUTTINGS 30000 rock shale",
  "CUTTINGS 55000 gas 4",
]

pub const whole_log = """
  101.000 gas 2.5 10000 30000
  101.000 rock shale 10000 30000
  103.500 gas 4 35000 55000
  END 3
  """
