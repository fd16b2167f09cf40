// These tests run the real main on a simulated network, disk and clock.
import crc
import tasks
import server/scenarios { close, move_clock, power_loss, set_disk_fault, start, write_bytes }

with scenarios

// ## Starting the server

const lag_csv = "depth,strokes\n0,20\n2000,20\n"

pub const usual_flags: List<Text> = [
  "--listen", "127.0.0.1:8090", "--data", "well", "--lag", "lag.csv",
]

pub fn with_flags(flags: [Text], scenario: fn()) {
  scenarios.run(main, settings: usual_flags + flags, files: [("lag.csv", lag_csv)], scenario)
}

pub fn with_server(scenario: fn()) { with_flags([], scenario) }

pub fn tolerating(metres: Str) -> List<Text> { ["--bottom-tolerance", metres] }

// Stops the server, and expects it not to start again with these flags. Returns what it says.
pub fn refusal(flags: Str) -> Text {
  scenarios.send_sigterm()
  run = scenarios.run_command("{usual_flags.join(" ")} {flags}")
  expect run.exit_code == 2 and run.stdout == ""
  run.stderr
}

// ## Writing frames

pub fn framed(body: Str) -> Text { "{body}*{Int(crc.crc32(0, body)).hex(8)}\n" }

// The frame with a wrong checksum.
pub fn garbled(body: Str) -> Text { "{body}*{Int(~crc.crc32(0, body)).hex(8)}\n" }

// How a reply names the frame.
pub fn label_of(body: Str) -> Str { body.cut_last(' ').0 }

// Frames of one kind, from their fields. A comma separates each frame from the next.
fn bodies_of(kind: Str, fields: Str) -> List<Text> {
  fields.split(',').map(it => "{kind} {it.trim()}")
}

pub fn depths(fields: Str) -> List<Text> { bodies_of("DEPTH", fields) }

pub fn strokes(fields: Str) -> List<Text> { bodies_of("STROKES", fields) }

pub fn cuttings(fields: Str) -> List<Text> { bodies_of("CUTTINGS", fields) }

// ## Talking to the server

// Sends text on the named connection, which stays open, and returns the reply.
pub fn send(connection: Str, text: Str) -> Text {
  write_bytes(connection, text, 5s).bytes().utf8_lossy().trim_end()
}

pub fn send_frame(connection: Str, body: Str) -> Text { send(connection, framed(body)) }

pub fn send_frames(connection: Str, bodies: [Text]) -> Text {
  send(connection, bodies.map(body => framed(body)).join(""))
}

// Sets up a rig, and expects every frame to be saved. A restart closes the connection, so name
// another after one.
pub fn save(bodies: [Text], connection: Str = "rig") {
  expect send_frames(connection, bodies) == bodies.map(body => "OK {label_of(body)}").join("\n")
}

// Sends text, and expects the server to close the connection after the replies that are returned.
pub fn last_replies(connection: Str, text: Str) -> Text {
  reply = write_bytes(connection, text, 5s)
  expect reply.is_closed()
  reply.bytes().utf8_lossy().trim_end()
}

pub fn intervals_of(range: Str) -> List<Text> {
  send("geologist", "INTERVALS {range}\n").lines().map(line => copy line)
}

// ## A steady rig

// A metre every ten seconds, at a stroke a second. The lag is 20 strokes.
pub const depth_frames: List<Text> = ["DEPTH 0 100", "DEPTH 60000 106"]
pub const stroke_frames: List<Text> = ["STROKES 0 0", "STROKES 60000 60"]

pub const cuttings_frames: List<Text> = [
  "CUTTINGS 10000 gas 1",
  "CUTTINGS 30000 gas 2.5",
  "CUTTINGS 30000 rock shale",
  "CUTTINGS 55000 gas 4",
]

pub const whole_log = """
  101.000 gas 2.5 10000 30000
  101.000 rock shale 10000 30000
  103.500 gas 4 35000 55000
  END 3
  """

// ## Limits

test "one false count gives no wrong depth, even after a restart with another limit" {
  with_flags(["--max-pump-rate", "600"], () => {
    counts: List<Text> = [
      "STROKES 0 5000", "STROKES 29000 5029", "STROKES 30000 0", "STROKES 31000 5031",
      "STROKES 60000 5060",
    ]
    readings: List<Text> = ["CUTTINGS 25000 gas 1", "CUTTINGS 35000 gas 2", "CUTTINGS 55000 gas 3"]
    save(depth_frames + counts + readings)

    listings = [
      "100.500 gas 1 5000 25000",
      "103.500 gas 3 35000 55000",
      "END 2",
      "35000 gas 2 counter_reset",
      "END 1",
    ]
    expect send("geologist", "LOG 0 200\nUNASSIGNED\n").lines() == listings
    start(each(usual_flags, usual_flags + ["--max-pump-rate", "1"]))
    expect send("again", "LOG 0 200\nUNASSIGNED\n").lines() == listings
    expect send_frames("again", counts).count("DUP ") == 5
    expect send("again", "LOG 0 200\nUNASSIGNED\n").lines() == listings
  })
}

test "the count may rise by what the pump limit allows, and ten strokes more" {
  with_flags(["--max-pump-rate", "600"], () => {
    (count, listings) = each(
      (50, "103.000 gas 1 30000 31000\nEND 1\nEND 0"),
      (51, "END 0\n31000 gas 1 counter_reset\nEND 1"),
    )
    save(depth_frames + ["STROKES 0 0", "STROKES 30000 30"])
    save(["STROKES 31000 {count}", "CUTTINGS 31000 gas 1"])
    expect send("geologist", "LOG 0 200\nUNASSIGNED\n") == listings
  })
}

const false_bottom: List<Text> = stroke_frames + [
  "DEPTH 0 100",
  "DEPTH 1000 130",
  "DEPTH 2000 100.2",
  "DEPTH 60000 106",
  "CUTTINGS 20500 gas 1",
  "CUTTINGS 30000 gas 2",
]

test "one false bottom is refused, and gives no wrong depth" {
  with_flags(["--max-drill-rate", "360"], () => {
    replies = send_frames("rig", false_bottom)
    expect replies.lines()[3] == "ERR unlikely DEPTH 1000" and replies.count("OK ") == 7
    expect send("rig", "LOG 0 200\n") == "100.050 gas 1 500 20500\n101.000 gas 2 10000 30000\nEND 2"
    expect send("rig", "STATUS\n").starts_with("STATUS hole=106.000 ")
  })
}

test "a bottom that was believed stays after a restart with a drilling limit" {
  with_server(() => {
    save(false_bottom)
    expect send("rig", "LOG 0 200\n") == "115.000 gas 1 500 20500\nEND 1"

    start(usual_flags + ["--max-drill-rate", "360"])
    expect send_frames("again", false_bottom).count("DUP ") == 8
    expect send("again", "LOG 0 200\n") == "115.000 gas 1 500 20500\nEND 1"
  })
}

test "the drilling limit is on new hole alone, and other refusals come first" {
  with_flags(["--max-drill-rate", "360"], () => {
    exchange = [
      ("DEPTH 0 100", "OK DEPTH 0"),
      ("DEPTH 1000 100.201", "ERR unlikely DEPTH 1000"),
      ("DEPTH 1000 100.2", "OK DEPTH 1000"),
      ("DEPTH 2000 10", "OK DEPTH 2000"),
      ("DEPTH 3000 100.4", "OK DEPTH 3000"),
      ("DEPTH 2500 130", "ERR late DEPTH 2500"),
      ("DEPTH 3000 130", "ERR conflict DEPTH 3000"),
      ("DEPTH 303000 130", "OK DEPTH 303000"),
    ]
    for (body, reply) in exchange { expect send_frame("bit", body) == reply }
  })
}

test "an unlikely frame changes nothing, so it's judged afresh if it comes again" {
  with_flags(["--max-drill-rate", "360"], () => {
    exchange = [
      ("DEPTH 0 100", "OK DEPTH 0"),
      ("DEPTH 2000 100.4", "ERR unlikely DEPTH 2000"),
      ("DEPTH 2000 100.4", "ERR unlikely DEPTH 2000"),
      ("DEPTH 1000 100.2", "OK DEPTH 1000"),
      ("DEPTH 2000 100.4", "OK DEPTH 2000"),
      ("DEPTH 2000 100.4", "DUP DEPTH 2000"),
    ]
    expect send_frames("bit", exchange.map(it => copy it.0)).lines() == exchange.map(it => it.1)
  })
}

test "the first depth frame is believed, and a hole that was already there isn't new" {
  with_flags(["--max-drill-rate", "1", "--hole-depth", "900"], () => {
    (first, bottom) = each((100, 900), (1_500, 1_500))
    expect send_frame("bit", "DEPTH 0 {first}") == "OK DEPTH 0"
    expect send_frame("bit", "DEPTH 1 {bottom}.101") == "ERR unlikely DEPTH 1"
    expect send_frame("bit", "DEPTH 1 {bottom}.1") == "OK DEPTH 1"
  })
}

test "the drilling limit's spare is the bottom tolerance, but at least 0.1 m" {
  (tolerance, rate, exchange): (Str, Str, List<(Str, Str)>) = match each(0..3) {
    0 => ("0.35", "22", [("100.167", "OK")])
    1 => ("0.35", "36", [("100.381", "ERR unlikely"), ("100.38", "OK")])
    else => ("0", "36", [("100.131", "ERR unlikely"), ("100.13", "OK")])
  }

  with_flags(tolerating(tolerance) + ["--max-drill-rate", rate], () => {
    save(depths("0 100"))
    for (bit, verdict) in exchange {
      expect send_frame("rig", "DEPTH 3000 {bit}") == "{verdict} DEPTH 3000"
    }
  })
}

test "every frame gets the spare" {
  with_flags(tolerating("2") + ["--max-drill-rate", "1"], () => {
    save(depths("0 100, 1 102, 2 104"))
    expect send_frame("rig", "DEPTH 3 106.001") == "ERR unlikely DEPTH 3"
    expect send("rig", "STATUS\n") == "STATUS hole=104.000 readings=0 bit=104.000 depth_time=2"
  })
}

test "a backlog's spare is the tolerance for each frame's own time" {
  with_flags(tolerating("0.35") + ["--max-drill-rate", "36"], () => {
    save(depths("0 100"))
    save(strokes("10000 0"))
    start(usual_flags + ["--max-drill-rate", "36"])
    expect send_frames("again", ["DEPTH 10000 100.45", "DEPTH 11000 100.561", "DEPTH 11000 100.56"])
      == "OK DEPTH 10000\nERR unlikely DEPTH 11000\nOK DEPTH 11000"
  })
}

// ## Failures

test "a frame that can't be saved ends the connection, and can be sent again" {
  with_server(() => {
    set_disk_fault(:full)
    reply = write_bytes("bit", framed("DEPTH 1000 10") + framed("DEPTH 2000 11"), 5s)
    expect reply.bytes() == "ERR down\n"
    expect reply.is_closed()

    set_disk_fault(:ok)
    expect send_frame("again", "DEPTH 1000 10") == "OK DEPTH 1000"
  })
}

test "whatever fails, a frame that was acknowledged, even as a repeat, is kept" {
  with_server(() => {
    replies = simulate(() => tasks.map_index(2, i => send_frame("{i}", "DEPTH 1000 10")))
    power_loss()
    start([])

    was_acknowledged = replies.has("OK DEPTH 1000") or replies.has("DUP DEPTH 1000")
    again = send_frame("again", "DEPTH 1000 10")
    expect again == "DUP DEPTH 1000" or (again == "OK DEPTH 1000" and not was_acknowledged)
  })
}

test "whatever fails, sensors that send their frames again make the same log" {
  with_server(() => {
    streams = [depth_frames, stroke_frames, cuttings_frames]
    replies = simulate(() => tasks.map_index(3, i => send_frames("{i}", streams[i])))
    power_loss()
    start([])

    for i, stream in streams {
      again = send_frames("again", stream).lines().map(line => copy line)
      expect again.size == stream.size
      for at, body in stream {
        label = label_of(body)
        was_acknowledged = replies[i].lines().has("OK {label}")
        expect again[at] == "DUP {label}" or (again[at] == "OK {label}" and not was_acknowledged)
      }
    }

    expect send("again", "LOG 0 9999\n") == whole_log
  })
}
