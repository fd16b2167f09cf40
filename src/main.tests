// These tests run the real main on a simulated network, disk and clock.
import crc
import tasks
import server/scenarios { close, move_clock, power_loss, set_disk_fault, start, write_bytes }

with scenarios

// ## Starting the server

const lag_csv = "depth,strokes\n0,20\n2000,20\n"

pub const usual_flags: List<Text> = [
  "--listen", "127.0.0.1:8090", "--data", "well", "--lag", "lag.csv",
]

pub fn with_flags(flags: [Text], scenario: fn()) {
  scenarios.run(main, settings: usual_flags + flags, files: [("lag.csv", lag_csv)], scenario)
}

pub fn with_server(scenario: fn()) { with_flags([], scenario) }

pub fn tolerating(metres: Str) -> List<Text> { ["--bottom-tolerance", metres] }

// Stops the server, and expects it not to start again with these flags. Returns what it says.
pub fn refusal(flags: Str) -> Text {
  scenarios.send_sigterm()
  run = scenarios.run_command("{usual_flags.join(" ")} {flags}")
  expect run.exit_code == 2 and run.stdout == ""
  run.stderr
}

// ## Writing frames

pub fn framed(body: Str) -> Text { "{body}*{Int(crc.crc32(0, body)).hex(8)}\n" }

// The frame with a wrong checksum.
pub fn garbled(body: Str) -> Text { "{body}*{Int(~crc.crc32(0, body)).hex(8)}\n" }

// How a reply names the frame.
pub fn label_of(body: Str) -> Str { body.cut_last(' ').0 }

// Frames of one kind, from their fields. A comma separates each frame from the next.
fn bodies_of(kind: Str, fields: Str) -> List<Text> {
  fields.split(',').map(it => "{kind} {it.trim()}")
}

pub fn depths(fields: Str) -> List<Text> { bodies_of("DEPTH", fields) }

pub fn strokes(fields: Str) -> List<Text> { bodies_of("STROKES", fields) }

pub fn cuttings(fields: Str) -> List<Text> { bodies_of("CUTTINGS", fields) }

// ## Talking to the server

// Sends text on the named connection, which stays open, and returns the reply.
pub fn send(connection: Str, text: Str) -> Text {
  write_bytes(connection, text, 5s).bytes().utf8_lossy().trim_end()
}

pub fn send_frame(connection: Str, body: Str) -> Text { send(connection, framed(body)) }

pub fn send_frames(connection: Str, bodies: [Text]) -> Text {
  send(connection, bodies.map(body => framed(body)).join(""))
}

// Sets up a rig, and expects every frame to be saved. A restart closes the connection, so name
// another after one.
pub fn save(bodies: [Text], connection: Str = "rig") {
  expect send_frames(connection, bodies) == bodies.map(body => "OK {label_of(body)}").join("\n")
}

// Sends text, and expects the server to close the connection after the replies that are returned.
pub fn last_replies(connection: Str, text: Str) -> Text {
  reply = write_bytes(connection, text, 5s)
  expect reply.is_closed()
  reply.bytes().utf8_lossy().trim_end()
}

pub fn intervals_of(range: Str) -> List<Text> {
  send("geologist", "INTERVALS {range}\n").lines().map(line => copy line)
}

// ## A steady rig

// A metre every ten seconds, at a stroke a second. The lag is 20 strokes.
pub const depth_frames: List<Text> = ["DEPTH 0 100", "DEPTH 60000 106"]
pub const stroke_frames: List<Text> = ["STROKES 0 0", "STROKES 60000 60"]

pub const cuttings_frames: List<Text> = [
  "CUTTINGS 10000 gas 1",
  "CUTTINGS 30000 gas 2.5",
  "CUTTINGS 30000 rock shale",
  "CUTTINGS 55000 gas 4",
]

pub const whole_log = """
  101.000 gas 2.5 10000 30000
  101.000 rock shale 10000 30000
  103.500 gas 4 35000 55000
  END 3
  """

// ## Hole depth

test "a restart with another --hole-depth is refused, and changes nothing" {
  with_flags(["--hole-depth", "900.5"], () => {
    save(depths("1 100"))
    expect refusal("--hole-depth {each("900.499", "900.501", "0")}")
      .contains("began with another --hole-depth")

    start(usual_flags)
    expect send("geologist", "STATUS\n")
      == "STATUS hole=900.500 readings=0 bit=100.000 depth_time=1"
  })
}

test "only a depth frame fixes --hole-depth" {
  with_flags(["--hole-depth", "900"], () => {
    save(strokes("0 0"))
    save(cuttings("0 gas 1"))
    start(usual_flags + ["--hole-depth", "800"])
    expect send("again", "STATUS\n") == "STATUS hole=800.000 readings=1 strokes=0 strokes_time=0"
    expect send_frame("again", "DEPTH 1 100") == "OK DEPTH 1"
    expect refusal("--hole-depth 900").contains("began with another --hole-depth")
  })
}

test "a log that began without --hole-depth can't be given one" {
  with_server(() => {
    save(depths("1 100"))
    expect refusal("--hole-depth 900").contains("began with another --hole-depth")
  })
}

// ## Bottom tolerance

const heaving_rig: List<List<Text>> = [
  ["DEPTH 0 100", "DEPTH 10000 101", "DEPTH 20000 100.7", "DEPTH 30000 101", "DEPTH 40000 102"],
  stroke_frames,
  ["CUTTINGS 25000 gas 1", "CUTTINGS 35000 gas 2", "CUTTINGS 40000 gas 3", "CUTTINGS 55000 gas 4"],
]

const heave_queries = "UNASSIGNED\nLOG 100 102\nINTERVALS 101 102 1\n"

const tolerated_heave = """
  END 0
  100.500 gas 1 5000 25000
  101.000 gas 2 15000 35000
  101.000 gas 3 20000 40000
  101.500 gas 4 35000 55000
  END 4
  101.000 102.000 DRILLED 1.000 30000 120.000 open
  101.000 102.000 NUMBERS gas 3 2 3 4
  END 2
  """

test "heave within the tolerance is on bottom, and is logged at the hole's depth" {
  flags = tolerating(each("0.3", "2"))
  with_flags(flags, () => {
    for frames in heaving_rig { save(frames) }
    expect send("geologist", heave_queries) == tolerated_heave
    start(usual_flags + flags)
    expect send("again", heave_queries) == tolerated_heave
  })
}

test "a millimetre beyond the tolerance is off bottom" {
  with_flags(tolerating("0.299"), () => {
    for frames in heaving_rig { save(frames) }
    expect send("geologist", "UNASSIGNED\nINTERVALS 101 102 1\n").lines() == [
      "40000 gas 3 off_bottom",
      "END 1",
      "101.000 102.000 DRILLED 1.000 29933 120.269 open",
      "101.000 102.000 NUMBERS gas 2 2 3 4",
      "END 2",
    ]
  })
}

test "the tolerance is 0.1 m by default, and may be 0" {
  (flags, speed) = each(
    (List<Text>(), "16667 215.996"),
    (tolerating("0.1"), "16667 215.996"),
    (tolerating("0"), "10001 359.964"),
  )
  with_flags(flags, () => {
    for frames in heaving_rig { save(frames) }
    expect send("geologist", "UNASSIGNED\nINTERVALS 101 102 1\n").lines() == [
      "35000 gas 2 off_bottom",
      "40000 gas 3 off_bottom",
      "END 2",
      "101.000 102.000 DRILLED 1.000 {speed} open",
      "101.000 102.000 NUMBERS gas 1 4 4 4",
      "END 2",
    ]
  })
}

test "a trip counts only while the bit is within the tolerance" {
  with_flags(tolerating("0.5"), () => {
    save(depths("0 100, 10000 100.5, 20000 90.5, 50000 90.5, 60000 100.5, 80000 101.5"))
    expect intervals_of("100 101 1")
      == ["100.000 101.000 DRILLED 1.000 21001 171.420 open", "END 1"]
  })
}

test "a tolerance is a depth from 0 to 2" {
  with_server(() => {
    value = each("2.001", "-0.1", "0.0005", "rough", "99999999999999999999")
    expect refusal("--bottom-tolerance{each(" ", "=")}{value}").contains("--bottom-tolerance")
  })
}

test "a restart with another tolerance, or none, leaves the log and its intervals as they were" {
  choices = [List<Text>(), tolerating("0"), tolerating("2")]
  with_flags(choices[each(0..3)], () => {
    for frames in heaving_rig { save(frames) }
    queries = heave_queries + "INTERVALS 101 101.5 1\n"
    listings = send("geologist", queries)
    expect listings.contains("done")
    for at, flags in choices {
      power_loss()
      start(usual_flags + flags)
      expect send("again {at}", queries) == listings
    }
  })
}

test "a restart sets the tolerance for what's drilled next, even without the flag" {
  with_flags(tolerating("0"), () => {
    save(depths("0 100"))
    save(strokes("0 0"))

    // Each minute is 20 s of heave and then 40 s of drilling a metre.
    for at, flags in [tolerating("0.3"), List<Text>()] {
      start(usual_flags + flags)
      (time, hole) = (60_000 * at, 100 + at)
      frames: List<Text> = [
        "DEPTH {time + 10_000} {hole - 1}.7",
        "DEPTH {time + 20_000} {hole}",
        "DEPTH {time + 60_000} {hole + 1}",
        "STROKES {time + 60_000} {60 * at + 60}",
        "CUTTINGS {time + 30_000} gas {at}",
      ]
      save(frames, connection: "rig {at}")
    }

    expect send("geologist", "LOG 0 200\nUNASSIGNED\nINTERVALS 100 102 1\n").lines() == [
      "100.000 gas 0 10000 30000",
      "END 1",
      "90000 gas 1 off_bottom",
      "END 1",
      "100.000 101.000 DRILLED 1.000 60000 60.000 open",
      "100.000 101.000 NUMBERS gas 1 0 0 0",
      "101.000 102.000 DRILLED 1.000 46667 77.142 open",
      "END 3",
    ]
  })
}

test "a slow sensor's backlog keeps the tolerance that was set for its time" {
  with_flags(tolerating("0.3"), () => {
    slow = each(0..3)
    for at, frames in heaving_rig {
      if at != slow { save(frames) }
    }

    start(usual_flags + tolerating("0"))
    save(heaving_rig[slow], connection: "backlog")
    expect send("geologist", heave_queries) == tolerated_heave
  })
}

test "a restart with the same tolerance needs no room on the disk" {
  with_flags(tolerating("0.3"), () => {
    for frames in heaving_rig { save(frames) }
    set_disk_fault(:full)
    start(usual_flags + tolerating("0.3"))
    expect send("geologist", heave_queries) == tolerated_heave
  })
}

test "whatever fails while the tolerance is being changed, the log stays" {
  set_time_limit(120s)
  with_flags(tolerating("0.3"), () => {
    for frames in heaving_rig { save(frames) }
    simulate(() => start(usual_flags + tolerating("0")))
    power_loss()
    start(usual_flags)
    expect send("geologist", heave_queries) == tolerated_heave
  })
}

// ## Limits

test "a limit is a whole number from 1 to 1,000,000" {
  with_server(() => {
    flag = each("--max-pump-rate", "--max-drill-rate")
    expect refusal("{flag} {each("0", "1.5", "1000001", "fast")}").contains(flag)
    for rate in ["1", "1000000"] {
      start(usual_flags + [flag, rate])
      expect send(rate, "STATUS\n") == "STATUS hole=0.000 readings=0"
    }
  })
}

test "one false count gives no wrong depth, even after a restart with another limit" {
  with_flags(["--max-pump-rate", "600"], () => {
    counts: List<Text> = [
      "STROKES 0 5000", "STROKES 29000 5029", "STROKES 30000 0", "STROKES 31000 5031",
      "STROKES 60000 5060",
    ]
    readings: List<Text> = ["CUTTINGS 25000 gas 1", "CUTTINGS 35000 gas 2", "CUTTINGS 55000 gas 3"]
    save(depth_frames + counts + readings)

    listings = [
      "100.500 gas 1 5000 25000",
      "103.500 gas 3 35000 55000",
      "END 2",
      "35000 gas 2 counter_reset",
      "END 1",
    ]
    expect send("geologist", "LOG 0 200\nUNASSIGNED\n").lines() == listings
    start(each(usual_flags, usual_flags + ["--max-pump-rate", "1"]))
    expect send("again", "LOG 0 200\nUNASSIGNED\n").lines() == listings
    expect send_frames("again", counts).count("DUP ") == 5
    expect send("again", "LOG 0 200\nUNASSIGNED\n").lines() == listings
  })
}

test "the count may rise by what the pump limit allows, and ten strokes more" {
  with_flags(["--max-pump-rate", "600"], () => {
    (count, listings) = each(
      (50, "103.000 gas 1 30000 31000\nEND 1\nEND 0"),
      (51, "END 0\n31000 gas 1 counter_reset\nEND 1"),
    )
    save(depth_frames + ["STROKES 0 0", "STROKES 30000 30"])
    save(["STROKES 31000 {count}", "CUTTINGS 31000 gas 1"])
    expect send("geologist", "LOG 0 200\nUNASSIGNED\n") == listings
  })
}

const false_bottom: List<Text> = stroke_frames + [
  "DEPTH 0 100",
  "DEPTH 1000 130",
  "DEPTH 2000 100.2",
  "DEPTH 60000 106",
  "CUTTINGS 20500 gas 1",
  "CUTTINGS 30000 gas 2",
]

test "one false bottom is refused, and gives no wrong depth" {
  with_flags(["--max-drill-rate", "360"], () => {
    replies = send_frames("rig", false_bottom)
    expect replies.lines()[3] == "ERR unlikely DEPTH 1000" and replies.count("OK ") == 7
    expect send("rig", "LOG 0 200\n") == "100.050 gas 1 500 20500\n101.000 gas 2 10000 30000\nEND 2"
    expect send("rig", "STATUS\n").starts_with("STATUS hole=106.000 ")
  })
}

test "a bottom that was believed stays after a restart with a drilling limit" {
  with_server(() => {
    save(false_bottom)
    expect send("rig", "LOG 0 200\n") == "115.000 gas 1 500 20500\nEND 1"

    start(usual_flags + ["--max-drill-rate", "360"])
    expect send_frames("again", false_bottom).count("DUP ") == 8
    expect send("again", "LOG 0 200\n") == "115.000 gas 1 500 20500\nEND 1"
  })
}

test "the drilling limit is on new hole alone, and other refusals come first" {
  with_flags(["--max-drill-rate", "360"], () => {
    exchange = [
      ("DEPTH 0 100", "OK DEPTH 0"),
      ("DEPTH 1000 100.201", "ERR unlikely DEPTH 1000"),
      ("DEPTH 1000 100.2", "OK DEPTH 1000"),
      ("DEPTH 2000 10", "OK DEPTH 2000"),
      ("DEPTH 3000 100.4", "OK DEPTH 3000"),
      ("DEPTH 2500 130", "ERR late DEPTH 2500"),
      ("DEPTH 3000 130", "ERR conflict DEPTH 3000"),
      ("DEPTH 303000 130", "OK DEPTH 303000"),
    ]
    for (body, reply) in exchange { expect send_frame("bit", body) == reply }
  })
}

test "an unlikely frame changes nothing, so it's judged afresh if it comes again" {
  with_flags(["--max-drill-rate", "360"], () => {
    exchange = [
      ("DEPTH 0 100", "OK DEPTH 0"),
      ("DEPTH 2000 100.4", "ERR unlikely DEPTH 2000"),
      ("DEPTH 2000 100.4", "ERR unlikely DEPTH 2000"),
      ("DEPTH 1000 100.2", "OK DEPTH 1000"),
      ("DEPTH 2000 100.4", "OK DEPTH 2000"),
      ("DEPTH 2000 100.4", "DUP DEPTH 2000"),
    ]
    expect send_frames("bit", exchange.map(it => copy it.0)).lines() == exchange.map(it => it.1)
  })
}

test "the first depth frame is believed, and a hole that was already there isn't new" {
  with_flags(["--max-drill-rate", "1", "--hole-depth", "900"], () => {
    (first, bottom) = each((100, 900), (1_500, 1_500))
    expect send_frame("bit", "DEPTH 0 {first}") == "OK DEPTH 0"
    expect send_frame("bit", "DEPTH 1 {bottom}.101") == "ERR unlikely DEPTH 1"
    expect send_frame("bit", "DEPTH 1 {bottom}.1") == "OK DEPTH 1"
  })
}

test "the drilling limit's spare is the bottom tolerance, but at least 0.1 m" {
  (tolerance, rate, exchange): (Str, Str, List<(Str, Str)>) = match each(0..3) {
    0 => ("0.35", "22", [("100.167", "OK")])
    1 => ("0.35", "36", [("100.381", "ERR unlikely"), ("100.38", "OK")])
    else => ("0", "36", [("100.131", "ERR unlikely"), ("100.13", "OK")])
  }

  with_flags(tolerating(tolerance) + ["--max-drill-rate", rate], () => {
    save(depths("0 100"))
    for (bit, verdict) in exchange {
      expect send_frame("rig", "DEPTH 3000 {bit}") == "{verdict} DEPTH 3000"
    }
  })
}

test "every frame gets the spare" {
  with_flags(tolerating("2") + ["--max-drill-rate", "1"], () => {
    save(depths("0 100, 1 102, 2 104"))
    expect send_frame("rig", "DEPTH 3 106.001") == "ERR unlikely DEPTH 3"
    expect send("rig", "STATUS\n") == "STATUS hole=104.000 readings=0 bit=104.000 depth_time=2"
  })
}

test "a backlog's spare is the tolerance for each frame's own time" {
  with_flags(tolerating("0.35") + ["--max-drill-rate", "36"], () => {
    save(depths("0 100"))
    save(strokes("10000 0"))
    start(usual_flags + ["--max-drill-rate", "36"])
    expect send_frames("again", ["DEPTH 10000 100.45", "DEPTH 11000 100.561", "DEPTH 11000 100.56"])
      == "OK DEPTH 10000\nERR unlikely DEPTH 11000\nOK DEPTH 11000"
  })
}

// ## Failures

test "a bad flag stops the server from starting" {
  with_server(() => {
    (flag, value) = each(
      ("--hole-depth", "-1"),
      ("--hole-depth", "100000.001"),
      ("--max-gap", "soon"),
      ("--max-gap", "-1s"),
    )
    expect refusal("{flag}={value}").contains(flag)
  })
}

test "a bad lag table stops the server from starting" {
  with_server(() => {
    scenarios.write_file("lag.csv", "depth,strokes\n0,20\n2000,19\n")
    expect refusal("").contains("row 2 of the lag table")
  })
}

test "a frame that can't be saved ends the connection, and can be sent again" {
  with_server(() => {
    set_disk_fault(:full)
    reply = write_bytes("bit", framed("DEPTH 1000 10") + framed("DEPTH 2000 11"), 5s)
    expect reply.bytes() == "ERR down\n"
    expect reply.is_closed()

    set_disk_fault(:ok)
    expect send_frame("again", "DEPTH 1000 10") == "OK DEPTH 1000"
  })
}

test "whatever fails, a frame that was acknowledged, even as a repeat, is kept" {
  with_server(() => {
    replies = simulate(() => tasks.map_index(2, i => send_frame("{i}", "DEPTH 1000 10")))
    power_loss()
    start([])

    was_acknowledged = replies.has("OK DEPTH 1000") or replies.has("DUP DEPTH 1000")
    again = send_frame("again", "DEPTH 1000 10")
    expect again == "DUP DEPTH 1000" or (again == "OK DEPTH 1000" and not was_acknowledged)
  })
}

test "whatever fails, sensors that send their frames again make the same log" {
  with_server(() => {
    streams = [depth_frames, stroke_frames, cuttings_frames]
    replies = simulate(() => tasks.map_index(3, i => send_frames("{i}", streams[i])))
    power_loss()
    start([])

    for i, stream in streams {
      again = send_frames("again", stream).lines().map(line => copy line)
      expect again.size == stream.size
      for at, body in stream {
        label = label_of(body)
        was_acknowledged = replies[i].lines().has("OK {label}")
        expect again[at] == "DUP {label}" or (again[at] == "OK {label}" and not was_acknowledged)
      }
    }

    expect send("again", "LOG 0 9999\n") == whole_log
  })
}
