// These tests run the real main on a simulated network, disk and clock.
import crc
import tasks
import server/scenarios { close, move_clock, power_loss, set_disk_fault, start, write_bytes }

with scenarios

// ## Starting the server

const lag_csv = "depth,strokes\n0,20\n2000,20\n"

pub const usual_flags: List<Text> = [
  "--listen", "127.0.0.1:8090", "--data", "well", "--lag", "lag.csv",
]

pub fn with_flags(flags: [Text], scenario: fn()) {
  scenarios.run(main, settings: usual_flags + flags, files: [("lag.csv", lag_csv)], scenario)
}

pub fn with_server(scenario: fn()) { with_flags([], scenario) }

pub fn tolerating(metres: Str) -> List<Text> { ["--bottom-tolerance", metres] }

// Stops the server, and expects it not to start again with these flags. Returns what it says.
pub fn refusal(flags: Str) -> Text {
  scenarios.send_sigterm()
  run = scenarios.run_command("{usual_flags.join(" ")} {flags}")
  expect run.exit_code == 2 and run.stdout == ""
  run.stderr
}

// ## Writing frames

pub fn framed(body: Str) -> Text { "{body}*{Int(crc.crc32(0, body)).hex(8)}\n" }

// The frame with a wrong checksum.
pub fn garbled(body: Str) -> Text { "{body}*{Int(~crc.crc32(0, body)).hex(8)}\n" }

// How a reply names the frame.
pub fn label_of(body: Str) -> Str { body.cut_last(' ').0 }

// Frames of one kind, from their fields. A comma separates each frame from the next.
fn bodies_of(kind: Str, fields: Str) -> List<Text> {
  fields.split(',').map(it => "{kind} {it.trim()}")
}

pub fn depths(fields: Str) -> List<Text> { bodies_of("DEPTH", fields) }

pub fn strokes(fields: Str) -> List<Text> { bodies_of("STROKES", fields) }

pub fn cuttings(fields: Str) -> List<Text> { bodies_of("CUTTINGS", fields) }

// ## Talking to the server

// Sends text on the named connection, which stays open, and returns the reply.
pub fn send(connection: Str, text: Str) -> Text {
  write_bytes(connection, text, 5s).bytes().utf8_lossy().trim_end()
}

pub fn send_frame(connection: Str, body: Str) -> Text { send(connection, framed(body)) }

pub fn send_frames(connection: Str, bodies: [Text]) -> Text {
  send(connection, bodies.map(body => framed(body)).join(""))
}

// Sets up a rig, and expects every frame to be saved. A restart closes the connection, so name
// another after one.
pub fn save(bodies: [Text], connection: Str = "rig") {
  expect send_frames(connection, bodies) == bodies.map(body => "OK {label_of(body)}").join("\n")
}

// Sends text, and expects the server to close the connection after the replies that are returned.
pub fn last_replies(connection: Str, text: Str) -> Text {
  reply = write_bytes(connection, text, 5s)
  expect reply.is_closed()
  reply.bytes().utf8_lossy().trim_end()
}

pub fn intervals_of(range: Str) -> List<Text> {
  send("geologist", "INTERVALS {range}\n").lines().map(line => copy line)
}

// ## A steady rig

// A metre every ten seconds, at a stroke a second. The lag is 20 strokes.
pub const depth_frames: List<Text> = ["DEPTH 0 100", "DEPTH 60000 106"]
pub const stroke_frames: List<Text> = ["STROKES 0 0", "STROKES 60000 60"]

pub const cuttings_frames: List<Text> = [
  "CUTTINGS 10000 gas 1",
  "CUTTINGS 30000 gas 2.5",
  "CUTTINGS 30000 rock shale",
  "CUTTINGS 55000 gas 4",
]

pub const whole_log = """
  101.000 gas 2.5 10000 30000
  101.000 rock shale 10000 30000
  103.500 gas 4 35000 55000
  END 3
  """

// ## Hole depth

test "a restart with another --hole-depth is refused, and changes nothing" {
  with_flags(["--hole-depth", "900.5"], () => {
    save(depths("1 100"))
    expect refusal("--hole-depth {each("900.499", "900.501", "0")}")
      .contains("began with another --hole-depth")

    start(usual_flags)
    expect send("geologist", "STATUS\n")
      == "STATUS hole=900.500 readings=0 bit=100.000 depth_time=1"
  })
}

test "only a depth frame fixes --hole-depth" {
  with_flags(["--hole-depth", "900"], () => {
    save(strokes("0 0"))
    save(cuttings("0 gas 1"))
    start(usual_flags + ["--hole-depth", "800"])
    expect send("again", "STATUS\n") == "STATUS hole=800.000 readings=1 strokes=0 strokes_time=0"
    expect send_frame("again", "DEPTH 1 100") == "OK DEPTH 1"
    expect refusal("--hole-depth 900").contains("began with another --hole-depth")
  })
}

test "a log that began without --hole-depth can't be given one" {
  with_server(() => {
    save(depths("1 100"))
    expect refusal("--hole-depth 900").contains("began with another --hole-depth")
  })
}

// ## The log

test "the log lists the readings in a range of depths, with both ends" {
  with_server(() => {
    expect send("geologist", "LOG 0 9999\n") == "END 0"
    save(depth_frames + stroke_frames + cuttings_frames)
    expect send("geologist", "LOG 101 103.5\n") == whole_log
    expect send("geologist", "LOG 101.001 200\n") == "103.500 gas 4 35000 55000\nEND 1"
    expect send("geologist", "LOG 101.001 103.499\n") == "END 0"
    expect send("geologist", "UNASSIGNED\n") == "10000 gas 1 before_history\nEND 1"
  })
}

test "readings that share a time are listed by channel, in byte order" {
  with_server(() => {
    save(depth_frames + stroke_frames)
    save(cuttings("70000 gas 3, 30000 gas 2.5, 30000 Gas 7"))
    save(cuttings("10000 rock sand, 10000 gas 1, 70000 c1 4"))
    expect send_frame("rig", "CUTTINGS 30000 gas 2.50") == "ERR conflict CUTTINGS 30000 gas"
    expect send("geologist", "LOG 100 106\nUNASSIGNED\n").lines() == [
      "101.000 Gas 7 10000 30000",
      "101.000 gas 2.5 10000 30000",
      "END 2",
      "10000 gas 1 before_history",
      "10000 rock sand before_history",
      "70000 c1 4 awaiting_strokes",
      "70000 gas 3 awaiting_strokes",
      "END 4",
    ]
  })
}

test "a stuck counter is taken for stopped pumps" {
  with_server(() => {
    save(depth_frames)
    save(strokes("0 0, 25000 25, 60000 25"))
    save(cuttings("40000 gas 1, 60000 gas 2"))
    expect send("geologist", "LOG 100 106\n")
      == "100.500 gas 1 5000 40000\n100.500 gas 2 5000 60000\nEND 2"
  })
}

test "a reading waits for a slow sensor, however long it takes" {
  with_server(() => {
    save(cuttings_frames, connection: "trap")
    query = "UNASSIGNED 30001 55000\n"
    expect send("geologist", query) == "55000 gas 4 awaiting_strokes\nEND 1"
    save(stroke_frames, connection: "pump")
    expect send("geologist", query) == "55000 gas 4 awaiting_depth\nEND 1"

    power_loss()
    move_clock(48h)
    start([])
    save(depth_frames, connection: "bit")
    expect send("again", query) == "END 0"
    expect send("again", "LOG 0 9999\n") == whole_log
  })
}

test "sensors that stream at once, each of them twice, make one log" {
  with_server(() => {
    streams = [depth_frames, stroke_frames, cuttings_frames]
    _ = simulate(only: [], () => tasks.map_index(6, i => send_frames("{i}", streams[i % 3])))
    expect send("geologist", "LOG 0 9999\n") == whole_log
  })
}

test "--max-gap sets how far apart a sensor's frames may be" {
  with_flags(["--max-gap", "59s"], () => {
    save(depth_frames + stroke_frames + cuttings_frames)
    expect send("geologist", "UNASSIGNED 55000 55000\n") == "55000 gas 4 stroke_gap\nEND 1"
  })
}

test "another --max-gap judges the saved frames afresh" {
  with_server(() => {
    save(depth_frames + stroke_frames)
    save(cuttings("30000 gas 2.5"))
    log = "101.000 gas 2.5 10000 30000\nEND 1"
    expect send("geologist", "LOG 100 106\n") == log

    start(usual_flags + ["--max-gap", "59s"])
    expect send("stricter", "LOG 100 106\n") == "END 0"
    expect send("stricter", "UNASSIGNED\n") == "30000 gas 2.5 stroke_gap\nEND 1"

    start(usual_flags)
    expect send("again", "LOG 100 106\n") == log
  })
}

test "by default, frames that are just over 60 seconds apart are a gap" {
  with_server(() => {
    (frames, reason) = each(
      (depth_frames + ["STROKES 0 0", "STROKES 60001 60"], "stroke_gap"),
      (stroke_frames + ["DEPTH 0 100", "DEPTH 60001 106"], "depth_gap"),
    )
    save(frames + cuttings_frames)
    expect send("geologist", "LOG 0 9999\n") == "END 0"
    expect send("geologist", "UNASSIGNED 55000 55000\n") == "55000 gas 4 {reason}\nEND 1"
  })
}

test "a corrected lag table corrects the whole log" {
  with_server(() => {
    save(depth_frames + stroke_frames + cuttings_frames)
    expect send("geologist", "LOG 0 9999\n") == whole_log

    scenarios.write_file("lag.csv", "depth,strokes\n0,5\n104,5\n")
    start([])
    expect send("again", "LOG 0 9999\n").lines() == [
      "100.500 gas 1 5000 10000",
      "102.500 gas 2.5 25000 30000",
      "102.500 rock shale 25000 30000",
      "END 3",
    ]
    expect send("again", "UNASSIGNED\n") == "55000 gas 4 outside_table\nEND 1"
  })
}

test "a bad query is refused" {
  with_server(() => {
    query = each("LOG", "LOG 2 1", "LOG -1 5", "LOG 1 2 3", "UNASSIGNED 5", "UNASSIGNED 2 1")
    expect send("geologist", "{query}\nLOG 1 2\n") == "ERR invalid\nEND 0"
  })
}

// ## Intervals

test "each interval has its rate, its numbers and its words" {
  with_server(() => {
    save(depth_frames + stroke_frames)
    save(cuttings("19000 gas 50, 20000 gas 1, 25000 gas 2.50, 29999 gas 0.5, 30000 gas 4"))
    save(cuttings("25000 rock shale, 27000 rock sand, 29000 rock shale"))
    first_metre: List<Text> = [
      "100.000 101.000 DRILLED 1.000 10000 360.000 done",
      "100.000 101.000 NUMBERS gas 3 0.5 1.333333 2.5",
      "100.000 101.000 WORD rock 2 shale",
      "100.000 101.000 WORD rock 1 sand",
    ]
    expect intervals_of("100 101 5") == first_metre + ["END 4"]
    expect intervals_of("100 102.5 1")
      == first_metre + [
        "101.000 102.000 DRILLED 1.000 10000 360.000 open",
        "101.000 102.000 NUMBERS gas 1 4 4 4",
        "102.000 102.500 DRILLED 0.500 5000 360.000 open",
        "END 7",
      ]
  })
}

test "a trip doesn't count as drilling time" {
  with_server(() => {
    save(depths("0 100, 10000 100.5, 20000 90.5, 50000 90.5, 60000 100.5, 80000 101.5"))
    expect intervals_of("99 103 1") == [
      "99.000 100.000 DRILLED 0.000 0 - open",
      "100.000 101.000 DRILLED 1.000 20201 178.209 open",
      "101.000 102.000 DRILLED 0.500 10000 180.000 open",
      "102.000 103.000 DRILLED 0.000 0 - open",
      "END 4",
    ]
  })
}

test "a gas peak counts although stroke frames come faster than strokes" {
  with_server(() => {
    save(depths("0 100, 60000 100.5, 120000 101"))
    save(List.filled_by(121, second => "STROKES {1_000 * second} {second / 2}"))
    gas = List.filled_by(80, i => if i == 21 { 90 } else { 1 })
    save(List.filled_by(80, i => "CUTTINGS {40_000 + 1_000 * i} gas {gas[i]}"))
    expect send("geologist", "LOG 100 101\n").ends_with("END 80")
    expect intervals_of("100 101 1") == [
      "100.000 101.000 DRILLED 1.000 120000 30.000 open",
      "100.000 101.000 NUMBERS gas 80 1 2.1125 90",
      "END 2",
    ]
  })
}

test "readings that share a cut count for 10 s from their channel's earliest" {
  with_server(() => {
    save(depths("0 100, 20000 102"))
    save(strokes("0 0, 25000 25, 55000 25, 60000 30"))
    save(cuttings("35001 gas 100, 35000 gas 4, 30000 gas 2, 25000 gas 6, 57000 gas 8"))

    // The gas that's left out doesn't begin another 10 s, but the rock has its own.
    save(cuttings("50000 gas 0, 40000 gas 1, 40000 rock sand, 50000 rock sand, 50001 rock shale"))
    expect send("geologist", "LOG 100 101\n").ends_with("END 10")
    expect intervals_of("100 101 1") == [
      "100.000 101.000 DRILLED 1.000 10000 360.000 open",
      "100.000 101.000 NUMBERS gas 4 2 5 8",
      "100.000 101.000 WORD rock 2 sand",
      "END 3",
    ]
  })
}

test "the first reading after an ambiguous pump stop counts" {
  with_server(() => {
    stop = List.filled_by(61, i => 40_000 + 1_000 * i)
    save(depth_frames)
    save(strokes("0 0, 10000 10, 20000 10, 40000 30, 100000 30, 110000 40"))
    save(cuttings("35000 gas 1"))
    save(stop.map(time => "CUTTINGS {time} gas 2"))
    save(cuttings("100001 gas 9"))
    expect send("geologist", "UNASSIGNED\n")
      == stop.map(time => "{time} gas 2 ambiguous\n").join("") + "END 61"
    expect intervals_of("100 103 1") == [
      "100.000 101.000 DRILLED 1.000 10000 360.000 done",
      "100.000 101.000 NUMBERS gas 1 1 1 1",
      "101.000 102.000 DRILLED 1.000 10000 360.000 done",
      "102.000 103.000 DRILLED 1.000 10000 360.000 open",
      "102.000 103.000 NUMBERS gas 1 9 9 9",
      "END 5",
    ]
  })
}

test "a rate isn't guessed across a gap" {
  with_server(() => {
    save(depths("0 100, 10000 101, 80000 102.5, 95000 104"))
    var rows: List<Text> = [
      "100.000 101.000 DRILLED 1.000 10000 360.000 open",
      "101.000 102.000 DRILLED 1.000 - - open",
      "102.000 103.000 DRILLED 1.000 - - open",
      "103.000 104.000 DRILLED 1.000 10000 360.000 open",
      "END 4",
    ]
    expect intervals_of("100 104 1") == rows

    close("geologist")
    start(usual_flags + ["--max-gap", "70s"])
    rows[1] = "101.000 102.000 DRILLED 1.000 46667 77.142 open"
    rows[2] = "102.000 103.000 DRILLED 1.000 28333 127.060 open"
    expect intervals_of("100 104 1") == rows
  })
}

test "numbers are rounded before their mean is taken, and other values are words" {
  with_server(() => {
    save(depth_frames + stroke_frames)
    save(cuttings("21000 a -0.0000005, 22000 a 0"))
    save(cuttings("21000 b -0.0000004, 22000 b 010.0, 23000 b n/a, 24000 b 1e3, 25000 b .5"))
    expect intervals_of("100 101 1") == [
      "100.000 101.000 DRILLED 1.000 10000 360.000 open",
      "100.000 101.000 NUMBERS a 2 -0.000001 -0.000001 0",
      "100.000 101.000 NUMBERS b 2 0 5 10",
      "100.000 101.000 WORD b 1 .5",
      "100.000 101.000 WORD b 1 1e3",
      "100.000 101.000 WORD b 1 n/a",
      "END 6",
    ]
  })
}

test "an interval is open until a deeper reading is logged, and an older one may still join it" {
  with_server(() => {
    save(stroke_frames)
    save(depths("0 100, 12000 101.2"))
    save(cuttings("25000 gas 1, 45000 gas 9"))
    drilled = "100.000 101.000 DRILLED 1.000 10000 360.000"
    gas = "100.000 101.000 NUMBERS gas"
    expect intervals_of("100 101 1") == ["{drilled} open", "{gas} 1 1 1 1", "END 2"]
    save(depths("60000 106"))
    expect intervals_of("100 101 1") == ["{drilled} done", "{gas} 1 1 1 1", "END 2"]
    save(cuttings("26000 gas 2"))
    expect intervals_of("100 101 1") == ["{drilled} done", "{gas} 2 1 1.5 2", "END 2"]
  })
}

test "bad intervals are refused" {
  with_server(() => {
    range = each(
      "",
      "5 5 1",
      "6 5 1",
      "0 5 0",
      "0 5 -1",
      "0 5 0.0005",
      "0 5",
      "0 5 1 1",
      "0 100.001 0.001",
      "0 200.001 0.002",
      "0 5 100000.001",
    )
    expect intervals_of(range) == ["ERR invalid"]
  })
}

test "100,000 intervals can be listed, and ignore the frames that arrive meanwhile" {
  set_time_limit(120s)
  with_server(() => {
    expect write_bytes("geologist", "INTERVALS 0 100 0.001\n", 0s).bytes().is_empty()
    scenarios.wait(10s)
    save(stroke_frames)
    save(depths("0 99, 60000 105"))
    save(cuttings("25000 gas 1, 45000 gas 9"))

    listing = send("geologist", "")
    expect listing.starts_with("0.000 0.001 DRILLED 0.000 0 - open\n")
    expect listing.ends_with("\n99.999 100.000 DRILLED 0.000 0 - open\nEND 100000")
    expect intervals_of("99.999 100 1") == ["99.999 100.000 DRILLED 0.001 10 360.000 done", "END 1"]
  })
}

// ## Bottom tolerance

const heaving_rig: List<List<Text>> = [
  ["DEPTH 0 100", "DEPTH 10000 101", "DEPTH 20000 100.7", "DEPTH 30000 101", "DEPTH 40000 102"],
  stroke_frames,
  ["CUTTINGS 25000 gas 1", "CUTTINGS 35000 gas 2", "CUTTINGS 40000 gas 3", "CUTTINGS 55000 gas 4"],
]

const heave_queries = "UNASSIGNED\nLOG 100 102\nINTERVALS 101 102 1\n"

const tolerated_heave = """
  END 0
  100.500 gas 1 5000 25000
  101.000 gas 2 15000 35000
  101.000 gas 3 20000 40000
  101.500 gas 4 35000 55000
  END 4
  101.000 102.000 DRILLED 1.000 30000 120.000 open
  101.000 102.000 NUMBERS gas 3 2 3 4
  END 2
  """

test "heave within the tolerance is on bottom, and is logged at the hole's depth" {
  flags = tolerating(each("0.3", "2"))
  with_flags(flags, () => {
    for frames in heaving_rig { save(frames) }
    expect send("geologist", heave_queries) == tolerated_heave
    start(usual_flags + flags)
    expect send("again", heave_queries) == tolerated_heave
  })
}

test "a millimetre beyond the tolerance is off bottom" {
  with_flags(tolerating("0.299"), () => {
    for frames in heaving_rig { save(frames) }
    expect send("geologist", "UNASSIGNED\nINTERVALS 101 102 1\n").lines() == [
      "40000 gas 3 off_bottom",
      "END 1",
      "101.000 102.000 DRILLED 1.000 29933 120.269 open",
      "101.000 102.000 NUMBERS gas 2 2 3 4",
      "END 2",
    ]
  })
}

test "the tolerance is 0.1 m by default, and may be 0" {
  (flags, speed) = each(
    (List<Text>(), "16667 215.996"),
    (tolerating("0.1"), "16667 215.996"),
    (tolerating("0"), "10001 359.964"),
  )
  with_flags(flags, () => {
    for frames in heaving_rig { save(frames) }
    expect send("geologist", "UNASSIGNED\nINTERVALS 101 102 1\n").lines() == [
      "35000 gas 2 off_bottom",
      "40000 gas 3 off_bottom",
      "END 2",
      "101.000 102.000 DRILLED 1.000 {speed} open",
      "101.000 102.000 NUMBERS gas 1 4 4 4",
      "END 2",
    ]
  })
}

test "a trip counts only while the bit is within the tolerance" {
  with_flags(tolerating("0.5"), () => {
    save(depths("0 100, 10000 100.5, 20000 90.5, 50000 90.5, 60000 100.5, 80000 101.5"))
    expect intervals_of("100 101 1")
      == ["100.000 101.000 DRILLED 1.000 21001 171.420 open", "END 1"]
  })
}

test "a tolerance is a depth from 0 to 2" {
  with_server(() => {
    value = each("2.001", "-0.1", "0.0005", "rough", "99999999999999999999")
    expect refusal("--bottom-tolerance{each(" ", "=")}{value}").contains("--bottom-tolerance")
  })
}

test "a restart with another tolerance, or none, leaves the log and its intervals as they were" {
  choices = [List<Text>(), tolerating("0"), tolerating("2")]
  with_flags(choices[each(0..3)], () => {
    for frames in heaving_rig { save(frames) }
    queries = heave_queries + "INTERVALS 101 101.5 1\n"
    listings = send("geologist", queries)
    expect listings.contains("done")
    for at, flags in choices {
      power_loss()
      start(usual_flags + flags)
      expect send("again {at}", queries) == listings
    }
  })
}

test "a restart sets the tolerance for what's drilled next, even without the flag" {
  with_flags(tolerating("0"), () => {
    save(depths("0 100"))
    save(strokes("0 0"))

    // Each minute is 20 s of heave and then 40 s of drilling a metre.
    for at, flags in [tolerating("0.3"), List<Text>()] {
      start(usual_flags + flags)
      (time, hole) = (60_000 * at, 100 + at)
      frames: List<Text> = [
        "DEPTH {time + 10_000} {hole - 1}.7",
        "DEPTH {time + 20_000} {hole}",
        "DEPTH {time + 60_000} {hole + 1}",
        "STROKES {time + 60_000} {60 * at + 60}",
        "CUTTINGS {time + 30_000} gas {at}",
      ]
      save(frames, connection: "rig {at}")
    }

    expect send("geologist", "LOG 0 200\nUNASSIGNED\nINTERVALS 100 102 1\n").lines() == [
      "100.000 gas 0 10000 30000",
      "END 1",
      "90000 gas 1 off_bottom",
      "END 1",
      "100.000 101.000 DRILLED 1.000 60000 60.000 open",
      "100.000 101.000 NUMBERS gas 1 0 0 0",
      "101.000 102.000 DRILLED 1.000 46667 77.142 open",
      "END 3",
    ]
  })
}

test "a slow sensor's backlog keeps the tolerance that was set for its time" {
  with_flags(tolerating("0.3"), () => {
    slow = each(0..3)
    for at, frames in heaving_rig {
      if at != slow { save(frames) }
    }

    start(usual_flags + tolerating("0"))
    save(heaving_rig[slow], connection: "backlog")
    expect send("geologist", heave_queries) == tolerated_heave
  })
}

test "a restart with the same tolerance needs no room on the disk" {
  with_flags(tolerating("0.3"), () => {
    for frames in heaving_rig { save(frames) }
    set_disk_fault(:full)
    start(usual_flags + tolerating("0.3"))
    expect send("geologist", heave_queries) == tolerated_heave
  })
}

test "whatever fails while the tolerance is being changed, the log stays" {
  set_time_limit(120s)
  with_flags(tolerating("0.3"), () => {
    for frames in heaving_rig { save(frames) }
    simulate(() => start(usual_flags + tolerating("0")))
    power_loss()
    start(usual_flags)
    expect send("geologist", heave_queries) == tolerated_heave
  })
}

// ## Limits

test "a limit is a whole number from 1 to 1,000,000" {
  with_server(() => {
    flag = each("--max-pump-rate", "--max-drill-rate")
    expect refusal("{flag} {each("0", "1.5", "1000001", "fast")}").contains(flag)
    for rate in ["1", "1000000"] {
      start(usual_flags + [flag, rate])
      expect send(rate, "STATUS\n") == "STATUS hole=0.000 readings=0"
    }
  })
}

test "one false count gives no wrong depth, even after a restart with another limit" {
  with_flags(["--max-pump-rate", "600"], () => {
    counts: List<Text> = [
      "STROKES 0 5000", "STROKES 29000 5029", "STROKES 30000 0", "STROKES 31000 5031",
      "STROKES 60000 5060",
    ]
    readings: List<Text> = ["CUTTINGS 25000 gas 1", "CUTTINGS 35000 gas 2", "CUTTINGS 55000 gas 3"]
    save(depth_frames + counts + readings)

    listings = [
      "100.500 gas 1 5000 25000",
      "103.500 gas 3 35000 55000",
      "END 2",
      "35000 gas 2 counter_reset",
      "END 1",
    ]
    expect send("geologist", "LOG 0 200\nUNASSIGNED\n").lines() == listings
    start(each(usual_flags, usual_flags + ["--max-pump-rate", "1"]))
    expect send("again", "LOG 0 200\nUNASSIGNED\n").lines() == listings
    expect send_frames("again", counts).count("DUP ") == 5
    expect send("again", "LOG 0 200\nUNASSIGNED\n").lines() == listings
  })
}

test "the count may rise by what the pump limit allows, and ten strokes more" {
  with_flags(["--max-pump-rate", "600"], () => {
    (count, listings) = each(
      (50, "103.000 gas 1 30000 31000\nEND 1\nEND 0"),
      (51, "END 0\n31000 gas 1 counter_reset\nEND 1"),
    )
    save(depth_frames + ["STROKES 0 0", "STROKES 30000 30"])
    save(["STROKES 31000 {count}", "CUTTINGS 31000 gas 1"])
    expect send("geologist", "LOG 0 200\nUNASSIGNED\n") == listings
  })
}

const false_bottom: List<Text> = stroke_frames + [
  "DEPTH 0 100",
  "DEPTH 1000 130",
  "DEPTH 2000 100.2",
  "DEPTH 60000 106",
  "CUTTINGS 20500 gas 1",
  "CUTTINGS 30000 gas 2",
]

test "one false bottom is refused, and gives no wrong depth" {
  with_flags(["--max-drill-rate", "360"], () => {
    replies = send_frames("rig", false_bottom)
    expect replies.lines()[3] == "ERR unlikely DEPTH 1000" and replies.count("OK ") == 7
    expect send("rig", "LOG 0 200\n") == "100.050 gas 1 500 20500\n101.000 gas 2 10000 30000\nEND 2"
    expect send("rig", "STATUS\n").starts_with("STATUS hole=106.000 ")
  })
}

test "a bottom that was believed stays after a restart with a drilling limit" {
  with_server(() => {
    save(false_bottom)
    expect send("rig", "LOG 0 200\n") == "115.000 gas 1 500 20500\nEND 1"

    start(usual_flags + ["--max-drill-rate", "360"])
    expect send_frames("again", false_bottom).count("DUP ") == 8
    expect send("again", "LOG 0 200\n") == "115.000 gas 1 500 20500\nEND 1"
  })
}

test "the drilling limit is on new hole alone, and other refusals come first" {
  with_flags(["--max-drill-rate", "360"], () => {
    exchange = [
      ("DEPTH 0 100", "OK DEPTH 0"),
      ("DEPTH 1000 100.201", "ERR unlikely DEPTH 1000"),
      ("DEPTH 1000 100.2", "OK DEPTH 1000"),
      ("DEPTH 2000 10", "OK DEPTH 2000"),
      ("DEPTH 3000 100.4", "OK DEPTH 3000"),
      ("DEPTH 2500 130", "ERR late DEPTH 2500"),
      ("DEPTH 3000 130", "ERR conflict DEPTH 3000"),
      ("DEPTH 303000 130", "OK DEPTH 303000"),
    ]
    for (body, reply) in exchange { expect send_frame("bit", body) == reply }
  })
}

test "an unlikely frame changes nothing, so it's judged afresh if it comes again" {
  with_flags(["--max-drill-rate", "360"], () => {
    exchange = [
      ("DEPTH 0 100", "OK DEPTH 0"),
      ("DEPTH 2000 100.4", "ERR unlikely DEPTH 2000"),
      ("DEPTH 2000 100.4", "ERR unlikely DEPTH 2000"),
      ("DEPTH 1000 100.2", "OK DEPTH 1000"),
      ("DEPTH 2000 100.4", "OK DEPTH 2000"),
      ("DEPTH 2000 100.4", "DUP DEPTH 2000"),
    ]
    expect send_frames("bit", exchange.map(it => copy it.0)).lines() == exchange.map(it => it.1)
  })
}

test "the first depth frame is believed, and a hole that was already there isn't new" {
  with_flags(["--max-drill-rate", "1", "--hole-depth", "900"], () => {
    (first, bottom) = each((100, 900), (1_500, 1_500))
    expect send_frame("bit", "DEPTH 0 {first}") == "OK DEPTH 0"
    expect send_frame("bit", "DEPTH 1 {bottom}.101") == "ERR unlikely DEPTH 1"
    expect send_frame("bit", "DEPTH 1 {bottom}.1") == "OK DEPTH 1"
  })
}

test "the drilling limit's spare is the bottom tolerance, but at least 0.1 m" {
  (tolerance, rate, exchange): (Str, Str, List<(Str, Str)>) = match each(0..3) {
    0 => ("0.35", "22", [("100.167", "OK")])
    1 => ("0.35", "36", [("100.381", "ERR unlikely"), ("100.38", "OK")])
    else => ("0", "36", [("100.131", "ERR unlikely"), ("100.13", "OK")])
  }

  with_flags(tolerating(tolerance) + ["--max-drill-rate", rate], () => {
    save(depths("0 100"))
    for (bit, verdict) in exchange {
      expect send_frame("rig", "DEPTH 3000 {bit}") == "{verdict} DEPTH 3000"
    }
  })
}

test "every frame gets the spare" {
  with_flags(tolerating("2") + ["--max-drill-rate", "1"], () => {
    save(depths("0 100, 1 102, 2 104"))
    expect send_frame("rig", "DEPTH 3 106.001") == "ERR unlikely DEPTH 3"
    expect send("rig", "STATUS\n") == "STATUS hole=104.000 readings=0 bit=104.000 depth_time=2"
  })
}

test "a backlog's spare is the tolerance for each frame's own time" {
  with_flags(tolerating("0.35") + ["--max-drill-rate", "36"], () => {
    save(depths("0 100"))
    save(strokes("10000 0"))
    start(usual_flags + ["--max-drill-rate", "36"])
    expect send_frames("again", ["DEPTH 10000 100.45", "DEPTH 11000 100.561", "DEPTH 11000 100.56"])
      == "OK DEPTH 10000\nERR unlikely DEPTH 11000\nOK DEPTH 11000"
  })
}

// ## Failures

test "a bad flag stops the server from starting" {
  with_server(() => {
    (flag, value) = each(
      ("--hole-depth", "-1"),
      ("--hole-depth", "100000.001"),
      ("--max-gap", "soon"),
      ("--max-gap", "-1s"),
    )
    expect refusal("{flag}={value}").contains(flag)
  })
}

test "a bad lag table stops the server from starting" {
  with_server(() => {
    scenarios.write_file("lag.csv", "depth,strokes\n0,20\n2000,19\n")
    expect refusal("").contains("row 2 of the lag table")
  })
}

test "a frame that can't be saved ends the connection, and can be sent again" {
  with_server(() => {
    set_disk_fault(:full)
    reply = write_bytes("bit", framed("DEPTH 1000 10") + framed("DEPTH 2000 11"), 5s)
    expect reply.bytes() == "ERR down\n"
    expect reply.is_closed()

    set_disk_fault(:ok)
    expect send_frame("again", "DEPTH 1000 10") == "OK DEPTH 1000"
  })
}

test "whatever fails, a frame that was acknowledged, even as a repeat, is kept" {
  with_server(() => {
    replies = simulate(() => tasks.map_index(2, i => send_frame("{i}", "DEPTH 1000 10")))
    power_loss()
    start([])

    was_acknowledged = replies.has("OK DEPTH 1000") or replies.has("DUP DEPTH 1000")
    again = send_frame("again", "DEPTH 1000 10")
    expect again == "DUP DEPTH 1000" or (again == "OK DEPTH 1000" and not was_acknowledged)
  })
}

test "whatever fails, sensors that send their frames again make the same log" {
  with_server(() => {
    streams = [depth_frames, stroke_frames, cuttings_frames]
    replies = simulate(() => tasks.map_index(3, i => send_frames("{i}", streams[i])))
    power_loss()
    start([])

    for i, stream in streams {
      again = send_frames("again", stream).lines().map(line => copy line)
      expect again.size == stream.size
      for at, body in stream {
        label = label_of(body)
        was_acknowledged = replies[i].lines().has("OK {label}")
        expect again[at] == "DUP {label}" or (again[at] == "OK {label}" and not was_acknowledged)
      }
    }

    expect send("again", "LOG 0 9999\n") == whole_log
  })
}
