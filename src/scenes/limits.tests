// What --max-pump-rate and --max-drill-rate let through.
import server/scenarios { start }
import ../main {
  depth_frames, depths, save, send, send_frame, send_frames, stroke_frames, strokes, tolerating,
  usual_flags, with_flags, with_server,
}

with scenarios

test "one false count gives no wrong depth, even after a restart with another limit" {
  with_flags(["--max-pump-rate", "600"], () => {
    counts: List<Text> = [
      "STROKES 0 5000", "STROKES 29000 5029", "STROKES 30000 0", "STROKES 31000 5031",
      "STROKES 60000 5060",
    ]
    readings: List<Text> = ["CUTTINGS 25000 gas 1", "CUTTINGS 35000 gas 2", "CUTTINGS 55000 gas 3"]
    save(depth_frames + counts + readings)

    listings = [
      "100.500 gas 1 5000 25000",
      "103.500 gas 3 35000 55000",
      "END 2",
      "35000 gas 2 counter_reset",
      "END 1",
    ]
    expect send("geologist", "LOG 0 200\nUNASSIGNED\n").lines() == listings
    start(each(usual_flags, usual_flags + ["--max-pump-rate", "1"]))
    expect send("again", "LOG 0 200\nUNASSIGNED\n").lines() == listings
    expect send_frames("again", counts).count("DUP ") == 5
    expect send("again", "LOG 0 200\nUNASSIGNED\n").lines() == listings
  })
}

test "the count may rise by what the pump limit allows, and ten strokes more" {
  with_flags(["--max-pump-rate", "600"], () => {
    (count, listings) = each(
      (50, "103.000 gas 1 30000 31000\nEND 1\nEND 0"),
      (51, "END 0\n31000 gas 1 counter_reset\nEND 1"),
    )
    save(depth_frames + ["STROKES 0 0", "STROKES 30000 30"])
    save(["STROKES 31000 {count}", "CUTTINGS 31000 gas 1"])
    expect send("geologist", "LOG 0 200\nUNASSIGNED\n") == listings
  })
}

const false_bottom: List<Text> = stroke_frames + [
  "DEPTH 0 100",
  "DEPTH 1000 130",
  "DEPTH 2000 100.2",
  "DEPTH 60000 106",
  "CUTTINGS 20500 gas 1",
  "CUTTINGS 30000 gas 2",
]

test "one false bottom is refused, and gives no wrong depth" {
  with_flags(["--max-drill-rate", "360"], () => {
    replies = send_frames("rig", false_bottom)
    expect replies.lines()[3] == "ERR unlikely DEPTH 1000" and replies.count("OK ") == 7
    expect send("rig", "LOG 0 200\n") == "100.050 gas 1 500 20500\n101.000 gas 2 10000 30000\nEND 2"
    expect send("rig", "STATUS\n").starts_with("STATUS hole=106.000 ")
  })
}

test "a bottom that was believed stays after a restart with a drilling limit" {
  with_server(() => {
    save(false_bottom)
    expect send("rig", "LOG 0 200\n") == "115.000 gas 1 500 20500\nEND 1"

    start(usual_flags + ["--max-drill-rate", "360"])
    expect send_frames("again", false_bottom).count("DUP ") == 8
    expect send("again", "LOG 0 200\n") == "115.000 gas 1 500 20500\nEND 1"
  })
}

test "the drilling limit is on new hole alone, and other refusals come first" {
  with_flags(["--max-drill-rate", "360"], () => {
    exchange = [
      ("DEPTH 0 100", "OK DEPTH 0"),
      ("DEPTH 1000 100.201", "ERR unlikely DEPTH 1000"),
      ("DEPTH 1000 100.2", "OK DEPTH 1000"),
      ("DEPTH 2000 10", "OK DEPTH 2000"),
      ("DEPTH 3000 100.4", "OK DEPTH 3000"),
      ("DEPTH 2500 130", "ERR late DEPTH 2500"),
      ("DEPTH 3000 130", "ERR conflict DEPTH 3000"),
      ("DEPTH 303000 130", "OK DEPTH 303000"),
    ]
    for (body, reply) in exchange { expect send_frame("bit", body) == reply }
  })
}

test "an unlikely frame changes nothing, so it's judged afresh if it comes again" {
  with_flags(["--max-drill-rate", "360"], () => {
    exchange = [
      ("DEPTH 0 100", "OK DEPTH 0"),
      ("DEPTH 2000 100.4", "ERR unlikely DEPTH 2000"),
      ("DEPTH 2000 100.4", "ERR unlikely DEPTH 2000"),
      ("DEPTH 1000 100.2", "OK DEPTH 1000"),
      ("DEPTH 2000 100.4", "OK DEPTH 2000"),
      ("DEPTH 2000 100.4", "DUP DEPTH 2000"),
    ]
    expect send_frames("bit", exchange.map(it => copy it.0)).lines() == exchange.map(it => it.1)
  })
}

test "the first depth frame is believed, and a hole that was already there isn't new" {
  with_flags(["--max-drill-rate", "1", "--hole-depth", "900"], () => {
    (first, bottom) = each((100, 900), (1_500, 1_500))
    expect send_frame("bit", "DEPTH 0 {first}") == "OK DEPTH 0"
    expect send_frame("bit", "DEPTH 1 {bottom}.101") == "ERR unlikely DEPTH 1"
    expect send_frame("bit", "DEPTH 1 {bottom}.1") == "OK DEPTH 1"
  })
}

test "the drilling limit's spare is the bottom tolerance, but at least 0.1 m" {
  (tolerance, rate, exchange): (Str, Str, List<(Str, Str)>) = match each(0..3) {
    0 => ("0.35", "22", [("100.167", "OK")])
    1 => ("0.35", "36", [("100.381", "ERR unlikely"), ("100.38", "OK")])
    else => ("0", "36", [("100.131", "ERR unlikely"), ("100.13", "OK")])
  }

  with_flags(tolerating(tolerance) + ["--max-drill-rate", rate], () => {
    save(depths("0 100"))
    for (bit, verdict) in exchange {
      expect send_frame("rig", "DEPTH 3000 {bit}") == "{verdict} DEPTH 3000"
    }
  })
}

test "every frame gets the spare" {
  with_flags(tolerating("2") + ["--max-drill-rate", "1"], () => {
    save(depths("0 100, 1 102, 2 104"))
    expect send_frame("rig", "DEPTH 3 106.001") == "ERR unlikely DEPTH 3"
    expect send("rig", "STATUS\n") == "STATUS hole=104.000 readings=0 bit=104.000 depth_time=2"
  })
}

test "a backlog's spare is the tolerance for each frame's own time" {
  with_flags(tolerating("0.35") + ["--max-drill-rate", "36"], () => {
    save(depths("0 100"))
    save(strokes("10000 0"))
    start(usual_flags + ["--max-drill-rate", "36"])
    expect send_frames("again", ["DEPTH 10000 100.45", "DEPTH 11000 100.561", "DEPTH 11000 100.56"])
      == "OK DEPTH 10000\nERR unlikely DEPTH 11000\nOK DEPTH 11000"
  })
}
