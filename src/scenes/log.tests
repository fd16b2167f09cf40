// What LOG and UNASSIGNED list.
import tasks
import server/scenarios { move_clock, power_loss, start }
import ../main {
  cuttings, cuttings_frames, depth_frames, save, send, send_frame, send_frames, stroke_frames,
  strokes, usual_flags, whole_log, with_flags, with_server,
}

with scenarios

test "the log lists the readings in a range of depths, with both ends" {
  with_server(() => {
    expect send("geologist", "LOG 0 9999\n") == "END 0"
    save(depth_frames + stroke_frames + cuttings_frames)
    expect send("geologist", "LOG 101 103.5\n") == whole_log
    expect send("geologist", "LOG 101.001 200\n") == "103.500 gas 4 35000 55000\nEND 1"
    expect send("geologist", "LOG 101.001 103.499\n") == "END 0"
    expect send("geologist", "UNASSIGNED\n") == "10000 gas 1 before_history\nEND 1"
  })
}

test "readings that share a time are listed by channel, in byte order" {
  with_server(() => {
    save(depth_frames + stroke_frames)
    save(cuttings("70000 gas 3, 30000 gas 2.5, 30000 Gas 7"))
    save(cuttings("10000 rock sand, 10000 gas 1, 70000 c1 4"))
    expect send_frame("rig", "CUTTINGS 30000 gas 2.50") == "ERR conflict CUTTINGS 30000 gas"
    expect send("geologist", "LOG 100 106\nUNASSIGNED\n").lines() == [
      "101.000 Gas 7 10000 30000",
      "101.000 gas 2.5 10000 30000",
      "END 2",
      "10000 gas 1 before_history",
      "10000 rock sand before_history",
      "70000 c1 4 awaiting_strokes",
      "70000 gas 3 awaiting_strokes",
      "END 4",
    ]
  })
}

test "a stuck counter is taken for stopped pumps" {
  with_server(() => {
    save(depth_frames)
    save(strokes("0 0, 25000 25, 60000 25"))
    save(cuttings("40000 gas 1, 60000 gas 2"))
    expect send("geologist", "LOG 100 106\n")
      == "100.500 gas 1 5000 40000\n100.500 gas 2 5000 60000\nEND 2"
  })
}

test "a reading waits for a slow sensor, however long it takes" {
  with_server(() => {
    save(cuttings_frames, connection: "trap")
    query = "UNASSIGNED 30001 55000\n"
    expect send("geologist", query) == "55000 gas 4 awaiting_strokes\nEND 1"
    save(stroke_frames, connection: "pump")
    expect send("geologist", query) == "55000 gas 4 awaiting_depth\nEND 1"

    power_loss()
    move_clock(48h)
    start([])
    save(depth_frames, connection: "bit")
    expect send("again", query) == "END 0"
    expect send("again", "LOG 0 9999\n") == whole_log
  })
}

test "sensors that stream at once, each of them twice, make one log" {
  with_server(() => {
    streams = [depth_frames, stroke_frames, cuttings_frames]
    _ = simulate(only: [], () => tasks.map_index(6, i => send_frames("{i}", streams[i % 3])))
    expect send("geologist", "LOG 0 9999\n") == whole_log
  })
}

test "--max-gap sets how far apart a sensor's frames may be" {
  with_flags(["--max-gap", "59s"], () => {
    save(depth_frames + stroke_frames + cuttings_frames)
    expect send("geologist", "UNASSIGNED 55000 55000\n") == "55000 gas 4 stroke_gap\nEND 1"
  })
}

test "another --max-gap judges the saved frames afresh" {
  with_server(() => {
    save(depth_frames + stroke_frames)
    save(cuttings("30000 gas 2.5"))
    log = "101.000 gas 2.5 10000 30000\nEND 1"
    expect send("geologist", "LOG 100 106\n") == log

    start(usual_flags + ["--max-gap", "59s"])
    expect send("stricter", "LOG 100 106\n") == "END 0"
    expect send("stricter", "UNASSIGNED\n") == "30000 gas 2.5 stroke_gap\nEND 1"

    start(usual_flags)
    expect send("again", "LOG 100 106\n") == log
  })
}

test "by default, frames that are just over 60 seconds apart are a gap" {
  with_server(() => {
    (frames, reason) = each(
      (depth_frames + ["STROKES 0 0", "STROKES 60001 60"], "stroke_gap"),
      (stroke_frames + ["DEPTH 0 100", "DEPTH 60001 106"], "depth_gap"),
    )
    save(frames + cuttings_frames)
    expect send("geologist", "LOG 0 9999\n") == "END 0"
    expect send("geologist", "UNASSIGNED 55000 55000\n") == "55000 gas 4 {reason}\nEND 1"
  })
}

test "a corrected lag table corrects the whole log" {
  with_server(() => {
    save(depth_frames + stroke_frames + cuttings_frames)
    expect send("geologist", "LOG 0 9999\n") == whole_log

    scenarios.write_file("lag.csv", "depth,strokes\n0,5\n104,5\n")
    start([])
    expect send("again", "LOG 0 9999\n").lines() == [
      "100.500 gas 1 5000 10000",
      "102.500 gas 2.5 25000 30000",
      "102.500 rock shale 25000 30000",
      "END 3",
    ]
    expect send("again", "UNASSIGNED\n") == "55000 gas 4 outside_table\nEND 1"
  })
}

test "a bad query is refused" {
  with_server(() => {
    query = each("LOG", "LOG 2 1", "LOG -1 5", "LOG 1 2 3", "UNASSIGNED 5", "UNASSIGNED 2 1")
    expect send("geologist", "{query}\nLOG 1 2\n") == "ERR invalid\nEND 0"
  })
}
