// When the bit is on bottom, by each moment's --bottom-tolerance.
import server/scenarios { power_loss, set_disk_fault, start }
import ../main {
  depths, intervals_of, save, send, stroke_frames, strokes, tolerating, usual_flags, with_flags,
}

with scenarios

const heaving_rig: List<List<Text>> = [
  ["DEPTH 0 100", "DEPTH 10000 101", "DEPTH 20000 100.7", "DEPTH 30000 101", "DEPTH 40000 102"],
  stroke_frames,
  ["CUTTINGS 25000 gas 1", "CUTTINGS 35000 gas 2", "CUTTINGS 40000 gas 3", "CUTTINGS 55000 gas 4"],
]

const heave_queries = "UNASSIGNED\nLOG 100 102\nINTERVALS 101 102 1\n"

const tolerated_heave = """
  END 0
  100.500 gas 1 5000 25000
  101.000 gas 2 15000 35000
  101.000 gas 3 20000 40000
  101.500 gas 4 35000 55000
  END 4
  101.000 102.000 DRILLED 1.000 30000 120.000 open
  101.000 102.000 NUMBERS gas 3 2 3 4
  END 2
  """

test "heave within the tolerance is on bottom, and is logged at the hole's depth" {
  flags = tolerating(each("0.3", "2"))
  with_flags(flags, () => {
    for frames in heaving_rig { save(frames) }
    expect send("geologist", heave_queries) == tolerated_heave
    start(usual_flags + flags)
    expect send("again", heave_queries) == tolerated_heave
  })
}

test "a millimetre beyond the tolerance is off bottom" {
  with_flags(tolerating("0.299"), () => {
    for frames in heaving_rig { save(frames) }
    expect send("geologist", "UNASSIGNED\nINTERVALS 101 102 1\n").lines() == [
      "40000 gas 3 off_bottom",
      "END 1",
      "101.000 102.000 DRILLED 1.000 29933 120.269 open",
      "101.000 102.000 NUMBERS gas 2 2 3 4",
      "END 2",
    ]
  })
}

test "the tolerance is 0.1 m by default, and may be 0" {
  (flags, speed) = each(
    (List<Text>(), "16667 215.996"),
    (tolerating("0.1"), "16667 215.996"),
    (tolerating("0"), "10001 359.964"),
  )
  with_flags(flags, () => {
    for frames in heaving_rig { save(frames) }
    expect send("geologist", "UNASSIGNED\nINTERVALS 101 102 1\n").lines() == [
      "35000 gas 2 off_bottom",
      "40000 gas 3 off_bottom",
      "END 2",
      "101.000 102.000 DRILLED 1.000 {speed} open",
      "101.000 102.000 NUMBERS gas 1 4 4 4",
      "END 2",
    ]
  })
}

test "a trip counts only while the bit is within the tolerance" {
  with_flags(tolerating("0.5"), () => {
    save(depths("0 100, 10000 100.5, 20000 90.5, 50000 90.5, 60000 100.5, 80000 101.5"))
    expect intervals_of("100 101 1")
      == ["100.000 101.000 DRILLED 1.000 21001 171.420 open", "END 1"]
  })
}

test "a restart with another tolerance, or none, leaves the log and its intervals as they were" {
  choices = [List<Text>(), tolerating("0"), tolerating("2")]
  with_flags(choices[each(0..3)], () => {
    for frames in heaving_rig { save(frames) }
    queries = heave_queries + "INTERVALS 101 101.5 1\n"
    listings = send("geologist", queries)
    expect listings.contains("done")
    for at, flags in choices {
      power_loss()
      start(usual_flags + flags)
      expect send("again {at}", queries) == listings
    }
  })
}

test "a restart sets the tolerance for what's drilled next, even without the flag" {
  with_flags(tolerating("0"), () => {
    save(depths("0 100"))
    save(strokes("0 0"))

    // Each minute is 20 s of heave and then 40 s of drilling a metre.
    for at, flags in [tolerating("0.3"), List<Text>()] {
      start(usual_flags + flags)
      (time, hole) = (60_000 * at, 100 + at)
      frames: List<Text> = [
        "DEPTH {time + 10_000} {hole - 1}.7",
        "DEPTH {time + 20_000} {hole}",
        "DEPTH {time + 60_000} {hole + 1}",
        "STROKES {time + 60_000} {60 * at + 60}",
        "CUTTINGS {time + 30_000} gas {at}",
      ]
      save(frames, connection: "rig {at}")
    }

    expect send("geologist", "LOG 0 200\nUNASSIGNED\nINTERVALS 100 102 1\n").lines() == [
      "100.000 gas 0 10000 30000",
      "END 1",
      "90000 gas 1 off_bottom",
      "END 1",
      "100.000 101.000 DRILLED 1.000 60000 60.000 open",
      "100.000 101.000 NUMBERS gas 1 0 0 0",
      "101.000 102.000 DRILLED 1.000 46667 77.142 open",
      "END 3",
    ]
  })
}

test "a slow sensor's backlog keeps the tolerance that was set for its time" {
  with_flags(tolerating("0.3"), () => {
    slow = each(0..3)
    for at, frames in heaving_rig {
      if at != slow { save(frames) }
    }

    start(usual_flags + tolerating("0"))
    save(heaving_rig[slow], connection: "backlog")
    expect send("geologist", heave_queries) == tolerated_heave
  })
}

test "a restart with the same tolerance needs no room on the disk" {
  with_flags(tolerating("0.3"), () => {
    for frames in heaving_rig { save(frames) }
    set_disk_fault(:full)
    start(usual_flags + tolerating("0.3"))
    expect send("geologist", heave_queries) == tolerated_heave
  })
}

test "whatever fails while the tolerance is being changed, the log stays" {
  set_time_limit(120s)
  with_flags(tolerating("0.3"), () => {
    for frames in heaving_rig { save(frames) }
    simulate(() => start(usual_flags + tolerating("0")))
    power_loss()
    start(usual_flags)
    expect send("geologist", heave_queries) == tolerated_heave
  })
}
