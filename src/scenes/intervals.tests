// What INTERVALS lists.
import server/scenarios { close, start, write_bytes }
import ../main {
  cuttings, depth_frames, depths, intervals_of, save, send, stroke_frames, strokes, usual_flags,
  with_server,
}

with scenarios

test "each interval has its rate, its numbers and its words" {
  with_server(() => {
    save(depth_frames + stroke_frames)
    save(cuttings("19000 gas 50, 20000 gas 1, 25000 gas 2.50, 29999 gas 0.5, 30000 gas 4"))
    save(cuttings("25000 rock shale, 27000 rock sand, 29000 rock shale"))
    first_metre: List<Text> = [
      "100.000 101.000 DRILLED 1.000 10000 360.000 done",
      "100.000 101.000 NUMBERS gas 3 0.5 1.333333 2.5",
      "100.000 101.000 WORD rock 2 shale",
      "100.000 101.000 WORD rock 1 sand",
    ]
    expect intervals_of("100 101 5") == first_metre + ["END 4"]
    expect intervals_of("100 102.5 1")
      == first_metre + [
        "101.000 102.000 DRILLED 1.000 10000 360.000 open",
        "101.000 102.000 NUMBERS gas 1 4 4 4",
        "102.000 102.500 DRILLED 0.500 5000 360.000 open",
        "END 7",
      ]
  })
}

test "a trip doesn't count as drilling time" {
  with_server(() => {
    save(depths("0 100, 10000 100.5, 20000 90.5, 50000 90.5, 60000 100.5, 80000 101.5"))
    expect intervals_of("99 103 1") == [
      "99.000 100.000 DRILLED 0.000 0 - open",
      "100.000 101.000 DRILLED 1.000 20201 178.209 open",
      "101.000 102.000 DRILLED 0.500 10000 180.000 open",
      "102.000 103.000 DRILLED 0.000 0 - open",
      "END 4",
    ]
  })
}

test "a gas peak counts although stroke frames come faster than strokes" {
  with_server(() => {
    save(depths("0 100, 60000 100.5, 120000 101"))
    save(List.filled_by(121, second => "STROKES {1_000 * second} {second / 2}"))
    gas = List.filled_by(80, i => if i == 21 { 90 } else { 1 })
    save(List.filled_by(80, i => "CUTTINGS {40_000 + 1_000 * i} gas {gas[i]}"))
    expect send("geologist", "LOG 100 101\n").ends_with("END 80")
    expect intervals_of("100 101 1") == [
      "100.000 101.000 DRILLED 1.000 120000 30.000 open",
      "100.000 101.000 NUMBERS gas 80 1 2.1125 90",
      "END 2",
    ]
  })
}

test "readings that share a cut count for 10 s from their channel's earliest" {
  with_server(() => {
    save(depths("0 100, 20000 102"))
    save(strokes("0 0, 25000 25, 55000 25, 60000 30"))
    save(cuttings("35001 gas 100, 35000 gas 4, 30000 gas 2, 25000 gas 6, 57000 gas 8"))

    // The gas that's left out doesn't begin another 10 s, but the rock has its own.
    save(cuttings("50000 gas 0, 40000 gas 1, 40000 rock sand, 50000 rock sand, 50001 rock shale"))
    expect send("geologist", "LOG 100 101\n").ends_with("END 10")
    expect intervals_of("100 101 1") == [
      "100.000 101.000 DRILLED 1.000 10000 360.000 open",
      "100.000 101.000 NUMBERS gas 4 2 5 8",
      "100.000 101.000 WORD rock 2 sand",
      "END 3",
    ]
  })
}

test "the first reading after an ambiguous pump stop counts" {
  with_server(() => {
    stop = List.filled_by(61, i => 40_000 + 1_000 * i)
    save(depth_frames)
    save(strokes("0 0, 10000 10, 20000 10, 40000 30, 100000 30, 110000 40"))
    save(cuttings("35000 gas 1"))
    save(stop.map(time => "CUTTINGS {time} gas 2"))
    save(cuttings("100001 gas 9"))
    expect send("geologist", "UNASSIGNED\n")
      == stop.map(time => "{time} gas 2 ambiguous\n").join("") + "END 61"
    expect intervals_of("100 103 1") == [
      "100.000 101.000 DRILLED 1.000 10000 360.000 done",
      "100.000 101.000 NUMBERS gas 1 1 1 1",
      "101.000 102.000 DRILLED 1.000 10000 360.000 done",
      "102.000 103.000 DRILLED 1.000 10000 360.000 open",
      "102.000 103.000 NUMBERS gas 1 9 9 9",
      "END 5",
    ]
  })
}

test "a rate isn't guessed across a gap" {
  with_server(() => {
    save(depths("0 100, 10000 101, 80000 102.5, 95000 104"))
    var rows: List<Text> = [
      "100.000 101.000 DRILLED 1.000 10000 360.000 open",
      "101.000 102.000 DRILLED 1.000 - - open",
      "102.000 103.000 DRILLED 1.000 - - open",
      "103.000 104.000 DRILLED 1.000 10000 360.000 open",
      "END 4",
    ]
    expect intervals_of("100 104 1") == rows

    close("geologist")
    start(usual_flags + ["--max-gap", "70s"])
    rows[1] = "101.000 102.000 DRILLED 1.000 46667 77.142 open"
    rows[2] = "102.000 103.000 DRILLED 1.000 28333 127.060 open"
    expect intervals_of("100 104 1") == rows
  })
}

test "numbers are rounded before their mean is taken, and other values are words" {
  with_server(() => {
    save(depth_frames + stroke_frames)
    save(cuttings("21000 a -0.0000005, 22000 a 0"))
    save(cuttings("21000 b -0.0000004, 22000 b 010.0, 23000 b n/a, 24000 b 1e3, 25000 b .5"))
    expect intervals_of("100 101 1") == [
      "100.000 101.000 DRILLED 1.000 10000 360.000 open",
      "100.000 101.000 NUMBERS a 2 -0.000001 -0.000001 0",
      "100.000 101.000 NUMBERS b 2 0 5 10",
      "100.000 101.000 WORD b 1 .5",
      "100.000 101.000 WORD b 1 1e3",
      "100.000 101.000 WORD b 1 n/a",
      "END 6",
    ]
  })
}

test "an interval is open until a deeper reading is logged, and an older one may still join it" {
  with_server(() => {
    save(stroke_frames)
    save(depths("0 100, 12000 101.2"))
    save(cuttings("25000 gas 1, 45000 gas 9"))
    drilled = "100.000 101.000 DRILLED 1.000 10000 360.000"
    gas = "100.000 101.000 NUMBERS gas"
    expect intervals_of("100 101 1") == ["{drilled} open", "{gas} 1 1 1 1", "END 2"]
    save(depths("60000 106"))
    expect intervals_of("100 101 1") == ["{drilled} done", "{gas} 1 1 1 1", "END 2"]
    save(cuttings("26000 gas 2"))
    expect intervals_of("100 101 1") == ["{drilled} done", "{gas} 2 1 1.5 2", "END 2"]
  })
}

test "bad intervals are refused" {
  with_server(() => {
    range = each(
      "",
      "5 5 1",
      "6 5 1",
      "0 5 0",
      "0 5 -1",
      "0 5 0.0005",
      "0 5",
      "0 5 1 1",
      "0 100.001 0.001",
      "0 200.001 0.002",
      "0 5 100000.001",
    )
    expect intervals_of(range) == ["ERR invalid"]
  })
}

test "100,000 intervals can be listed, and ignore the frames that arrive meanwhile" {
  set_time_limit(120s)
  with_server(() => {
    expect write_bytes("geologist", "INTERVALS 0 100 0.001\n", 0s).bytes().is_empty()
    scenarios.wait(10s)
    save(stroke_frames)
    save(depths("0 99, 60000 105"))
    save(cuttings("25000 gas 1, 45000 gas 9"))

    listing = send("geologist", "")
    expect listing.starts_with("0.000 0.001 DRILLED 0.000 0 - open\n")
    expect listing.ends_with("\n99.999 100.000 DRILLED 0.000 0 - open\nEND 100000")
    expect intervals_of("99.999 100 1") == ["99.999 100.000 DRILLED 0.001 10 360.000 done", "END 1"]
  })
}
