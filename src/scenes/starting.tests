// The flags and lag tables that the server starts with, and those that it refuses.
import server/scenarios { start }
import ../main {
  cuttings, depths, refusal, save, send, send_frame, strokes, usual_flags, with_flags, with_server,
}

with scenarios

test "a bad flag stops the server from starting" {
  with_server(() => {
    (flag, value) = each(
      ("--hole-depth", "-1"),
      ("--hole-depth", "100000.001"),
      ("--max-gap", "soon"),
      ("--max-gap", "-1s"),
    )
    expect refusal("{flag}={value}").contains(flag)
  })
}

test "a limit is a whole number from 1 to 1,000,000" {
  with_server(() => {
    flag = each("--max-pump-rate", "--max-drill-rate")
    expect refusal("{flag} {each("0", "1.5", "1000001", "fast")}").contains(flag)
    for rate in ["1", "1000000"] {
      start(usual_flags + [flag, rate])
      expect send(rate, "STATUS\n") == "STATUS hole=0.000 readings=0"
    }
  })
}

test "a tolerance is a depth from 0 to 2" {
  with_server(() => {
    value = each("2.001", "-0.1", "0.0005", "rough", "99999999999999999999")
    expect refusal("--bottom-tolerance{each(" ", "=")}{value}").contains("--bottom-tolerance")
  })
}

test "a bad lag table stops the server from starting" {
  with_server(() => {
    scenarios.write_file("lag.csv", "depth,strokes\n0,20\n2000,19\n")
    expect refusal("").contains("row 2 of the lag table")
  })
}

test "a restart with another --hole-depth is refused, and changes nothing" {
  with_flags(["--hole-depth", "900.5"], () => {
    save(depths("1 100"))
    expect refusal("--hole-depth {each("900.499", "900.501", "0")}")
      .contains("began with another --hole-depth")

    start(usual_flags)
    expect send("geologist", "STATUS\n")
      == "STATUS hole=900.500 readings=0 bit=100.000 depth_time=1"
  })
}

test "only a depth frame fixes --hole-depth" {
  with_flags(["--hole-depth", "900"], () => {
    save(strokes("0 0"))
    save(cuttings("0 gas 1"))
    start(usual_flags + ["--hole-depth", "800"])
    expect send("again", "STATUS\n") == "STATUS hole=800.000 readings=1 strokes=0 strokes_time=0"
    expect send_frame("again", "DEPTH 1 100") == "OK DEPTH 1"
    expect refusal("--hole-depth 900").contains("began with another --hole-depth")
  })
}

test "a log that began without --hole-depth can't be given one" {
  with_server(() => {
    save(depths("1 100"))
    expect refusal("--hole-depth 900").contains("began with another --hole-depth")
  })
}
