// Which frames are saved, and the hole that they make.
import tasks
import server/scenarios { power_loss, start }
import ../main { depths, save, send, send_frame, send_frames, with_flags, with_server }

with scenarios

test "a repeated, conflicting, late or future frame isn't saved" {
  with_server(() => {
    expect send_frame("bit", "DEPTH 2000 10") == "OK DEPTH 2000"
    expect send_frame("bit", "DEPTH 2000 10.000") == "DUP DEPTH 2000"
    expect send_frame("bit", "DEPTH 2000 11") == "ERR conflict DEPTH 2000"
    expect send_frame("bit", "DEPTH 1000 9") == "ERR late DEPTH 1000"
    expect send_frame("bit", "DEPTH 99999999999999 12") == "ERR future DEPTH 99999999999999"
    expect send_frame("bit", "DEPTH 3000 12") == "OK DEPTH 3000"
    expect send_frame("bit", "DEPTH 2000 10") == "DUP DEPTH 2000"
  })
}

test "stroke frames have their own order, and the counter may be reset" {
  with_server(() => {
    expect send_frame("bit", "DEPTH 9000 10") == "OK DEPTH 9000"
    expect send_frame("pump", "STROKES 2000 70") == "OK STROKES 2000"
    expect send_frame("pump", "STROKES 2000 70") == "DUP STROKES 2000"
    expect send_frame("pump", "STROKES 2000 71") == "ERR conflict STROKES 2000"
    expect send_frame("pump", "STROKES 1000 60") == "ERR late STROKES 1000"
    expect send_frame("pump", "STROKES 3000 0") == "OK STROKES 3000"
    expect send("geologist", "STATUS\n")
      == "STATUS hole=10.000 readings=0 bit=10.000 depth_time=9000 strokes=0 strokes_time=3000"
  })
}

test "each channel has one reading for each time, and they may come in any order" {
  with_server(() => {
    expect send_frame("trap", "CUTTINGS 2000 gas 1.5") == "OK CUTTINGS 2000 gas"
    expect send_frame("trap", "CUTTINGS 2000 gas 1.5") == "DUP CUTTINGS 2000 gas"
    expect send_frame("trap", "CUTTINGS 2000 gas 9") == "ERR conflict CUTTINGS 2000 gas"
    expect send_frame("trap", "CUTTINGS 1000 gas 9") == "OK CUTTINGS 1000 gas"
    expect send_frame("shaker", "CUTTINGS 2000 rock shale") == "OK CUTTINGS 2000 rock"
    expect send_frame("shaker", "CUTTINGS 3000 rock red shale") == "ERR invalid"
    expect send("geologist", "STATUS\n") == "STATUS hole=0.000 readings=3"
  })
}

test "each reply in a batch is for its own frame" {
  with_server(() => {
    exchange = [
      ("DEPTH 2000 10", "OK DEPTH 2000"),
      ("STROKES 99999999999999 1", "ERR future STROKES 99999999999999"),
      ("DEPTH 1000 9", "ERR late DEPTH 1000"),
      ("CUTTINGS 2000 gas 1", "OK CUTTINGS 2000 gas"),
      ("DEPTH 2000 10", "DUP DEPTH 2000"),
      ("CUTTINGS 2000 gas 2", "ERR conflict CUTTINGS 2000 gas"),
      ("STROKES 1000 5", "OK STROKES 1000"),
    ]
    expect send_frames("rig", exchange.map(it => copy it.0)).lines() == exchange.map(it => it.1)
  })
}

test "of the clients that send a frame at once, only one has it saved" {
  with_server(() => {
    replies = simulate(only: [], () => tasks.map_index(3, i => send_frame("{i}", "DEPTH 1000 10")))
    expect replies.sorted() == ["DUP DEPTH 1000", "DUP DEPTH 1000", "OK DEPTH 1000"]
  })
}

test "the hole stays frozen through a trip and a restart, until the bit passes the bottom" {
  with_server(() => {
    expect send("geologist", "STATUS\n") == "STATUS hole=0.000 readings=0"
    save(depths("1 100, 2 101.5, 3 0"))
    power_loss()
    start([])

    save(depths("4 50, 5 101.499"), connection: "again")
    expect send("again", "STATUS\n") == "STATUS hole=101.500 readings=0 bit=101.499 depth_time=5"
    save(depths("6 101.501"), connection: "again")
    expect send("again", "STATUS\n") == "STATUS hole=101.501 readings=0 bit=101.501 depth_time=6"
  })
}

test "running into a hole that was already there isn't drilling" {
  with_flags(["--hole-depth", "900.5"], () => {
    save(depths("1 100"))
    power_loss()
    start([])
    expect send("geologist", "STATUS\n")
      == "STATUS hole=900.500 readings=0 bit=100.000 depth_time=1"
  })
}
