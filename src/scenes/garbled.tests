// What follows a garbled line, and that resending makes up for it.
import server/scenarios { write_bytes }
import ../main {
  depth_frames, framed, garbled, label_of, last_replies, save, send, send_frame, send_frames,
  stroke_frames, with_server,
}

with scenarios

test "a client that begins with noise is cut off" {
  with_server(() => {
    reply = write_bytes("stranger", "HELO\n" + framed("DEPTH 1000 99"), 5s)
    expect reply.bytes() == "ERR garbled\n"
    expect reply.is_closed()
    expect send_frame("bit", "DEPTH 1000 10") == "OK DEPTH 1000"
  })
}

test "after noise, a stream carries on over a new connection" {
  with_server(() => {
    expect send_frame("bit", "DEPTH 1000 10") == "OK DEPTH 1000"
    noise = each(
      framed("DEPTH 2000 11").replace(" 11", " 91"),
      framed("DEPTH 2000 11").trim_end() + framed("DEPTH 2500 12"),
      "DEPTH 2000 91\n",
      "x".repeat(10_000) + framed("DEPTH 2000 91"),
    )
    expect last_replies("bit", noise + framed("DEPTH 2000 11"))
      == "ERR garbled\nERR resend DEPTH 2000"
    expect send_frame("bit", "DEPTH 2000 11") == "OK DEPTH 2000"
    expect send_frame("bit", "DEPTH 3000 -1") == "ERR invalid"
  })
}

test "a garbled frame can be replaced, although later ones were sent behind it" {
  with_server(() => {
    save(stroke_frames + ["CUTTINGS 25000 gas 1"])
    lines = framed("DEPTH 0 100")
      + garbled("DEPTH 10000 102")
      + framed("DEPTH 20000 100")
      + framed("CUTTINGS 26000 gas 2")
    expect last_replies("rig", lines) == "OK DEPTH 0\nERR garbled\nERR resend DEPTH 20000"

    expect send("again", "STATUS\n")
      == "STATUS hole=100.000 readings=1 bit=100.000 depth_time=0 strokes=60 strokes_time=60000"
    expect send_frames("again", ["DEPTH 10000 102", "DEPTH 20000 100"])
      == "OK DEPTH 10000\nOK DEPTH 20000"
    expect send("again", "LOG 0 200\n") == "101.000 gas 1 5000 25000\nEND 1"
  })
}

test "a garbled reading can be replaced, although another value was sent behind it" {
  with_server(() => {
    save(depth_frames + stroke_frames)
    (shale, sand) = ("CUTTINGS 30000 rock shale", "CUTTINGS 30000 rock sand")
    expect last_replies("rig", garbled(shale) + framed(sand) + "STATUS\n")
      == "ERR garbled\nERR resend CUTTINGS 30000 rock"

    expect send("again", "STATUS\n").contains(" readings=0 ")
    expect send_frame("again", shale) == "OK CUTTINGS 30000 rock"
    expect send_frame("again", sand) == "ERR conflict CUTTINGS 30000 rock"
    expect send("again", "LOG 100 106\n") == "101.000 rock shale 10000 30000\nEND 1"
  })
}

test "a typo holds up no query and no other connection, but the next frame gets ERR resend" {
  with_server(() => {
    (reading, status) = ("CUTTINGS 5 gas 1", "STATUS hole=0.000 readings=0")

    // The frame after the typo is either a repeat or a new one.
    (opening, reply, invalid, body, verdict) = each(
      (framed(reading), "OK CUTTINGS 5 gas", "CUTTINGS 6 gas", reading, "DUP"),
      ("STATUS\n", status, "DEPTH 5 -1", "STROKES 0 0", "OK"),
    )
    expect send("other", "LOG 1 2\nSTATUS\n") == "END 0\n{status}"
    expect send("typist", opening) == reply

    expect send("typist", "log 1 2\n") == "ERR garbled"
    expect send_frame("typist", invalid) == "ERR invalid"
    expect send("typist", "LOG 1 2\n") == "END 0"
    expect last_replies("typist", framed(body)) == "ERR resend {label_of(body)}"

    expect send_frame("other", invalid) == "ERR invalid"
    expect send_frame("other", body) == "{verdict} {label_of(body)}"
  })
}

test "a query that swallows a frame is garbled" {
  with_server(() => {
    line = each("LOG 1 2", "UNASSIGNED 1 2", "INTERVALS 1 2 1", "STATUS")
      + each("x", " ", "")
      + framed("DEPTH 10000 102")
    expect send_frame("rig", "DEPTH 0 100") == "OK DEPTH 0"
    expect send("rig", line) == "ERR garbled"
    expect last_replies("rig", framed("DEPTH 20000 100")) == "ERR resend DEPTH 20000"
    expect last_replies("again", line + framed("DEPTH 20000 100")) == "ERR garbled"
  })
}

test "ERR resend comes before any other verdict, and nothing behind it is saved" {
  with_server(() => {
    body = each(
      "DEPTH 5 10",
      "DEPTH 5 11",
      "DEPTH 4 10",
      "DEPTH 99999999999999 10",
      "CUTTINGS 1 gas 1",
      "CUTTINGS 1 gas 2",
      "CUTTINGS 99999999999999 gas 1",
    )
    expect send("rig", framed("DEPTH 5 10") + framed("CUTTINGS 1 gas 1") + "noise\n")
      == "OK DEPTH 5\nOK CUTTINGS 1 gas\nERR garbled"
    lines = framed(body) + framed("CUTTINGS 2 gas 2") + "STATUS\n"
    expect last_replies("rig", lines) == "ERR resend {label_of(body)}"
    expect send("again", "STATUS\n") == "STATUS hole=10.000 readings=1 bit=10.000 depth_time=5"
  })
}

test "a sensor that streams without waiting gets every reply up to ERR resend" {
  with_server(() => {
    var lines = List.filled_by(5_000, i => framed("STROKES {i + 1} {i + 1}"))
    lines[1_999] = garbled("STROKES 2000 2000")
    saved = List.filled_by(1_999, i => "OK STROKES {i + 1}\n").join("")
    expect last_replies("pump", lines.join("")) == saved + "ERR garbled\nERR resend STROKES 2001"
    expect send("again", "STATUS\n")
      == "STATUS hole=0.000 readings=0 strokes=1999 strokes_time=1999"
  })
}

type Place = Int where 0 <= it <= 40  // how far from the end of a line, so 0 is the line ending
type Damage = intact | changed(Place, u8) | dropped(Place) | split(Place) | buried
type Sensor = bit | pump | trap | shaker  // The shaker sends many values for one sample.
type Amount = Int where 0 <= it <= 9

// A frame, and what happens to it the first two times that it's sent.
data Sending { sensor: Sensor, amount: Amount, damage: [Damage; 2] }

fn damaged(body: Str, damage: Damage) -> List<u8> {
  line = framed(body).into_bytes()
  (place, replacement): (Int, List<u8>) = match damage {
    :intact => return line
    :buried => return concat(["x".repeat(300), line])
    :changed(place, byte) => (place, [byte])
    :dropped(place) => (place, [])
    :split(place) => (place, ['\n'])
  }

  at = line.size - 1 - place % line.size
  concat([line[..at], replacement, line[at + 1..]])
}

fn is_settled_by(reply: Str, body: Str) -> Bool {
  ["OK", "DUP", "ERR conflict"].any(verdict => reply == "{verdict} {label_of(body)}")
}

// Streams the frames, and keeps reconnecting to send those that weren't acknowledged. Returns all
// that a geologist can then see.
fn log_after_resending(sendings: [Sending], is_noisy: Bool, write_size: Int) -> Text {
  var waiting = List<(Text, [Damage; 2])>(), log = ""
  for at, sending in sendings {
    time = 10_000 * (at + 1)
    body = match sending.sensor {
      :bit => "DEPTH {time} {100 + sending.amount}"
      :pump => "STROKES {time} {10 * at + sending.amount}"
      :trap => "CUTTINGS {time} gas {sending.amount}"
      :shaker => "CUTTINGS 30000 rock {sending.amount}"
    }

    waiting.push((body, if is_noisy { sending.damage } else { [:intact, :intact] }))
  }

  with_server(() => {
    save(["DEPTH 0 100", "STROKES 0 0"])
    for round in 0..3 {
      wire = waiting.flat_map(it => damaged(it.0, it.1.get(round) else :intact))
      var replies = ""
      for piece in wire.chunks(write_size) {
        reply = write_bytes("round {round}", piece, 200ms)
        replies += reply.bytes().utf8_lossy()
        if reply.is_closed() { break }
      }

      // Frames with the same label are answered in the order that they were sent.
      for reply in replies.lines() {
        answered = waiting.find_where(it => is_settled_by(reply, it.0)) else continue
        waiting.remove(answered)
      }
    }

    log = send("geologist", "STATUS\nLOG 0 200\nUNASSIGNED\n")
  })

  expect waiting.is_empty()
  log
}

test "a sensor that resends gets a clean line's log, whatever was damaged" (
  sendings: List<Sending>,
  is_one_write: Bool,
) {
  frames = sendings.first_items(10)
  expect log_after_resending(
    frames,
    is_noisy: true,
    write_size: if is_one_write { 5_000 } else { 40 },
  ) == log_after_resending(frames, is_noisy: false, write_size: 5_000)
}
