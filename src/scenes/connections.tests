// How a connection is read and answered, however quick or slow the client or the disk.
import server/scenarios { close, set_disk_fault, write_bytes }
import ../main {
  depth_frames, framed, save, send, send_frame, send_frames, stroke_frames, with_server,
}

with scenarios

test "a frame may arrive a byte at a time, and half of one is dropped" {
  with_server(() => {
    frame = framed("DEPTH 1000 10")
    for at in 0..frame.size - 1 {
      expect write_bytes("bit", frame[at..at + 1], 100ms).bytes().is_empty()
    }

    expect send("bit", "\r\n") == "OK DEPTH 1000"

    expect send("bit", framed("DEPTH 2000 99")[..12]) == ""
    close("bit")
    expect send_frame("bit", "DEPTH 2000 11") == "OK DEPTH 2000"
  })
}

test "lines that arrive together are answered in order, and a query sees just the earlier frames" {
  with_server(() => {
    lines = framed("DEPTH 1 10").repeat(2)
      + "STATUS\n"
      + framed("DEPTH 2 11")
      + "noise\n"
      + framed("CUTTINGS 2 gas 1")
    expect send("bit", lines).lines() == [
      "OK DEPTH 1",
      "DUP DEPTH 1",
      "STATUS hole=10.000 readings=0 bit=10.000 depth_time=1",
      "OK DEPTH 2",
      "ERR garbled",
      "ERR resend CUTTINGS 2 gas",
    ]
  })
}

test "a line may have 256 bytes, and no more" {
  with_server(() => {
    padded = "DEPTH 1 10".pad_end(256 - 9)
    expect send_frame("bit", padded) == "OK DEPTH 1"
    expect send_frame("bit", padded + " ") == "ERR garbled"
  })
}

test "a connection is closed after an hour of silence, or 30 s over one line" {
  with_server(() => {
    (unfinished, limit) = each(("", 1h), ("DEPTH 2", 30s))
    expect send("bit", framed("DEPTH 1 10") + unfinished) == "OK DEPTH 1"
    scenarios.wait(limit - 3s)
    expect not write_bytes("bit", "", 1s).is_closed()
    expect write_bytes("bit", "", 4s).is_closed()
  })
}

test "a backlog doesn't wait for the disk once for each frame" {
  with_server(() => {
    set_disk_fault(:slow(1s))
    reply = send_frames("bit", List.filled_by(100, i => "DEPTH {i} {i}"))
    expect reply == List.filled_by(100, i => "OK DEPTH {i}").join("\n")
  })
}

test "a reply doesn't wait for the disk to save a later frame" {
  with_server(() => {
    (request, reply) = each(
      (framed("DEPTH 1 10"), "DUP DEPTH 1"),
      ("STATUS\n", "STATUS hole=10.000 readings=0 bit=10.000 depth_time=1"),
      ("LOG 1 2\n", "END 0"),
    )
    expect send_frame("rig", "DEPTH 1 10") == "OK DEPTH 1"
    set_disk_fault(:slow(2s))
    expect send("rig", request + "LOG\n" + framed("CUTTINGS 2 gas 1") + "DEPTH 3").lines()
      == [reply, "ERR invalid"]
    expect send("rig", "") == "OK CUTTINGS 2 gas"
  })
}

// Asks for a listing that overfills the connection, and leaves it waiting for its reader. Returns
// the rows that it should have.
fn begin_long_listing(connection: Str) -> Text {
  reading = "{"c".repeat(64)} {"v".repeat(64)}"
  times = List.filled_by(2_000, i => 30_000 + i)
  for batch in times.chunks(200) {
    save(batch.map(time => "CUTTINGS {time} {reading}"), connection: "trap")
  }

  expect write_bytes(connection, "UNASSIGNED\n", 0s).bytes().is_empty()
  times.map(time => "{time} {reading} awaiting_strokes\n").join("")
}

test "a listing ignores the frames that arrive while it's being sent" {
  with_server(() => {
    rows = begin_long_listing("geologist")
    scenarios.wait(55s)

    // They'd give every reading a depth, and add a row at the end.
    frames = depth_frames + stroke_frames + ["CUTTINGS 70000 gas 1"]
    save(frames)

    expect send("geologist", "") == rows + "END 2000"
    expect send("geologist", "UNASSIGNED\n") == "70000 gas 1 awaiting_strokes\nEND 1"
  })
}

test "a listing that's left unread for a minute is cut off, and has no END" {
  with_server(() => {
    rows = begin_long_listing("geologist")
    scenarios.wait(65s)
    reply = write_bytes("geologist", "", 5s)
    expect reply.is_closed() and rows.bytes.starts_with(reply.bytes())
  })
}
