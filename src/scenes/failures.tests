// Full disks, crashes and power cuts.
import tasks
import server/scenarios { power_loss, set_disk_fault, start, write_bytes }
import ../main {
  cuttings_frames, depth_frames, framed, label_of, send, send_frame, send_frames, stroke_frames,
  whole_log, with_server,
}

with scenarios

test "a frame that can't be saved ends the connection, and can be sent again" {
  with_server(() => {
    set_disk_fault(:full)
    reply = write_bytes("bit", framed("DEPTH 1000 10") + framed("DEPTH 2000 11"), 5s)
    expect reply.bytes() == "ERR down\n"
    expect reply.is_closed()

    set_disk_fault(:ok)
    expect send_frame("again", "DEPTH 1000 10") == "OK DEPTH 1000"
  })
}

test "whatever fails, a frame that was acknowledged, even as a repeat, is kept" {
  with_server(() => {
    replies = simulate(() => tasks.map_index(2, i => send_frame("{i}", "DEPTH 1000 10")))
    power_loss()
    start([])

    was_acknowledged = replies.has("OK DEPTH 1000") or replies.has("DUP DEPTH 1000")
    again = send_frame("again", "DEPTH 1000 10")
    expect again == "DUP DEPTH 1000" or (again == "OK DEPTH 1000" and not was_acknowledged)
  })
}

test "whatever fails, sensors that send their frames again make the same log" {
  with_server(() => {
    streams = [depth_frames, stroke_frames, cuttings_frames]
    replies = simulate(() => tasks.map_index(3, i => send_frames("{i}", streams[i])))
    power_loss()
    start([])

    for i, stream in streams {
      again = send_frames("again", stream).lines().map(line => copy line)
      expect again.size == stream.size
      for at, body in stream {
        label = label_of(body)
        was_acknowledged = replies[i].lines().has("OK {label}")
        expect again[at] == "DUP {label}" or (again[at] == "OK {label}" and not was_acknowledged)
      }
    }

    expect send("again", "LOG 0 9999\n") == whole_log
  })
}
