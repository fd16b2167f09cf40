// Proves that the log doesn't depend on which sensor was slower. None of this is built into the
// server.
import ../history { History }
import ../merge { Settings }
import ../protocol { Frame }
import ../timeline { agree_through }
import ../units { Time }
import ./logged_reading_never_moves { keeps_cut, logged_reading_never_moves }

// Which frames are resets depends only on the counts, and on the pump limit as each arrived.
pub spec fn have_same_resets(a: History, b: History) -> Bool {
  every time: Time {
    if a.strokes.row(time) is some(ours) and b.strokes.row(time) is some(theirs) {
      (ours.since == time) == (theirs.since == time)
    }
  }
}

// **It doesn't matter which sensor was slower.** The same frames, resets and tolerances give the
// same log.
pub proof fn order_is_ignored(a: History, b: History, settings: Settings, time: Time) {
  require a.is_valid() and b.is_valid() and a.initial_depth == b.initial_depth
  require every frame: Frame { a.has(frame) == b.has(frame) }
  require have_same_resets(a, b)
  require every moment: Time { a.tolerance_at(moment) == b.tolerance_at(moment) }

  claim keeps_cut(a, b, settings, time)

  same_rows(a, b, units.max_time)
  prove every key: (Time, units.Word) {
    if a.readings.row(key) is some(value) {
      b.has(Frame { time: key.0, measurement: :cuttings(key.1, value) })
    }
  }

  logged_reading_never_moves(a, b, settings, time)
}

proof fn same_rows(a: History, b: History, end: Int) {
  require a.is_valid() and b.is_valid() and a.initial_depth == b.initial_depth
  require every frame: Frame { a.has(frame) == b.has(frame) }
  require have_same_resets(a, b)
  require end <= units.max_time

  claim agree_through(a.depths, b.depths, end) and agree_through(a.strokes, b.strokes, end)

  if end >= 0 {
    same_rows(a, b, end - 1)
    if a.depths.row(end) is some(row) {
      prove b.has(Frame { time: end, measurement: :depth(row.bit) })
    }

    if b.depths.row(end) is some(row) {
      prove a.has(Frame { time: end, measurement: :depth(row.bit) })
    }

    if a.strokes.row(end) is some(row) {
      prove b.has(Frame { time: end, measurement: :strokes(row.strokes) })
    }

    if b.strokes.row(end) is some(row) {
      prove a.has(Frame { time: end, measurement: :strokes(row.strokes) })
    }
  }
}
