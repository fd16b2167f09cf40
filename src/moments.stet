// What the frames say about each millisecond, for claims. These terms read only the values that
// the sensors sent, and share no code with the merge, so that one slip can't change both.
import ./history { History }
import ./lag { LagTable }
import ./linear { on_line }
import ./timeline { frame_after, frame_at, frame_before }

// The count in the stroke frame at just this time.
pub spec fn sent_count(history: History, time: Int) -> Int {
  frame_at(history.strokes, time)?.strokes else 0
}

// The bit's depth in the frame at just this time.
pub spec fn sent_bit(history: History, time: Int) -> Int {
  frame_at(history.depths, time)?.bit else 0
}

// The count in thousandths of a stroke, if the pumps ran steadily between frames.
pub spec fn count_at(history: History, time: Int) -> Int {
  (start, end) = (frame_before(history.strokes, time), frame_after(history.strokes, time))
  on_line(start, 1_000 * sent_count(history, start), end, 1_000 * sent_count(history, end), time)
}

// The bit's depth, if it moved steadily between frames.
pub spec fn bit_at(history: History, time: Int) -> Int {
  (start, end) = (frame_before(history.depths, time), frame_after(history.depths, time))
  on_line(start, sent_bit(history, start), end, sent_bit(history, end), time)
}

// The hole is as deep as it began, or as the bit has ever been.
pub spec fn hole_at(history: History, time: Int) -> Int {
  max(history.deepest_by(time), bit_at(history, time))
}

// The count at which rock that's cut at `time` is due at the surface.
pub spec fn due_at(history: History, lags: LagTable, time: Int) -> Int {
  count_at(history, time) + lags.lag_for(hole_at(history, time))
}
