// What the frames say about each millisecond, for claims. These terms read only the values that
// the sensors sent, and share no code with the merge, so that one slip can't change both.
part proofs/moments

import ./history { History, silence_changes_nothing }
import ./lag { LagTable }
import ./linear { line_joins_its_ends, on_line, rising_line_never_falls }
import ./timeline { covers, row_after, row_at, row_before }
import ./units { Time }

// The count in the stroke frame at just this time.
pub spec fn sent_count(history: History, time: Int) -> Int {
  row_at(history.strokes, time)?.strokes else 0
}

// The bit's depth in the frame at just this time.
pub spec fn sent_bit(history: History, time: Int) -> Int {
  row_at(history.depths, time)?.bit else 0
}

// The count in thousandths of a stroke, if the pumps ran steadily between frames.
pub spec fn count_at(history: History, time: Int) -> Int {
  (start, end) = (row_before(history.strokes, time), row_after(history.strokes, time))
  on_line(start, 1_000 * sent_count(history, start), end, 1_000 * sent_count(history, end), time)
}

// The bit's depth, if it moved steadily between frames.
pub spec fn bit_at(history: History, time: Int) -> Int {
  (start, end) = (row_before(history.depths, time), row_after(history.depths, time))
  on_line(start, sent_bit(history, start), end, sent_bit(history, end), time)
}

// The hole is as deep as it began, or as the bit has ever been.
pub spec fn hole_at(history: History, time: Int) -> Int {
  max(history.deepest_by(time), bit_at(history, time))
}

// The count at which rock that's cut at `time` is due at the surface.
pub spec fn due_at(history: History, lags: LagTable, time: Int) -> Int {
  count_at(history, time) + lags.lag_for(hole_at(history, time))
}

// Whether the strokes from `start` to `end` can be counted: the frames cover both, and there's no
// reset between them.
pub spec fn is_counted(history: History, start: Int, end: Int) -> Bool {
  start <= end and 0 <= history.counting_since(row_after(history.strokes, end)) <= start
}

// Whether the history shows the depth at `cut`, and the strokes from then until `time`.
pub spec fn is_tracked(history: History, cut: Int, time: Int) -> Bool {
  covers(history.depths, cut) and is_counted(history, cut, time)
}

// The hole never gets shallower.
pub proof fn hole_never_shrinks(history: History, early: Int, late: Int) {
  require early <= late and covers(history.depths, early) and covers(history.depths, late)
  decreases late - early

  claim hole_at(history, early) <= hole_at(history, late)

  if early < late {
    hole_never_shrinks(history, early, late - 1)
    hole_step(history, late - 1)
  }
}

// Strokes that can be counted never add up to less than none.
pub proof fn count_never_falls(history: History, early: Int, late: Int) {
  require is_counted(history, early, late)
  decreases late - early

  claim count_at(history, early) <= count_at(history, late)

  if early < late {
    part_is_counted(history, early, late - 1, late)
    count_never_falls(history, early, late - 1)
    count_step(history, late - 1)
  }
}

// Rock surfaces in the order that it was cut.
pub proof fn later_cut_is_due_later(
  history: History,
  lags: LagTable,
  early: Int,
  late: Int,
  time: Int,
) {
  claim if early <= late and is_tracked(history, early, time) and is_tracked(history, late, time) {
    hole_at(history, early) <= hole_at(history, late)
      and due_at(history, lags, early) <= due_at(history, lags, late)
  }

  if early <= late and is_tracked(history, early, time) and is_tracked(history, late, time) {
    part_is_counted(history, early, late, time)
    count_never_falls(history, early, late)
    hole_never_shrinks(history, early, late)
    lag.lag_never_falls(lags, hole_at(history, early), hole_at(history, late))
  }
}
