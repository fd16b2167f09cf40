// Turns depths into the times when their rock surfaced, so that a listing looks at few readings.
part proofs/surfacing

import ./covered { is_past_count, position_at }
import ./history { History }
import ./lag { LagTable }
import ./meaning { is_one_lag_before }
import ./merge
import ./moments {
  count_at, due_at, hole_at, hole_is_sorted, hole_is_within_span, is_counted,
  later_cut_is_due_later, part_is_counted, reset_in_span,
}
import ./search { first_time }
import ./span
import ./timeline { covers, row_after, row_before }
import ./units { Depth, Time }

// A range of times that holds every reading that's logged from `top` to `bottom`, and few others.
pub fn times_between(history: History, lags: LagTable, top: Depth, bottom: Depth) -> (Time, Time) {
  // **Narrowing a listing drops no row.**
  claim every time: Time {
    every cut: Time {
      if history.is_valid()
          and is_one_lag_before(history, lags, cut, time)
          and top <= hole_at(history, cut) <= bottom {
        result.0 <= time <= result.1
      }
    }
  }

  (time_past_depth(history, lags, top - 1), time_past_depth(history, lags, bottom))
}

// When the rock down to `depth` had all surfaced. No later reading is logged at `depth` or above,
// and no earlier one is logged below it.
pub fn time_past_depth(history: History, lags: LagTable, depth: Int) -> Time {
  claim if history.is_valid() { divides_at_depth(history, lags, depth, result) }

  proof hole_is_sorted(history)
  depths_start = history.first_depth_time() else return 0
  (depths_end, bottom) = history.latest_position() else return 0
  proof hole_is_within_span(history, depths_end)
  if position_at(history, depths_start).hole > depth { return 0 }
  if bottom.hole <= depth { return units.max_time }

  passed = first_time(depths_start, depths_end, time => position_at(history, time).hole > depth)
  last_cut = passed - 1
  time_past_cut(history, lags, last_cut)
}

// When the rock that was cut by the moment `last_cut` had all surfaced. The rest comes no earlier.
pub fn time_past_cut(history: History, lags: LagTable, last_cut: Time) -> Time {
  claim if history.is_valid() and covers(history.depths, last_cut) {
    divides_at_cut(history, lags, last_cut, result)
  }

  proof reset_in_span(history, last_cut)
  proof if history.is_valid() and not is_counted(history, last_cut, last_cut) {
    uncounted_cut_divides(history, lags, last_cut)
  }

  // Cuttings that were rising at a time with no count are never logged.
  at_cut = history.strokes_around(last_cut) else return last_cut
  if span.has_reset(at_cut) { return last_cut }

  (strokes_end, _) = history.latest_counter() else panic("there are frames around the cut")
  count = merge.due(history, lags, last_cut)
  boundary = first_time(last_cut, strokes_end, time => is_past_count(history, at_cut, count, time))
  proof if history.is_valid() {
    first_time_past_cut_divides(history, lags, last_cut, boundary)
  }

  boundary
}

// Whether the rock down to `depth` surfaces no later than `boundary`, and the rest no earlier.
spec fn divides_at_depth(history: History, lags: LagTable, depth: Int, boundary: Time) -> Bool {
  every time: Time {
    every cut: Time {
      if is_one_lag_before(history, lags, cut, time) {
        if hole_at(history, cut) <= depth { time <= boundary } else { time >= boundary }
      }
    }
  }
}

// The same, for the rock that was cut up to `last_cut`.
spec fn divides_at_cut(history: History, lags: LagTable, last_cut: Time, boundary: Time) -> Bool {
  every time: Time {
    every cut: Time {
      if is_one_lag_before(history, lags, cut, time) {
        if cut <= last_cut { time <= boundary } else { time >= boundary }
      }
    }
  }
}
