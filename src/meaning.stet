// What the log has to say of a reading that's taken at `time`, for claims. It's stated over every
// millisecond of the history, with no search, and with its own copy of the 0.1 m that may be mixed.
import ./history { History }
import ./lag { LagTable }
import ./merge { Settings, Unassigned }
import ./moments { bit_at, count_at, due_at, hole_at, is_counted, is_tracked, sent_count }
import ./timeline { row_after, row_before }
import ./units { Time }

// Whether the history establishes that the reading's rock was drilled at the moment `cut`.
pub spec fn is_established(history: History, settings: Settings, cut: Int, time: Int) -> Bool {
  depth = hole_at(history, cut)
  is_unmixed = every other: Time {
    if surfaces_at(history, settings.lags, other, time) {
      hole_at(history, other) <= depth + 100
        and not may_hide_drilling(history, settings, other, depth)
    }
  }

  is_one_lag_before(history, settings.lags, cut, time)
    and not is_in_stroke_gap(history, settings, time)
    and not is_in_stroke_gap(history, settings, cut)
    and not is_in_depth_gap(history, settings, cut)
    and bit_at(history, cut) >= depth - history.tolerance_at(cut)
    and settings.lags.spans(depth)
    and is_unmixed
}

// ## The lag

// Whether `cut` is the first millisecond at or after the moment that's one lag before `time`.
pub spec fn is_one_lag_before(history: History, lags: LagTable, cut: Int, time: Int) -> Bool {
  count = count_at(history, time)
  is_first = every earlier: Time {
    if earlier < cut and is_tracked(history, earlier, time) {
      due_at(history, lags, earlier) < count
    }
  }

  is_tracked(history, cut, time)
    and due_at(history, lags, cut) >= count
    and is_first
    and reaches_back(history, lags, time)
    and reaches_forward(history, lags, time)
}

// Whether the history shows some rock that has surfaced by `time`.
pub spec fn reaches_back(history: History, lags: LagTable, time: Int) -> Bool {
  any cut: Time {
    is_tracked(history, cut, time) and due_at(history, lags, cut) <= count_at(history, time)
  }
}

// Whether it shows some that hasn't, or goes all the way to `time`.
pub spec fn reaches_forward(history: History, lags: LagTable, time: Int) -> Bool {
  is_tracked(history, time, time) or any cut: Time {
    is_tracked(history, cut, time) and due_at(history, lags, cut) > count_at(history, time)
  }
}

// Whether the rock from `cut` is due at just the count at `time`.
pub spec fn surfaces_at(history: History, lags: LagTable, cut: Int, time: Int) -> Bool {
  is_tracked(history, cut, time) and due_at(history, lags, cut) == count_at(history, time)
}

// ## Gaps

pub spec fn is_in_stroke_gap(history: History, settings: Settings, time: Int) -> Bool {
  (start, end) = (row_before(history.strokes, time), row_after(history.strokes, time))
  1_000 * (end - start) > settings.max_gap.micros()
    and sent_count(history, start) != sent_count(history, end)
}

pub spec fn is_in_depth_gap(history: History, settings: Settings, time: Int) -> Bool {
  (start, end) = (row_before(history.depths, time), row_after(history.depths, time))
  1_000 * (end - start) > settings.max_gap.micros()
}

// Whether `time` is in a gap that took the hole over 0.1 m below `depth`, with no longer a lag.
pub spec fn may_hide_drilling(history: History, settings: Settings, time: Int, depth: Int) -> Bool {
  is_in_depth_gap(history, settings, time)
    and history.deepest_by(row_after(history.depths, time)) > depth + 100
    and settings.lags.lag_for(depth + 101) == settings.lags.lag_for(depth)
}

// ## Reasons

// Whether `reason` is true of the reading. Several may be.
pub spec fn is_reason(history: History, settings: Settings, reason: Unassigned, time: Int) -> Bool {
  is_out_of_reach(history, settings.lags, reason, time)
    or (reason is :stroke_gap
      and is_counted(history, time, time)
      and is_in_stroke_gap(history, settings, time))
    or any cut: Time {
      is_one_lag_before(history, settings.lags, cut, time)
        and is_flaw(history, settings, reason, cut, time)
    }
}

// Whether `reason` is why the history doesn't show the moment that's one lag before the reading.
pub spec fn is_out_of_reach(
  history: History,
  lags: LagTable,
  reason: Unassigned,
  time: Int,
) -> Bool {
  (strokes_start, depths_start) = (row_after(history.strokes, 0), row_after(history.depths, 0))
  since = history.counting_since(row_after(history.strokes, time))

  // The history shows some rock, but even the oldest is still on its way up.
  is_all_rising = not reaches_back(history, lags, time)
    and any cut: Time { is_tracked(history, cut, time) }

  match reason {
    :awaiting_strokes => row_after(history.strokes, time) < 0
    :awaiting_depth =>
      row_after(history.depths, time) < 0 and not reaches_forward(history, lags, time)
    :before_history => time < max(strokes_start, depths_start)
      or (is_all_rising and since <= max(strokes_start, depths_start))
    :counter_reset => since > strokes_start and (since > time or is_all_rising)
    :stroke_gap | :depth_gap | :off_bottom | :outside_table | :ambiguous => false
  }
}

// Whether `reason` is true of the moment that's one lag before the reading.
pub spec fn is_flaw(
  history: History,
  settings: Settings,
  reason: Unassigned,
  cut: Int,
  time: Int,
) -> Bool {
  depth = hole_at(history, cut)
  is_measured = not is_in_depth_gap(history, settings, cut)
  match reason {
    :stroke_gap => is_in_stroke_gap(history, settings, cut)
    :depth_gap => is_in_depth_gap(history, settings, cut) or any other: Time {
      surfaces_at(history, settings.lags, other, time)
        and may_hide_drilling(history, settings, other, depth)
    }
    :off_bottom => is_measured and bit_at(history, cut) < depth - history.tolerance_at(cut)
    :outside_table => is_measured and not settings.lags.spans(depth)
    :ambiguous => any other: Time {
      surfaces_at(history, settings.lags, other, time)
        and not is_in_depth_gap(history, settings, other)
        and hole_at(history, other) > depth + 100
    }
    :awaiting_strokes | :awaiting_depth | :before_history | :counter_reset => false
  }
}

// ## What follows

// A later reading is never logged above an earlier one, so a listing by time is in order of depth.
pub proof fn log_is_in_order(
  history: History,
  lags: LagTable,
  first_cut: Time,
  first_time: Time,
  second_cut: Time,
  second_time: Time,
) {
  require is_one_lag_before(history, lags, first_cut, first_time)
  require is_one_lag_before(history, lags, second_cut, second_time)
  require first_time <= second_time

  claim first_cut <= second_cut
  claim hole_at(history, first_cut) <= hole_at(history, second_cut)

  if second_cut < first_cut {
    moments.part_is_counted(history, second_cut, first_time, second_time)
    moments.count_never_falls(history, first_time, second_time)
  } else {
    moments.hole_never_shrinks(history, first_cut, second_cut)
  }
}
