// Lemmas that show that the readings which are passed over are unassigned.
part of logged

// What a reading that's logged at `later` shows about an earlier one at `time`.
pub proof fn later_reading_is_no_easier(
  history: History,
  settings: Settings,
  time: Time,
  cut: Time,
  later: Time,
) {
  require time <= later and is_established(history, settings, cut, later)

  claim row_after(history.strokes, time) >= 0
  claim not meaning.is_out_of_reach(history, settings.lags, :awaiting_depth, time)
  claim if later < row_after(history.strokes, time) {
    is_counted(history, time, time) and not meaning.is_in_stroke_gap(history, settings, time)
  }

  claim every other: Time {
    if is_one_lag_before(history, settings.lags, other, time) {
      other <= cut and hole_at(history, other) <= hole_at(history, cut)
    }
  } by {
    meaning.log_is_in_order(history, settings.lags, other, time, cut, later)
  }

  claim hole_at(history, cut) >= settings.lags.top()

  if cut <= time { moments.count_never_falls(history, time, later) }

  prove every rising: Time {
    if rising <= time and is_tracked(history, rising, later) { is_tracked(history, rising, time) }
  } by {
    part_is_counted(history, rising, time, later)
  }
}

// While the count stands still, from `time` until `end`, no new cut becomes established.
proof fn stop_surfaces_one_cut(
  history: History,
  settings: Settings,
  cut: Time,
  time: Time,
  later: Time,
  end: Time,
) {
  require time <= later <= end and is_established(history, settings, cut, later)
  require is_counted(history, time, end) and count_at(history, end) <= count_at(history, time)
  require 0 <= row_after(history.depths, 0) <= time
  require not meaning.is_in_stroke_gap(history, settings, time)

  claim is_established(history, settings, cut, time)

  lags = settings.lags
  part_is_counted(history, time, later, end)
  moments.count_never_falls(history, time, later)
  moments.count_never_falls(history, later, end)
  moments.same_run(history, row_after(history.strokes, time), row_after(history.strokes, later))
  prove every other: Time {
    is_tracked(history, other, time) == (other <= time and is_tracked(history, other, later))
  }

  lag.lag_never_falls(lags, 0, hole_at(history, time))
  prove cut <= time
  due_is_sorted(history, lags, later)
  prove meaning.reaches_back(history, lags, time)
  prove meaning.reaches_forward(history, lags, time)
}

proof fn off_bottom_between_frames(history: History, time: Time) {
  (start, end) = (row_before(history.depths, time), row_after(history.depths, time))
  tolerance = history.tolerance_at(time)
  claim if history.is_valid()
      and timeline.row_at(history.depths, start) is some(first)
      and timeline.row_at(history.depths, end) is some(last)
      and first.hole - first.bit > tolerance
      and last.hole - last.bit > tolerance {
    bit_at(history, time) < hole_at(history, time) - tolerance
  }

  silence_changes_nothing(history, time)
  silence_changes_nothing(history, end - 1)
  if covers(history.depths, time) and start < end {
    (first_bit, last_bit) = (moments.sent_bit(history, start), moments.sent_bit(history, end))
    linear.line_joins_its_ends(start, first_bit, end, last_bit, time)
  }
}
