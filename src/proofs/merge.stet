// Lemmas that connect the merge's searches with what the log has to say.
part of merge

// Whether `first` is one lag before `time`, and just the moments up to `last` surface with it.
spec fn are_due(history: History, lags: LagTable, first: Time, last: Time, time: Time) -> Bool {
  is_one_lag_before(history, lags, first, time)
    and first <= last
    and (last == first
      or (surfaces_at(history, lags, first, time) and surfaces_at(history, lags, last, time)))
    and every other: Time {
      if surfaces_at(history, lags, other, time) { first <= other <= last }
    }
}

// The hole only deepens, so it's enough to look at the last moment that surfaces with `first`.
proof fn last_shows_any_mixing(
  history: History,
  settings: Settings,
  first: Time,
  last: Time,
  time: Time,
) {
  require are_due(history, settings.lags, first, last, time)
  require not is_in_depth_gap(history, settings, first)

  spec depth = hole_at(history, first)
  spec start = frame_before(history.depths, last)
  spec known = if is_in_depth_gap(history, settings, last) {
    history.deepest_by(start)
  } else {
    hole_at(history, last)
  }

  claim if known > depth + 100 { is_flaw(history, settings, :ambiguous, first, time) }
  claim if may_hide_drilling(history, settings, last, depth) {
    is_flaw(history, settings, :depth_gap, first, time)
  }

  claim every other: Time {
    if known <= depth + 100
        and not may_hide_drilling(history, settings, last, depth)
        and surfaces_at(history, settings.lags, other, time) {
      hole_at(history, other) <= depth + 100
        and not may_hide_drilling(history, settings, other, depth)
    }
  } by {
    end = frame_after(history.depths, other)
    if end <= start { moments.hole_never_shrinks(history, end, start) }

    part_is_counted(history, first, other, time)
    moments.count_never_falls(history, first, other)
    lag.lag_never_falls(settings.lags, depth, depth + 101)
    lag.lag_never_falls(settings.lags, depth + 101, hole_at(history, other))
  }

  hole_is_within_span(history, last)
  moments.hole_never_shrinks(history, start, last)
  if is_in_depth_gap(history, settings, last) {
    part_is_counted(history, first, start, time)
    due_is_sorted(history, settings.lags, time)
  }
}

// No reason is true of a reading whose cut is established, and it has only one cut.
proof fn established_has_no_reason(history: History, settings: Settings, cut: Time, time: Time) {
  require is_established(history, settings, cut, time)

  claim every reason: Unassigned { not is_reason(history, settings, reason, time) }
  claim every other: Time {
    if is_one_lag_before(history, settings.lags, other, time) { other == cut }
  }
}

// ## Passing over unassigned readings

// What a reading that's logged at `later` shows about an earlier one at `time`.
pub proof fn later_reading_is_no_easier(
  history: History,
  settings: Settings,
  time: Time,
  cut: Time,
  later: Time,
) {
  require time <= later and is_established(history, settings, cut, later)

  claim frame_after(history.strokes, time) >= 0
  claim not meaning.is_out_of_reach(history, settings.lags, :awaiting_depth, time)
  claim if later < frame_after(history.strokes, time) {
    is_counted(history, time, time) and not meaning.is_in_stroke_gap(history, settings, time)
  }

  claim every other: Time {
    if is_one_lag_before(history, settings.lags, other, time) {
      other <= cut and hole_at(history, other) <= hole_at(history, cut)
    }
  } by {
    meaning.log_is_in_order(history, settings.lags, other, time, cut, later)
  }

  claim hole_at(history, cut) >= settings.lags.top()

  if cut <= time { moments.count_never_falls(history, time, later) }

  prove every rising: Time {
    if rising <= time and is_tracked(history, rising, later) { is_tracked(history, rising, time) }
  } by {
    part_is_counted(history, rising, time, later)
  }
}

// While the count stands still, from `time` until `end`, no new cut becomes established.
proof fn stop_surfaces_one_cut(
  history: History,
  settings: Settings,
  cut: Time,
  time: Time,
  later: Time,
  end: Time,
) {
  require time <= later <= end and is_established(history, settings, cut, later)
  require is_counted(history, time, end) and count_at(history, end) <= count_at(history, time)
  require 0 <= frame_after(history.depths, 0) <= time
  require not meaning.is_in_stroke_gap(history, settings, time)

  claim is_established(history, settings, cut, time)

  lags = settings.lags
  part_is_counted(history, time, later, end)
  moments.count_never_falls(history, time, later)
  moments.count_never_falls(history, later, end)
  moments.same_run(history, frame_after(history.strokes, time), frame_after(history.strokes, later))
  prove every other: Time {
    is_tracked(history, other, time) == (other <= time and is_tracked(history, other, later))
  }

  lag.lag_never_falls(lags, 0, hole_at(history, time))
  prove cut <= time
  due_is_sorted(history, lags, later)
  prove meaning.reaches_back(history, lags, time)
  prove meaning.reaches_forward(history, lags, time)
}

proof fn off_bottom_between_frames(history: History, time: Time) {
  (start, end) = (frame_before(history.depths, time), frame_after(history.depths, time))
  tolerance = history.tolerance_at(time)
  claim if history.is_valid()
      and timeline.frame_at(history.depths, start) is some(first)
      and timeline.frame_at(history.depths, end) is some(last)
      and first.hole - first.bit > tolerance
      and last.hole - last.bit > tolerance {
    bit_at(history, time) < hole_at(history, time) - tolerance
  }

  silence_changes_nothing(history, time)
  silence_changes_nothing(history, end - 1)
  if covers(history.depths, time) and start < end {
    (first_bit, last_bit) = (moments.sent_bit(history, start), moments.sent_bit(history, end))
    linear.line_joins_its_ends(start, first_bit, end, last_bit, time)
  }
}
