// Lemmas that connect the merge's searches with what the log has to say.
part of merge

// The hole only deepens, so it's enough to look at the last moment that surfaces with `first`.
proof fn last_shows_any_mixing(
  history: History,
  settings: Settings,
  first: Time,
  last: Time,
  time: Time,
) {
  require are_due(history, settings.lags, first, last, time)
  require not is_in_depth_gap(history, settings, first)

  spec depth = hole_at(history, first)
  spec start = row_before(history.depths, last)
  spec known = if is_in_depth_gap(history, settings, last) {
    history.deepest_by(start)
  } else {
    hole_at(history, last)
  }

  claim if known > depth + 100 { is_flaw(history, settings, :ambiguous, first, time) }
  claim if may_hide_drilling(history, settings, last, depth) {
    is_flaw(history, settings, :depth_gap, first, time)
  }

  claim every other: Time {
    if known <= depth + 100
        and not may_hide_drilling(history, settings, last, depth)
        and surfaces_at(history, settings.lags, other, time) {
      hole_at(history, other) <= depth + 100
        and not may_hide_drilling(history, settings, other, depth)
    }
  } by {
    end = row_after(history.depths, other)
    if end <= start { moments.hole_never_shrinks(history, end, start) }

    part_is_counted(history, first, other, time)
    moments.count_never_falls(history, first, other)
    lag.lag_never_falls(settings.lags, depth, depth + 101)
    lag.lag_never_falls(settings.lags, depth + 101, hole_at(history, other))
  }

  hole_is_within_span(history, last)
  moments.hole_never_shrinks(history, start, last)
  if is_in_depth_gap(history, settings, last) {
    part_is_counted(history, first, start, time)
    due_is_sorted(history, settings.lags, time)
  }
}

// No reason is true of a reading whose cut is established, and it has only one cut.
proof fn established_has_no_reason(history: History, settings: Settings, cut: Time, time: Time) {
  require is_established(history, settings, cut, time)

  claim every reason: Unassigned { not is_reason(history, settings, reason, time) }
  claim every other: Time {
    if is_one_lag_before(history, settings.lags, other, time) { other == cut }
  }
}
