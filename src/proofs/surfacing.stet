// Lemmas that find the time which divides the log at a cut.
part of surfacing

// Whether the rock from `cut` has gone by at `time`, or a reset has lost track of it.
spec fn is_past_cut(history: History, lags: LagTable, cut: Time, time: Int) -> Bool {
  history.counting_since(row_after(history.strokes, time))
      != history.counting_since(row_after(history.strokes, cut))
    or count_at(history, time) > due_at(history, lags, cut)
}

// No strokes are counted across a moment that has no count, so that moment is itself the boundary.
proof fn uncounted_cut_divides(history: History, lags: LagTable, last_cut: Time) {
  require not is_counted(history, last_cut, last_cut)

  claim divides_at_cut(history, lags, last_cut, last_cut)

  prove every time: Time {
    every cut: Time {
      if is_counted(history, cut, time) { not (cut <= last_cut <= time) }
    }
  } by {
    if cut <= last_cut <= time { part_is_counted(history, cut, last_cut, time) }
  }
}

// Otherwise it's the first time that's past the cut, or the end of the stroke frames.
proof fn first_time_past_cut_divides(
  history: History,
  lags: LagTable,
  last_cut: Time,
  boundary: Time,
) {
  require covers(history.depths, last_cut) and is_counted(history, last_cut, last_cut)
  require last_cut <= boundary <= row_before(history.strokes, units.max_time)
  require boundary == row_before(history.strokes, units.max_time)
    or is_past_cut(history, lags, last_cut, boundary)
  require boundary == last_cut or not is_past_cut(history, lags, last_cut, boundary - 1)

  claim divides_at_cut(history, lags, last_cut, boundary)

  prove every time: Time {
    every cut: Time {
      if is_one_lag_before(history, lags, cut, time) {
        if cut <= last_cut { time <= boundary } else { time >= boundary }
      }
    }
  } by {
    // After `boundary`, the count has passed the last cut, and so all the rock before it.
    if cut <= last_cut and boundary < time {
      part_is_counted(history, last_cut, boundary, time)
      moments.same_run(
        history,
        row_after(history.strokes, last_cut),
        row_after(history.strokes, boundary),
      )
      moments.count_never_falls(history, boundary, time)
      later_cut_is_due_later(history, lags, cut, last_cut, time)
    }

    // Before `boundary`, the count hasn't passed the last cut, so no later rock is the first due.
    if cut > last_cut and time < boundary {
      part_is_counted(history, last_cut, time, boundary - 1)
      moments.count_never_falls(history, time, boundary - 1)
    }
  }
}
