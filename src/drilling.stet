// Works out how much of an interval was drilled, and how fast.
part proofs/drilling

import ./covered { position_at }
import ./figures { has_gap, is_hidden, is_inside, is_on_bottom, millimetres_drilled, ms_drilling }
import ./grid { Interval }
import ./history { History, silence_changes_nothing }
import ./hole { Position }
import ./linear { on_line }
import ./merge { Settings }
import ./moments
import ./search { first_time }
import ./span { Span }
import ./timeline { covers, row_before }
import ./units { Depth, Time, Tolerance }

pub type MetresAnHour = Decimal(3)

pub data Drilling {
  millimetres: Depth,
  ms: Time?,  // the time on bottom, or none if a gap in the depths may hide some of it
}

pub fn Drilling.rate(self) -> MetresAnHour? {
  claim (result is not none) == (@millimetres > 0 and @ms is some(time) and time > 0)

  // It's the nearest millimetre an hour, with halves rounded up.
  claim if result is some(rate) and @ms is some(time) {
    -time < 2 * (rate.units * time - 3_600_000 * @millimetres) <= time
  }

  ms = try @ms
  if ms == 0 or @millimetres == 0 { return none }
  MetresAnHour.units((2 * 3_600_000 * @millimetres + ms) / (2 * ms))
}

// Calls `pause` for each frame that it looks at, since there may be millions.
pub fn measure<E>(
  history: History,
  settings: Settings,
  interval: Interval,
  pause: fn() fails E,
) -> Drilling {
  spec top = interval.top
  spec bottom = interval.bottom
  claim if history.is_valid() and succeeds {
    result.millimetres == millimetres_drilled(history, top, bottom)
  }

  // **A rate is never guessed across a gap,** and isn't withheld for any other reason.
  claim if history.is_valid() and succeeds {
    (result.ms is none) == has_gap(history, settings, top, bottom)
  }

  // **Time off bottom never lowers a rate.**
  claim if history.is_valid() and succeeds and result.ms is some(ms) {
    ms == ms_drilling(history, top, bottom, units.max_time)
  }

  proof moments.hole_is_sorted(history)
  proof if every time in 0..units.max_time { not is_inside(history, top, bottom, time) } {
    one_visit(history, top, bottom, 0, 0, units.max_time)
  }

  first = history.first_depth_time() else return Drilling { millimetres: 0, ms: 0 }
  (last, _) = history.latest_position() else panic("there's a depth frame")
  prove every time in first..=last { covers(history.depths, time) }
  (shallowest, deepest) = (position_at(history, first).hole, position_at(history, last).hole)
  millimetres = min(interval.bottom, deepest) - max(interval.top, shallowest)
  if millimetres < 0 { return Drilling { millimetres: 0, ms: 0 } }

  entered = first_time(first, last, time => position_at(history, time).hole >= interval.top)
  left = first_time(entered, last, time => position_at(history, time).hole >= interval.bottom)

  // The hole only deepens, so it's in the interval for one stretch of time.
  prove if history.is_valid() {
    every time in 0..units.max_time {
      is_inside(history, top, bottom, time) == (entered <= time < left)
    }
  }

  proof if history.is_valid() {
    one_visit(history, top, bottom, entered, left, units.max_time)
  }

  Drilling { millimetres, ms: time_on_bottom(history, settings, entered, left, pause) }
}

// Counts from `start` up to but not including `end`. Returns none if any of that is in a gap.
fn time_on_bottom<E>(
  history: History,
  settings: Settings,
  start: Time,
  end: Time,
  pause: fn() fails E,
) -> Time? {
  proved require start <= end <= row_before(history.depths, units.max_time)

  claim if succeeds {
    (result is none) == any moment in start..end { is_hidden(history, settings, moment) }
  }

  claim if history.is_valid() and succeeds and result is some(ms) {
    ms == ms_on_bottom(history, start, end)
  }

  var time = start, total = 0
  while time < end {
    invariant start <= time <= end

    // A gap in any stretch ends the loop.
    invariant every moment in start..time { not is_hidden(history, settings, moment) }

    // The stretches add up, although each has its own tolerance.
    invariant if history.is_valid() { total == ms_on_bottom(history, start, time) }

    (tolerance, until) = history.tolerance_from(time)
    next = min(until + 1, end)
    total += try time_within(history, settings, tolerance, time, next, pause)
    time = next
  }

  total
}

// The same, for moments that all have one tolerance.
fn time_within<E>(
  history: History,
  settings: Settings,
  tolerance: Tolerance,
  start: Time,
  end: Time,
  pause: fn() fails E,
) -> Time? {
  proved require start <= end <= row_before(history.depths, units.max_time)
  proved require every moment in start..end { history.tolerance_at(moment) == tolerance }

  claim if succeeds {
    (result is none) == any moment in start..end { is_hidden(history, settings, moment) }
  }

  claim if history.is_valid() and succeeds and result is some(ms) {
    ms == ms_on_bottom(history, start, end)
  }

  around = history.depths_around(start) else panic("the depth frames cover this time")
  var previous = (around.start, around.first), time = start, total = 0
  for frame in history.depths.all().after(start) {
    invariant start <= time <= end
    invariant time == end
      or (previous.0 == row_before(history.depths, time)
        and history.depths.row(previous.0) == some(previous.1))
    invariant time == end or every later: Time {
      _rest.rows_left().has(later) == (later > time and history.depths.row(later) is not none)
    }

    invariant every moment in start..time { not is_hidden(history, settings, moment) }
    invariant if history.is_valid() { total == ms_on_bottom(history, start, time) }

    if time == end { break }
    depths = Span {
      time,
      start: previous.0,
      first: previous.1,
      end: frame.key(),
      last: frame.value(),
    }

    prove are_neighbours(history, depths)
    time = min(depths.end, end)
    prove every moment in depths.time..time {
      is_hidden(history, settings, moment)
        == (depths.duration() > settings.max_gap and moment > depths.start)
    }

    prove is_hidden(history, settings, time - 1)
      == (depths.duration() > settings.max_gap and time - 1 > depths.start)
    proof ms_add_up(history, start, depths.time, time)
    if depths.duration() > settings.max_gap and time > depths.start + 1 { return none }
    (from, to) = stretch_on_bottom(depths, tolerance, time)
    prove every moment in depths.time..time {
      if history.is_valid() { is_on_bottom(history, moment) == (from <= moment < to) }
    } by {
      moment_in_span(history, depths, moment)
    }

    proof if history.is_valid() { one_stretch(history, depths.time, time, from, to) }
    total += to - from
    previous = (depths.end, depths.last)
    pause()
  }

  total
}

// When the bit is on bottom, from `depths.time` until `end`. It moves one way between two frames,
// so that's one stretch.
fn stretch_on_bottom(depths: Span<Position>, tolerance: Tolerance, end: Time) -> (Time, Time) {
  require depths.time < end <= depths.end

  claim depths.time <= result.0 <= result.1 <= end
  claim every time in depths.time..end {
    (bit_in(depths, time) >= depths.first.hole - tolerance) == (result.0 <= time < result.1)
  }

  least_bit = depths.first.hole - tolerance
  ends_on_bottom = depths.last.bit >= least_bit
  changed = if (depths.first.bit >= least_bit) == ends_on_bottom {
    depths.time
  } else {
    first_time(
      depths.time,
      end,
      time => (span.position(Span { ..depths, time }).bit >= least_bit) == ends_on_bottom,
    )
  }

  prove every time in depths.time..end {
    ((bit_in(depths, time) >= least_bit) == ends_on_bottom) == (time >= changed)
  } by {
    bit_moves_one_way(depths, time, changed - 1)
    bit_moves_one_way(depths, changed, time)
  }

  if ends_on_bottom { (changed, end) } else { (depths.time, changed) }
}
