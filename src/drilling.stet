// Works out how much of an interval was drilled, and how fast.
import ./grid { Interval }
import ./history { History }
import ./hole { Position }
import ./merge { Settings, depth_tolerance, position_at }
import ./search { first_time }
import ./span { Span }
import ./units { Depth, Time }

pub type MetresAnHour = Decimal(3)

pub data Drilling {
  millimetres: Depth,
  ms: Time?,  // the time on bottom, or none if a gap in the depths may hide some of it
}

pub fn Drilling.rate(self) -> MetresAnHour? {
  ms = try @ms
  if ms == 0 or @millimetres == 0 { return none }
  MetresAnHour.units((2 * 3_600_000 * @millimetres + ms) / (2 * ms))
}

// Calls `pause` for each frame that it looks at, since there may be millions.
pub fn measure<E>(
  history: History,
  settings: Settings,
  interval: Interval,
  pause: fn() fails E,
) -> Drilling {
  first = history.first_depth_time() else return Drilling { millimetres: 0, ms: 0 }
  (last, _) = history.latest_position() else panic("there's a depth frame")
  (shallowest, deepest) = (position_at(history, first).hole, position_at(history, last).hole)
  millimetres = min(interval.bottom, deepest) - max(interval.top, shallowest)
  if millimetres < 0 { return Drilling { millimetres: 0, ms: 0 } }

  entered = first_time(first, last, time => position_at(history, time).hole >= interval.top)
  left = first_time(entered, last, time => position_at(history, time).hole >= interval.bottom)
  Drilling { millimetres, ms: time_on_bottom(history, settings, entered, left, pause) }
}

// Counts from `start` up to but not including `end`. Returns none if any of that is in a gap.
fn time_on_bottom<E>(
  history: History,
  settings: Settings,
  start: Time,
  end: Time,
  pause: fn() fails E,
) -> Time? {
  around = history.depths_around(start) else panic("the depth frames cover this time")
  var previous = (around.start, around.first), time = start, total = 0
  for frame in history.depths.all().after(start) {
    if time == end { break }
    depths = Span {
      time,
      start: previous.0,
      first: previous.1,
      end: frame.key(),
      last: frame.value(),
    }

    time = min(depths.end, end)
    if depths.duration() > settings.max_gap and time > depths.start + 1 { return none }
    total += time_on_bottom_in(depths, time)
    previous = (depths.end, depths.last)
    pause()
  }

  total
}

// The same, from `depths.time`. Between two frames, the bit reaches or leaves bottom at most once.
fn time_on_bottom_in(depths: Span<Position>, end: Time) -> Int {
  require depths.time < end <= depths.end

  least_bit = depths.first.hole - depth_tolerance
  ends_on_bottom = depths.last.bit >= least_bit
  changed = if (depths.first.bit >= least_bit) == ends_on_bottom {
    depths.time
  } else {
    first_time(
      depths.time,
      end,
      time => (span.position(Span { ..depths, time }).bit >= least_bit) == ends_on_bottom,
    )
  }

  if ends_on_bottom { end - changed } else { changed - depths.time }
}
