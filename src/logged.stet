// Finds the next time that has logged readings. A trip, a gap or a pump stop can leave days of
// readings unassigned, so it passes over those without looking at each.
part proofs/logged

import ./covered { depths_around, is_past_count, position_at }
import ./figures { is_logged }
import ./history { History, silence_changes_nothing }
import ./lag
import ./linear
import ./meaning { is_established, is_in_depth_gap, is_one_lag_before }
import ./merge { Cut, Settings, find_cut }
import ./moments {
  bit_at, count_at, due_is_sorted, hole_at, is_counted, is_tracked, part_is_counted, reset_in_span,
}
import ./search { first_time }
import ./span
import ./surfacing
import ./timeline { covers, row_after, row_before }
import ./units { Time, Word }

// These three are only for speed, and changing them changes no answer.
const misses_per_skip = 8  // A skip costs about two readings, so it isn't worth it for a short run.
const ms_worth_skipping = 10_000  // A pump stop that ends sooner isn't worth a search for its end.
const frames_per_skip = 10_000  // A trip is passed over in pieces, so that it holds up no sensor.

// A time at which readings were taken, and where they're logged.
pub data Logged { time: Time, cut: Cut }

// Whether there are readings at that time, and they're all logged there.
pub spec fn Logged.is_true(self, history: History, settings: Settings) -> Bool {
  has_reading = any key: (Time, Word) {
    key.0 == @time and is_logged(history, settings, key, @cut.time)
  }

  has_reading and @cut.depth == hole_at(history, @cut.time) and every key: (Time, Word) {
    if key.0 == @time and history.readings.row(key) is not none {
      is_logged(history, settings, key, @cut.time)
    }
  }
}

// The first at or after `start`. Calls `pause` for each time that it passes over.
pub fn first_from<E>(
  history: History,
  settings: Settings,
  start: Size,
  pause: fn() fails E,
) -> Logged? {
  claim if history.is_valid() and succeeds and result is some(found) {
    found.time >= start and found.is_true(history, settings)
  }

  // **No logged reading is passed over.**
  claim every key: (Time, Word) {
    every cut: Time {
      if history.is_valid()
          and succeeds
          and key.0 >= start
          and is_logged(history, settings, key, cut) {
        result is some(found) and found.time <= key.0
      }
    }
  }

  var from = start, misses = 0
  loop {
    invariant from >= start
    invariant every key: (Time, Word) {
      every other: Time {
        if history.is_valid() and start <= key.0 < from and history.readings.row(key) is not none {
          not is_established(history, settings, other, key.0)
        }
      }
    }

    time = try history.next_reading_time(try Time.of(from))
    cut = find_cut(history, settings, time) catch _ {
      from = time + 1
      misses += 1
      if misses % misses_per_skip == 0 {
        from = max(from, try next_chance(history, settings, time))
      }

      pause()
      continue
    }

    return Logged { time, cut }
  }
}

// ## Passing over unassigned readings

// If a reading at `time` is unassigned, no later one is logged before this, and none at all if it's
// none.
fn next_chance(history: History, settings: Settings, time: Time) -> Time? {
  spec is_unassigned = every cut: Time { not is_established(history, settings, cut, time) }
  claim every later: Time {
    every cut: Time {
      if history.is_valid()
          and is_unassigned
          and later >= time
          and is_established(history, settings, cut, later) {
        result is some(chance) and chance <= later
      }
    }
  }

  max(try end_of_obstacle(history, settings, time), end_of_stop(history, settings, time))
}

// The end of whatever keeps a reading at `time` out of the log, such as a trip or a gap. No reading
// from `time` is logged before this, and none at all if it's none.
fn end_of_obstacle(history: History, settings: Settings, time: Time) -> Time? {
  claim every later: Time {
    every cut: Time {
      if history.is_valid() and later >= time and is_established(history, settings, cut, later) {
        result is some(chance) and chance <= later
      }
    }
  } by {
    later_reading_is_no_easier(history, settings, time, cut, later)
  }

  proof reset_in_span(history, time)
  (strokes_end, _) = try history.latest_counter()
  if strokes_end < time { return none }
  surface = history.strokes_around(time) else return history.first_stroke_time()
  merge.check_strokes(surface, settings) catch _ { return surface.end }

  (cut, _) = merge.times_due(history, settings.lags, surface) catch reason {
    return if reason is :awaiting_depth { none } else { max(time, try history.first_depth_time()) }
  }

  depth = position_at(history, cut).hole
  if depth < settings.lags.top() {
    return max(time, surfacing.time_past_depth(history, settings.lags, settings.lags.top() - 1))
  }

  if not settings.lags.covers(depth) { return none }
  last = last_barren_moment(history, settings, cut) else return time
  max(time, surfacing.time_past_cut(history, settings.lags, last))
}

// While the pumps are stopped, the same mud stays at the surface. So if a reading at `time` is
// unassigned, so are all the later ones before this.
fn end_of_stop(history: History, settings: Settings, time: Time) -> Time {
  claim every later: Time {
    every cut: Time {
      if history.is_valid()
          and time <= later < result
          and is_established(history, settings, cut, later) {
        is_established(history, settings, cut, time)
      }
    }
  } by {
    stop_surfaces_one_cut(history, settings, cut, time, later, result - 1)
  }

  if (history.first_depth_time() else return time) > time { return time }
  surface = history.strokes_around(time) else return time
  proof reset_in_span(history, time)
  merge.check_strokes(surface, settings) catch _ { return time }

  (strokes_end, _) = history.latest_counter() else panic("there are frames around the reading")
  count = span.pumped(surface)
  if is_past_count(history, surface, count, min(time + ms_worth_skipping, strokes_end)) {
    return time
  }

  first_time(time, strokes_end, later => is_past_count(history, surface, count, later))
}

// A moment until which the bit stayed off bottom, or in a gap, from `start`.
fn last_barren_moment(history: History, settings: Settings, start: Time) -> Time? {
  claim every time: Time {
    if history.is_valid() and result is some(end) and start <= time <= end {
      is_in_depth_gap(history, settings, time)
        or bit_at(history, time) < hole_at(history, time) - history.tolerance_at(time)
    }
  } by {
    off_bottom_between_frames(history, time)
  }

  claim if result is some(end) { covers(history.depths, end) }

  depths = depths_around(history, start)
  if depths.duration() > settings.max_gap and start < depths.end { return depths.end - 1 }

  (tolerance, until) = history.tolerance_from(start)
  var last: Time? = none
  for frame in history.depths.all().from(depths.start).through(until).limit(frames_per_skip) {
    invariant if last is some(end) {
      end <= until and history.depths.row(end) is not none and every time: Time {
        if time <= end { not _rest.rows_left().has(time) }
      }
    }

    invariant every time: Time {
      if depths.start <= time <= until and history.depths.row(time) is some(passed) {
        _rest.rows_left().has(time) or passed.hole - passed.bit > tolerance
      }
    }

    position = frame.value()
    if position.hole - position.bit <= tolerance { break }
    if frame.key() >= start { last = frame.key() }
  }

  last
}
