// Steps through the times that have logged readings.
import ./history { History }
import ./merge { Cut, Settings, find_cut }
import ./units { Time }

// A trip or a gap can leave days of readings unassigned. Looking for its end costs about as much as
// two readings, so it isn't worth it for a short run.
const misses_per_skip = 8

// A time at which readings were taken, and where they're logged.
pub data Logged { time: Time, cut: Cut }

// The first at or after `start`. Calls `pause` for each time that it passes over.
pub fn first_from<E>(
  history: History,
  settings: Settings,
  start: Int,
  pause: fn() fails E,
) -> Logged? {
  var from = start, misses = 0
  loop {
    time = try history.next_reading_time(try Time.of(from))
    cut = find_cut(history, settings, time) catch _ {
      from = time + 1
      misses += 1
      if misses % misses_per_skip == 0 {
        from = max(from, try merge.next_chance(history, settings, time))
      }

      pause()
      continue
    }

    return Logged { time, cut }
  }
}
