// Steps through the times that have logged readings.
import ./figures { is_logged }
import ./history { History }
import ./meaning { is_established }
import ./merge { Cut, Settings, find_cut }
import ./moments { hole_at }
import ./units { Time, Word }

// A trip, a gap or a pump stop can leave days of readings unassigned. Looking for its end costs
// about as much as two readings, so it isn't worth it for a short run.
const misses_per_skip = 8

// A time at which readings were taken, and where they're logged.
pub data Logged { time: Time, cut: Cut }

// Whether there are readings at that time, and they're all logged there.
pub spec fn Logged.is_true(self, history: History, settings: Settings) -> Bool {
  has_reading = any key: (Time, Word) {
    key.0 == @time and is_logged(history, settings, key, @cut.time)
  }

  has_reading and @cut.depth == hole_at(history, @cut.time) and every key: (Time, Word) {
    if key.0 == @time and history.readings.row(key) is not none {
      is_logged(history, settings, key, @cut.time)
    }
  }
}

// The first at or after `start`. Calls `pause` for each time that it passes over.
pub fn first_from<E>(
  history: History,
  settings: Settings,
  start: Size,
  pause: fn() fails E,
) -> Logged? {
  claim if history.is_valid() and succeeds and result is some(found) {
    found.time >= start and found.is_true(history, settings)
  }

  // **No logged reading is passed over.**
  claim every key: (Time, Word) {
    every cut: Time {
      if history.is_valid()
          and succeeds
          and key.0 >= start
          and is_logged(history, settings, key, cut) {
        result is some(found) and found.time <= key.0
      }
    }
  }

  var from = start, misses = 0
  loop {
    invariant from >= start
    invariant every key: (Time, Word) {
      every other: Time {
        if history.is_valid() and start <= key.0 < from and history.readings.row(key) is not none {
          not is_established(history, settings, other, key.0)
        }
      }
    }

    time = try history.next_reading_time(try Time.of(from))
    cut = find_cut(history, settings, time) catch _ {
      from = time + 1
      misses += 1
      if misses % misses_per_skip == 0 {
        from = max(from, try merge.next_chance(history, settings, time))
        from = max(from, merge.end_of_stop(history, settings, time))
      }

      pause()
      continue
    }

    return Logged { time, cut }
  }
}
