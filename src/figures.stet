// What INTERVALS has to say of the depths from `top` to `bottom`, for claims. Like the log's
// meaning, it's stated over every millisecond and every reading, with no search.
import ./history { History }
import ./meaning { is_established, is_in_depth_gap }
import ./merge { Settings }
import ./moments { bit_at, hole_at }
import ./timeline { covers, row_after, row_before }
import ./units { Time, Word }

// ## Drilling

pub spec fn millimetres_drilled(history: History, top: Int, bottom: Int) -> Int {
  (first, last) = (row_after(history.depths, 0), row_before(history.depths, units.max_time))
  if first < 0 { return 0 }
  max(min(bottom, hole_at(history, last)) - max(top, hole_at(history, first)), 0)
}

// Whether the hole's depth was in the interval, from the first depth frame until the last.
pub spec fn is_inside(history: History, top: Int, bottom: Int, time: Int) -> Bool {
  0 <= row_after(history.depths, 0) <= time < row_before(history.depths, units.max_time)
    and top <= hole_at(history, time) < bottom
}

pub spec fn is_on_bottom(history: History, time: Int) -> Bool {
  bit_at(history, time) >= hole_at(history, time) - history.tolerance_at(time)
}

// How many of the milliseconds before `end` were spent on bottom in the interval.
pub spec fn ms_drilling(history: History, top: Int, bottom: Int, end: Int) -> Int {
  if end <= 0 { return 0 }
  is_drilling = is_inside(history, top, bottom, end - 1) and is_on_bottom(history, end - 1)
  ms_drilling(history, top, bottom, end - 1) + Int(is_drilling)
}

// Whether `time` is strictly between neighbouring depth frames that are too far apart.
pub spec fn is_hidden(history: History, settings: Settings, time: Int) -> Bool {
  row_before(history.depths, time) < time and is_in_depth_gap(history, settings, time)
}

pub spec fn has_gap(history: History, settings: Settings, top: Int, bottom: Int) -> Bool {
  any time: Time {
    is_inside(history, top, bottom, time) and is_hidden(history, settings, time)
  }
}

// ## Readings

// Whether there's a reading with this time and channel, and it's logged with this cut time.
pub spec fn is_logged(history: History, settings: Settings, key: (Time, Word), cut: Time) -> Bool {
  opaque

  history.readings.row(key) is not none and is_established(history, settings, cut, key.0)
}

// Whether the reading is logged in the interval, and none of its channel with the same cut time
// surfaced over 10 s before it.
pub spec fn counts_in(
  history: History,
  settings: Settings,
  top: Int,
  bottom: Int,
  key: (Time, Word),
) -> Bool {
  any cut: Time {
    is_logged(history, settings, key, cut)
      and top <= hole_at(history, cut) < bottom
      and every earlier: (Time, Word) {
        if earlier.0 < key.0 - 10_000 and earlier.1 == key.1 {
          not is_logged(history, settings, earlier, cut)
        }
      }
  }
}

pub spec fn is_done(history: History, settings: Settings, bottom: Int) -> Bool {
  any key: (Time, Word) {
    any cut: Time {
      is_logged(history, settings, key, cut) and hole_at(history, cut) >= bottom
    }
  }
}

// ## What follows

// **Counts and metres add up the same,** wherever an interval is split.
pub proof fn intervals_add_up(
  history: History,
  settings: Settings,
  top: Int,
  middle: Int,
  bottom: Int,
) {
  require top <= middle <= bottom

  claim millimetres_drilled(history, top, bottom)
    == millimetres_drilled(history, top, middle) + millimetres_drilled(history, middle, bottom)

  claim every key: (Time, Word) {
    Int(counts_in(history, settings, top, bottom, key))
      == Int(counts_in(history, settings, top, middle, key))
        + Int(counts_in(history, settings, middle, bottom, key))
  }
}

// **The listings agree on when the bit was on bottom.** A logged reading was cut at a moment that a
// rate takes as on bottom, and one that's `off_bottom` wasn't.
pub proof fn listings_agree(history: History, settings: Settings, cut: Time, time: Time) {
  require meaning.is_one_lag_before(history, settings.lags, cut, time)

  claim if is_established(history, settings, cut, time) { is_on_bottom(history, cut) }
  claim if meaning.is_reason(history, settings, :off_bottom, time) {
    not is_on_bottom(history, cut)
  }
}

// **No tolerance makes a trip count as drilling.**
pub proof fn trip_is_off_bottom(history: History, time: Time) {
  require hole_at(history, time) - bit_at(history, time) > 2_000

  claim not is_on_bottom(history, time)
}
