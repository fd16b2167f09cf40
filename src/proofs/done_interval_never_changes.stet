// Proves that an interval that's done never changes. None of this is built into the server.
import ../figures {
  counts_in, has_gap, is_done, is_hidden, is_inside, is_logged, is_on_bottom, millimetres_drilled,
  ms_drilling,
}
import ../history { History }
import ../logged
import ../meaning { is_established }
import ../merge { Settings }
import ../moments {
  due_at, hole_at, hole_never_shrinks, is_tracked, later_cut_is_due_later, part_is_counted,
}
import ../timeline { covers, row_after, row_before }
import ../units { Time, Word, max_time }
import ./logged_reading_never_moves {
  depths_stay, cut_stays_established, strokes_stay, tracked_moments_stay,
}

// Whether no reading that `after` adds is older than one that was saved.
pub spec fn adds_no_older_reading(before: History, after: History) -> Bool {
  every added: (Time, Word) {
    every saved: (Time, Word) {
      if after.readings.row(added) is not none
          and before.readings.row(saved) is not none
          and added.0 < saved.0 {
        before.readings.row(added) is not none
      }
    }
  }
}

// **An interval that's done never changes,** unless an older reading arrives.
pub proof fn done_interval_never_changes(
  before: History,
  after: History,
  settings: Settings,
  top: Int,
  bottom: Int,
) {
  require after.keeps_frames_of(before) and adds_no_older_reading(before, after)
  require is_done(before, settings, bottom)

  claim is_done(after, settings, bottom)
  claim has_same_drilling(before, after, settings, top, bottom)
  claim has_same_readings(before, after, settings, top, bottom)

  prove every deeper: (Time, Word) {
    every cut: Time {
      if is_logged(before, settings, deeper, cut) and hole_at(before, cut) >= bottom {
        is_done(after, settings, bottom)
          and has_same_drilling(before, after, settings, top, bottom)
          and has_same_readings(before, after, settings, top, bottom)
      }
    }
  } by {
    cut_stays_established(before, after, settings, cut, deeper.0)
    drilling_stays(before, after, settings, top, bottom, cut)
    readings_stay(before, after, settings, top, bottom, deeper, cut)
  }
}

pub spec fn has_same_drilling(
  a: History,
  b: History,
  settings: Settings,
  top: Int,
  bottom: Int,
) -> Bool {
  millimetres_drilled(a, top, bottom) == millimetres_drilled(b, top, bottom)
    and ms_drilling(a, top, bottom, max_time) == ms_drilling(b, top, bottom, max_time)
    and has_gap(a, settings, top, bottom) == has_gap(b, settings, top, bottom)
}

pub spec fn has_same_readings(
  a: History,
  b: History,
  settings: Settings,
  top: Int,
  bottom: Int,
) -> Bool {
  every key: (Time, Word) {
    counts_in(a, settings, top, bottom, key) == counts_in(b, settings, top, bottom, key)
  }
}

// The hole had left the interval by `passed`, and it never comes back.
proof fn drilling_stays(
  before: History,
  after: History,
  settings: Settings,
  top: Int,
  bottom: Int,
  passed: Time,
) {
  require after.keeps_frames_of(before)
    and covers(before.depths, passed)
    and hole_at(before, passed) >= bottom

  claim has_same_drilling(before, after, settings, top, bottom)

  first = row_after(before.depths, 0)
  prove row_after(after.depths, 0) == first
  depths_stay(before, after, first)
  depths_stay(before, after, passed)
  hole_never_shrinks(before, passed, row_before(before.depths, max_time))
  hole_never_shrinks(after, passed, row_before(after.depths, max_time))
  prove every time: Time { is_same_moment(before, after, settings, top, bottom, time) } by {
    if covers(before.depths, time) { depths_stay(before, after, time) }
    if time >= passed and covers(after.depths, time) { hole_never_shrinks(after, passed, time) }
  }

  ms_stay(before, after, settings, top, bottom, max_time)
}

spec fn is_same_moment(
  a: History,
  b: History,
  settings: Settings,
  top: Int,
  bottom: Int,
  time: Int,
) -> Bool {
  if not is_inside(a, top, bottom, time) { return not is_inside(b, top, bottom, time) }
  is_inside(b, top, bottom, time)
    and is_on_bottom(a, time) == is_on_bottom(b, time)
    and is_hidden(a, settings, time) == is_hidden(b, settings, time)
}

proof fn ms_stay(a: History, b: History, settings: Settings, top: Int, bottom: Int, end: Time) {
  require every time: Time { is_same_moment(a, b, settings, top, bottom, time) }

  claim ms_drilling(a, top, bottom, end) == ms_drilling(b, top, bottom, end)

  if end > 0 { ms_stay(a, b, settings, top, bottom, end - 1) }
}

// A reading that's logged above `deeper` is older than it, so it was already saved and logged.
proof fn readings_stay(
  before: History,
  after: History,
  settings: Settings,
  top: Int,
  bottom: Int,
  deeper: (Time, Word),
  passed: Time,
) {
  require after.keeps_frames_of(before) and adds_no_older_reading(before, after)
  require is_logged(before, settings, deeper, passed) and hole_at(before, passed) >= bottom

  claim has_same_readings(before, after, settings, top, bottom)

  cut_stays_established(before, after, settings, passed, deeper.0)
  prove every key: (Time, Word) {
    every cut: Time {
      if is_logged(before, settings, key, cut) {
        is_logged(after, settings, key, cut) and hole_at(after, cut) == hole_at(before, cut)
      }
    }
  }

  prove every key: (Time, Word) {
    every cut: Time {
      if is_logged(after, settings, key, cut) and hole_at(after, cut) < bottom {
        is_logged(before, settings, key, cut)
      }
    }
  } by {
    if deeper.0 <= key.0 {
      meaning.log_is_in_order(after, settings.lags, passed, deeper.0, cut, key.0)
    }

    meaning.log_is_in_order(after, settings.lags, cut, key.0, passed, deeper.0)
    earlier_cut_was_established(before, after, settings, cut, key.0, passed, deeper.0)
  }
}

// Once a reading is logged at `later`, no earlier one is still waiting for frames.
proof fn earlier_cut_was_established(
  before: History,
  after: History,
  settings: Settings,
  cut: Time,
  time: Time,
  later_cut: Time,
  later: Time,
) {
  require after.keeps_frames_of(before) and cut <= later_cut and time <= later
  require is_established(after, settings, cut, time)
    and is_established(before, settings, later_cut, later)

  claim is_established(before, settings, cut, time)

  lags = settings.lags
  logged.later_reading_is_no_easier(before, settings, time, later_cut, later)
  part_is_counted(after, cut, time, time)
  strokes_stay(before, after, time)
  prove covers(before.depths, cut)
  tracked_moments_stay(before, after, settings, time, hole_at(after, cut))

  prove is_tracked(before, cut, time)
  prove every other: Time {
    if is_tracked(after, other, time) {
      is_tracked(before, other, time) or due_at(after, lags, cut) <= due_at(after, lags, other)
    }
  } by {
    later_cut_is_due_later(after, lags, cut, other, time)
  }

  strokes_stay(before, after, cut)
  depths_stay(before, after, cut)
  prove meaning.reaches_back(before, lags, time)
  prove meaning.reaches_forward(before, lags, time)
}
