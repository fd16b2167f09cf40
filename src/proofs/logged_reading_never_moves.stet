// Proves that later frames never move a logged reading. None of this is built into the server.
import ../history { History, past_is_fixed }
import ../meaning { is_established, may_hide_drilling }
import ../merge { Settings, find_cut }
import ../moments {
  bit_at, count_at, due_at, hole_at, is_tracked, later_cut_is_due_later, part_is_counted,
}
import ../timeline { agree_through, covers, row_after, row_before }
import ../units { Time }

// Whether a reading that `a` logs is neither unassigned in `b` nor logged anywhere else.
pub spec fn keeps_cut(a: History, b: History, settings: Settings, time: Time) -> Bool {
  if find_cut(a, settings, time) returns cut {
    if find_cut(b, settings, time) fails _ { return false }
    if find_cut(b, settings, time) returns other { return other == cut }
  }

  true
}

// **Later frames and tolerances never move a logged reading.** `History.rules` has every change
// keep the frames, and their tolerances.
pub proof fn logged_reading_never_moves(
  before: History,
  after: History,
  settings: Settings,
  time: Time,
) {
  require before.is_valid() and after.is_valid() and after.keeps_frames_of(before)

  claim keeps_cut(before, after, settings, time)

  prove every cut: Time {
    if is_established(before, settings, cut, time) {
      is_established(after, settings, cut, time) and hole_at(after, cut) == hole_at(before, cut)
    }
  } by {
    cut_stays_established(before, after, settings, cut, time)
  }
}

// What holds from one change to the next holds across any number of them.
pub proof fn frames_stay_kept(first: History, second: History, third: History) {
  require second.keeps_frames_of(first) and third.keeps_frames_of(second)

  claim third.keeps_frames_of(first)
}

// A cut that the history establishes is still established after more frames, at the same depth.
pub proof fn cut_stays_established(
  before: History,
  after: History,
  settings: Settings,
  cut: Time,
  time: Time,
) {
  require after.keeps_frames_of(before) and is_established(before, settings, cut, time)

  claim is_established(after, settings, cut, time) and hole_at(after, cut) == hole_at(before, cut)

  lags = settings.lags
  part_is_counted(before, cut, time, time)
  strokes_stay(before, after, time)
  tracked_moments_stay(before, after, settings, time, hole_at(before, cut))

  // A moment that only the new frames show is later than one that's still rising.
  prove every other: Time {
    if is_tracked(after, other, time) and not is_tracked(before, other, time) {
      other > cut and due_at(after, lags, other) > count_at(after, time)
    }
  } by {
    prove row_after(before.depths, other) < 0
    prove every rising: Time {
      if is_tracked(before, rising, time) {
        due_at(after, lags, rising) <= due_at(after, lags, other)
      }
    } by {
      later_cut_is_due_later(after, lags, rising, other, time)
    }
  }

  strokes_stay(before, after, cut)
  depths_stay(before, after, cut)
  prove meaning.is_one_lag_before(after, lags, cut, time)
}

// Later frames change nothing about a moment whose rock was already tracked until `time`.
pub proof fn tracked_moments_stay(
  before: History,
  after: History,
  settings: Settings,
  time: Time,
  depth: Int,
) {
  require after.keeps_frames_of(before) and covers(before.strokes, time)

  claim every other: Time {
    if is_tracked(before, other, time) {
      is_tracked(after, other, time)
        and due_at(after, settings.lags, other) == due_at(before, settings.lags, other)
        and hole_at(after, other) == hole_at(before, other)
        and may_hide_drilling(after, settings, other, depth)
          == may_hide_drilling(before, settings, other, depth)
    }
  } by {
    strokes_stay(before, after, time)
    strokes_stay(before, after, other)
    depths_stay(before, after, other)
  }
}

// Later frames change nothing about the count at a time that the stroke frames covered.
pub proof fn strokes_stay(before: History, after: History, time: Time) {
  require after.keeps_frames_of(before) and covers(before.strokes, time)

  (start, end) = (row_before(before.strokes, time), row_after(before.strokes, time))
  claim row_before(after.strokes, time) == start and row_after(after.strokes, time) == end
  claim moments.sent_count(after, start) == moments.sent_count(before, start)
  claim moments.sent_count(after, end) == moments.sent_count(before, end)
  claim count_at(after, time) == count_at(before, time)
  claim after.counting_since(end) == before.counting_since(end)

  prove agree_through(before.strokes, after.strokes, end)
  past_is_fixed(before, after, end)
}

// The same, for the bit and the hole.
pub proof fn depths_stay(before: History, after: History, time: Time) {
  require after.keeps_frames_of(before) and covers(before.depths, time)

  (start, end) = (row_before(before.depths, time), row_after(before.depths, time))
  claim row_before(after.depths, time) == start and row_after(after.depths, time) == end
  claim bit_at(after, time) == bit_at(before, time)
    and hole_at(after, time) == hole_at(before, time)
  claim after.deepest_by(end) == before.deepest_by(end)

  prove agree_through(before.depths, after.depths, end)
  past_is_fixed(before, after, end)
}
