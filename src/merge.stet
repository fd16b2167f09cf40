// Works out where a reading's cuttings came from.
//
// Rock that's cut at some moment is *due* at the surface when the counter has gone on by the lag at
// that depth. Neither the count nor the lag ever falls, so a later cut is never due earlier, and a
// binary search finds the cut that's due at a reading's count.
//
// Nothing here is saved. The log is a function of the history, whatever order it arrived in.
part proofs/merge

import ./covered { depths_around, position_at, strokes_around }
import ./history { History, silence_changes_nothing }
import ./hole { Position }
import ./lag { LagTable }
import ./meaning {
  is_established, is_flaw, is_in_depth_gap, is_one_lag_before, is_reason, may_hide_drilling,
  surfaces_at,
}
import ./moments {
  count_at, due_at, due_is_sorted, hole_at, hole_is_within_span, is_tracked, part_is_counted,
  reset_in_span,
}
import ./pumps { Counter }
import ./search { first_time }
import ./span { Span }
import ./timeline { covers, row_after, row_before }
import ./units { Depth, Time, Tolerance }

// Rock from depths this many millimetres apart may surface together, and count as from one depth.
const max_mixing = 100

pub data Settings {
  lags: LagTable,
  max_gap: Duration,  // the longest time between two frames that may be interpolated over
}

// When and where the rock was drilled.
pub data Cut { time: Time, depth: Depth }

// Why a reading has no depth. Only the first two can change when more frames arrive.
pub type Unassigned =
  | awaiting_strokes  // The stroke frames haven't reached the reading's time.
  | awaiting_depth  // The depth frames haven't passed the cut.
  | before_history  // The cut was before the first frame of depth or of strokes.
  | counter_reset  // The counter was reset while the cuttings were rising.
  | stroke_gap  // The cut or the reading falls in a long gap, in which the pumps ran.
  | depth_gap  // The cut, or drilling that may be mixed with it, falls in a long gap in the depths.
  | outside_table  // The lag table doesn't cover the cut's depth.
  | ambiguous  // The hole deepened with the pumps stopped, so several depths surfaced at once.
  | off_bottom  // Nothing was being drilled one lag earlier.

// Finds the cut whose cuttings reached the surface at `time`.
pub fn find_cut(history: History, settings: Settings, time: Time) -> Cut fails Unassigned {
  // Rock is cut before it surfaces, at a depth that the table covers.
  claim if succeeds { result.time <= time and settings.lags.spans(result.depth) }

  // **A depth is never guessed.** It's the hole's depth at a moment that the history establishes.
  claim if history.is_valid() and succeeds {
    is_established(history, settings, result.time, time)
      and result.depth == hole_at(history, result.time)
  }

  // **Nor is it withheld.** If the history establishes a moment, that's the one that's found.
  claim every cut: Time {
    if history.is_valid() and is_established(history, settings, cut, time) {
      succeeds and result.time == cut
    }
  } by {
    established_has_no_reason(history, settings, cut, time)
  }

  // **The reason is true.**
  claim if history.is_valid() and fails reason { is_reason(history, settings, reason, time) }

  (strokes_end, _) = history.latest_counter() else fail Unassigned.awaiting_strokes
  if strokes_end < time { fail Unassigned.awaiting_strokes }
  surface = history.strokes_around(time) else fail Unassigned.before_history
  proof reset_in_span(history, time)
  check_strokes(surface, settings)

  (first, last) = times_due(history, settings.lags, surface)
  proof reset_in_span(history, first)
  proof if history.is_valid() { part_is_counted(history, first, first, time) }
  check_strokes(strokes_around(history, first), settings)
  proof silence_changes_nothing(history, first)
  (tolerance, _) = history.tolerance_from(first)
  depth = drilled_depth(depths_around(history, first), tolerance, settings)
  prove if history.is_valid() { depth == hole_at(history, first) }
  proof silence_changes_nothing(history, last)
  proof if history.is_valid() { last_shows_any_mixing(history, settings, first, last, time) }
  check_unmixed(depths_around(history, last), depth, settings)

  // These are what the checks above have shown, in the claims' terms.
  prove not meaning.is_in_stroke_gap(history, settings, time)
  prove not meaning.is_in_stroke_gap(history, settings, first)
  prove if history.is_valid() { not may_hide_drilling(history, settings, last, depth) }
  Cut { time: first, depth }
}

// The first and last moments whose rock is due at the count in `surface`. They differ if the count
// stood still.
pub fn times_due(history: History, lags: LagTable, surface: Span<Counter>) -> (Time, Time) {
  proved require history.strokes_around(surface.time) == some(surface)
    and not span.has_reset(surface)

  spec is_valid = history.is_valid()
  claim if is_valid and succeeds { are_due(history, lags, result.0, result.1, surface.time) }
  claim if is_valid and fails reason {
    meaning.is_out_of_reach(history, lags, reason, surface.time)
  }

  depths_start = history.first_depth_time() else fail Unassigned.awaiting_depth
  (depths_end, _) = history.latest_position() else fail Unassigned.awaiting_depth
  if depths_start > surface.time { fail Unassigned.before_history }

  // Between these times, both sensors have frames and the counter wasn't reset.
  earliest = max(depths_start, surface.first.since)
  latest = min(depths_end, surface.time)
  prove if is_valid {
    every cut: Time {
      is_tracked(history, cut, surface.time) == (earliest <= cut <= latest)
    }
  }

  prove if is_valid {
    every cut in earliest..=latest { covers(history.strokes, cut) and covers(history.depths, cut) }
  }

  proof due_is_sorted(history, lags, surface.time)
  if latest < earliest { fail Unassigned.awaiting_depth }

  count = span.pumped(surface)
  prove count == count_at(history, surface.time)
  proof lag.lag_never_falls(lags, 0, hole_at(history, latest))  // No lag is negative.
  if due(history, lags, earliest) > count {
    was_reset = earliest > depths_start and history.first_stroke_time() != earliest
    fail if was_reset { Unassigned.counter_reset } else { Unassigned.before_history }
  }

  if latest < surface.time and due(history, lags, latest) <= count {
    fail Unassigned.awaiting_depth
  }

  first = first_time(earliest, latest, time => due(history, lags, time) >= count)

  // the usual case
  if first == latest or due(history, lags, first + 1) > count { return (first, first) }
  last = first_time(first, latest, time => time == latest or due(history, lags, time + 1) > count)
  (first, last)
}

// Whether `first` is one lag before `time`, and just the moments up to `last` surface with it.
spec fn are_due(history: History, lags: LagTable, first: Time, last: Time, time: Time) -> Bool {
  is_one_lag_before(history, lags, first, time)
    and first <= last
    and (last == first
      or (surfaces_at(history, lags, first, time) and surfaces_at(history, lags, last, time)))
    and every other: Time {
      if surfaces_at(history, lags, other, time) { first <= other <= last }
    }
}

// The count at which rock that's cut at `time` reaches the surface.
pub fn due(history: History, lags: LagTable, time: Time) -> Int {
  claim if history.is_valid() { result == due_at(history, lags, time) }

  span.pumped(strokes_around(history, time)) + lags.lag_at(position_at(history, time).hole)
}

// Fails unless the count is known. The counter keeps a total, so a gap loses no strokes, but it
// does hide when they were pumped.
pub fn check_strokes(strokes: Span<Counter>, settings: Settings) {
  if span.has_reset(strokes) { fail Unassigned.counter_reset }
  if strokes.duration() > settings.max_gap and strokes.first.strokes != strokes.last.strokes {
    fail Unassigned.stroke_gap
  }
}

fn drilled_depth(depths: Span<Position>, tolerance: Tolerance, settings: Settings) -> Depth {
  if depths.duration() > settings.max_gap { fail Unassigned.depth_gap }
  position = span.position(depths)
  if position.hole - position.bit > tolerance { fail Unassigned.off_bottom }
  if not settings.lags.covers(position.hole) { fail Unassigned.outside_table }
  position.hole
}

// Fails if rock from too far below `depth` may have surfaced with it. `depths` is the last moment
// that's due at the same count.
fn check_unmixed(depths: Span<Position>, depth: Depth, settings: Settings) {
  too_deep = depth + max_mixing + 1
  is_gap = depths.duration() > settings.max_gap
  known = if is_gap { depths.first } else { span.position(depths) }
  if known.hole >= too_deep { fail Unassigned.ambiguous }

  // What was drilled in a gap may have been drilled at its very start. Only a longer lag would have
  // kept that rock apart.
  if is_gap and depths.last.hole >= too_deep {
    if settings.lags.lag_at(too_deep) == settings.lags.lag_at(depth) { fail Unassigned.depth_gap }
  }
}
