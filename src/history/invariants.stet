// What every change to a history has to keep true, for claims. None of this is built into the
// server.
part of history

// ## What's saved with a frame is right

// Each frame is saved with something that's worked out from those before it, and which the merge
// trusts. This says that all of those are right, and that no earlier tolerance outlasts the frames.
pub spec fn History.is_valid(self) -> Bool {
  holes_are_right = every time: Time {
    if @depths.row(time) is some(position) { position.hole == @deepest_by(time) }
  }

  resets_are_right = every time: Time {
    if @strokes.row(time) is some(counter) { counter.since == @counting_since(time) }
  }

  tolerances_are_past = every time: Time {
    if @past_tolerances.row(time) is not none { @has_reached(time) }
  }

  holes_are_right and resets_are_right and tolerances_are_past
}

pub proof fn new_history_is_valid() { claim History {}.is_valid() }

// The greatest of the initial depth and the bit's depths in the frames up to `time`.
pub spec fn History.deepest_by(self, time: Int) -> Int {
  claim result >= @initial_depth
  claim if row_at(@depths, time) is some(position) { result >= position.bit }

  if time < 0 { return @initial_depth }
  max(@deepest_by(time - 1), row_at(@depths, time)?.bit else 0)
}

// The latest stroke frame up to `time` that's the first of all, is lower than the one before it, or
// was saved as a reset, as `keeps_pump_limit` requires of a jump. It's -1 if there's none.
pub spec fn History.counting_since(self, time: Int) -> Int {
  claim result <= row_before(@strokes, time)
  claim if row_before(@strokes, time) >= 0 {
    row_at(@strokes, result) is not none
  } else {
    result == -1
  }

  if time < 0 { return -1 }
  counter = row_at(@strokes, time) else return @counting_since(time - 1)
  previous = row_at(@strokes, row_before(@strokes, time - 1)) else return time
  if counter.strokes < previous.strokes or counter.since == time {
    time
  } else {
    @counting_since(time - 1)
  }
}

// ## The past is kept

// Whether this is `earlier` with frames added, and no depth or stroke frame among the older ones.
// The moments that `earlier` had reached also have to keep their tolerances.
pub spec fn History.keeps_frames_of(self, earlier: History) -> Bool {
  keeps_readings = every key: (Time, Word) {
    if earlier.readings.row(key) is some(row) { @readings.row(key) == some(row) }
  }

  keeps_start = every time: Time {
    if earlier.depths.row(time) is not none { @initial_depth == earlier.initial_depth }
  }

  keeps_tolerances = every time: Time {
    if earlier.has_reached(time) { @tolerance_at(time) == earlier.tolerance_at(time) }
  }

  keeps_start
    and continues(@depths, earlier.depths)
    and continues(@strokes, earlier.strokes)
    and keeps_readings
    and keeps_tolerances
}

// Whether `frames` is the same as `earlier`, up to the latest frame in that.
spec fn continues<V: Copy + Owned>(
  frames: store.Table<Time, V>,
  earlier: store.Table<Time, V>,
) -> Bool {
  every time: Time {
    every later: Time {
      if time <= later and earlier.row(later) is not none {
        identical(frames.row(time), earlier.row(time))
      }
    }
  }
}

// ## New frames were held to the limits

// Whether each frame that has been added to `earlier` was held to these limits.
pub spec fn History.keeps_limits_since(self, earlier: History, limits: Limits) -> Bool {
  depths_are_held = every time: Time {
    if earlier.depths.row(time) is none { @keeps_drill_limit(time, limits) }
  }

  strokes_are_held = every time: Time {
    if earlier.strokes.row(time) is none { @keeps_pump_limit(time, limits) }
  }

  depths_are_held and strokes_are_held
}

// Whether any depth frame at `time` is the first, or deepened the hole by no more than the limit.
spec fn History.keeps_drill_limit(self, time: Time, limits: Limits) -> Bool {
  start = row_before(@depths, time - 1)
  position = @depths.row(time) else return true
  previous = row_at(@depths, start) else return true
  not limits.is_plunge(position.hole - previous.hole, time - start, @tolerance_at(time))
}

// Whether any stroke frame at `time` was saved as a reset just if the count fell or jumped.
spec fn History.keeps_pump_limit(self, time: Time, limits: Limits) -> Bool {
  start = row_before(@strokes, time - 1)
  counter = @strokes.row(time) else return true
  previous = row_at(@strokes, start) else return true
  rise = counter.strokes - previous.strokes
  (counter.since == time) == (rise < 0 or limits.is_jump(rise, time - start))
}
