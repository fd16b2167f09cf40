// Which bottom tolerance each moment has.
part of history

// The change goes by the frames' times and not by when they arrive, so that a slow sensor's backlog
// is judged as it would have been on time.
pub fn History.set_tolerance(edit self, tolerance: Tolerance) {
  // **The past keeps its tolerance,** and every later moment gets the new one.
  claim every time: Time {
    if (old self).is_valid() {
      @tolerance_at(time)
        == if (old self).has_reached(time) { (old self).tolerance_at(time) } else { tolerance }
    }
  }

  claim @keeps_frames_of(old self)
  claim if (old self).is_valid() { @is_valid() }

  if tolerance == @tolerance { return }

  // If no frame has passed the last change, the outgoing tolerance covers nothing.
  if @latest_time() is some(end) and tables.first_row(@past_tolerances.all().from(end)) is none {
    @past_tolerances.insert(end, @tolerance)
  }

  @tolerance = tolerance
}

// The tolerance at `time`, and a moment that it lasts through.
pub fn History.tolerance_from(self, time: Time) -> (Tolerance, Time) {
  claim time <= result.1
  claim every moment in time..=result.1 { @tolerance_at(moment) == result.0 }

  (end, tolerance) =
    tables.first_row(@past_tolerances.all().from(time)) else return (@tolerance, units.max_time)
  (tolerance, end)
}

// The time of the latest frame from any sensor.
fn History.latest_time(self) -> Time? {
  claim every time: Time { @has_reached(time) == (time <= (result else -1)) }

  var readings = @readings.all().reversed()
  reading = readings.next()?.key().0 else -1
  Time.of(max(reading, max(@latest_position()?.0 else -1, @latest_counter()?.0 else -1)))
}

// ## Terms for claims

pub spec fn History.tolerance_at(self, time: Int) -> Int {
  row_at(@past_tolerances, row_after(@past_tolerances, time)) else @tolerance
}

// Whether any sensor has a frame at or after `time`.
pub spec fn History.has_reached(self, time: Int) -> Bool {
  row_after(@depths, time) >= 0
    or row_after(@strokes, time) >= 0
    or any key: (Time, Word) { key.0 >= time and @readings.row(key) is not none }
}
