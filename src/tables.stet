// Lookups in a table whose keys are times.
import server/store
import ./span { Span }
import ./timeline { covers, row_after, row_before }
import ./units { Time }

// Returns none before the first frame and after the last.
pub fn span_around<V: Copy + Owned>(frames: store.Table<Time, V>, time: Time) -> Span<V>? {
  claim (result is not none) == covers(frames, time)
  claim if result is some(found) {
    found.start == row_before(frames, time) and found.end == row_after(frames, time)
  }

  claim if result is some(found) {
    found.time == time
      and identical(frames.row(found.start), some(found.first))
      and identical(frames.row(found.end), some(found.last))
      and every between: Time {
        if found.start < between < found.end { frames.row(between) is none }
      }
  }

  (start, first) = try first_row(frames.all().through(time).reversed())
  (end, last) = try first_row(frames.all().from(time))
  Span { time, start, first, end, last }
}

pub fn start_time<V: Copy + Owned>(frames: store.Table<Time, V>) -> Time? {
  claim (result else -1) == row_after(frames, 0)

  (try first_row(frames.all())).0
}

pub fn last_frame<V: Copy + Owned>(frames: store.Table<Time, V>) -> (Time, V)? {
  claim (result?.0 else -1) == row_before(frames, units.max_time)
  claim if result is some((time, frame)) { identical(frames.row(time), some(frame)) }

  first_row(frames.all().reversed())
}

pub fn first_row<V: Copy + Owned>(take rows: store.Iter<Time, V>) -> (Time, V)? {
  row = try rows.next()
  (row.key(), row.value())
}
