// Lookups at a time that the frames are known to cover. Any other time is a bug, and panics.
import ./history { History, silence_changes_nothing }
import ./hole { Position }
import ./moments { bit_at, count_at, hole_at }
import ./pumps { Counter }
import ./span { Span }
import ./units { Time }

pub fn strokes_around(history: History, time: Time) -> Span<Counter> {
  claim span.pumped(result) == count_at(history, time)

  history.strokes_around(time) else panic("the stroke frames cover this time")
}

pub fn depths_around(history: History, time: Time) -> Span<Position> {
  history.depths_around(time) else panic("the depth frames cover this time")
}

pub fn position_at(history: History, time: Time) -> Position {
  claim result.bit == bit_at(history, time)
  claim if history.is_valid() { result.hole == hole_at(history, time) }

  proof silence_changes_nothing(history, time)
  span.position(depths_around(history, time))
}

// Whether the counter has gone beyond `count` at `time`, or has been reset since `start`.
pub fn is_past_count(history: History, start: Span<Counter>, count: Int, time: Time) -> Bool {
  strokes = strokes_around(history, time)
  strokes.last.since != start.first.since or span.pumped(strokes) > count
}
