// What a sensor's frames say about the moments between them.
import ./hole { Position }
import ./linear { Point, interpolate }
import ./pumps { Counter }
import ./units { Millistrokes, Time, millistrokes }

// The frames on either side of `time`. If there's a frame at just that time, it's both of them.
pub data Span<V: Copy + Owned> { time: Time, start: Time, first: V, end: Time, last: V }
  where start <= time <= end

pub fn Span.duration(self) -> Duration { Duration.from_ms(@end - @start) }

// The bit is taken to move steadily. The hole isn't interpolated, since the bit may have spent part
// of the span reaching the bottom.
pub fn position(span: Span<Position>) -> Position {
  first = Point { x: span.start, y: span.first.bit }
  last = Point { x: span.end, y: span.last.bit }
  hole.move_bit(span.first.hole, interpolate(first, last, span.time))
}

// This means nothing if the span has a reset.
pub fn pumped(span: Span<Counter>) -> Millistrokes {
  first = Point { x: span.start, y: millistrokes(span.first.strokes) }
  last = Point { x: span.end, y: millistrokes(span.last.strokes) }
  interpolate(first, last, span.time)
}

pub fn has_reset(span: Span<Counter>) -> Bool { span.first.since != span.last.since }

test "the hole waits for a bit that's on its way back to the bottom" {
  first = Position { bit: 90, hole: 100 }
  last = Position { bit: 110, hole: 110 }
  holes = [0, 1, 2, 3, 4].map(time => position(Span { time, start: 0, first, end: 4, last }).hole)
  expect holes == [100, 100, 100, 105, 110]
}
