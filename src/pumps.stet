// The pumps' stroke counter. If it goes down, or up too fast, it counts as having been reset.
import ./limits { Limits }
import ./units { Strokes, Time }

// Two counts can be compared only if they have the same `since`.
pub data Counter {
  strokes: Strokes,
  since: Time,  // the first frame after the latest reset
}

// `previous` is the frame before this one, with its time.
pub fn advance(
  previous: (Time, Counter)?,
  time: Time,
  strokes: Strokes,
  limits: Limits,
) -> Counter {
  if previous is some((start, counter))
      and counter.strokes <= strokes
      and limits.allows_pumping(strokes - counter.strokes, time - start) {
    Counter { strokes, since: counter.since }
  } else {
    Counter { strokes, since: time }
  }
}

test "counting begins again after a fall or a jump" {
  previous = (Time(3), Counter { strokes: 70, since: 1 })
  limits = Limits { pump_rate: 60_000 }
  expect advance(none, 5, 70, limits).since == 5
  expect advance(previous, 5, each(70, 71, 82), limits).since == 1
  expect advance(previous, 5, each(0, 69, 83), limits).since == 5
  expect advance(previous, 5, 83, Limits {}).since == 1
}
