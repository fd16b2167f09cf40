// The pumps' stroke counter, which only goes down when it has been reset.
import ./units { Strokes, Time }

// Two counts can be compared only if they have the same `since`.
pub data Counter {
  strokes: Strokes,
  since: Time,  // the first frame after the latest reset
}

pub fn advance(previous: Counter?, time: Time, strokes: Strokes) -> Counter {
  if previous is some(counter) and counter.strokes <= strokes {
    Counter { strokes, since: counter.since }
  } else {
    Counter { strokes, since: time }
  }
}

expect advance(none, 5, 70).since == 5
expect advance(Counter { strokes: 70, since: 1 }, 5, each(70, 71)).since == 1
expect advance(Counter { strokes: 70, since: 1 }, 5, each(0, 69)).since == 5
