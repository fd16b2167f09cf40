// Binary search over time.
import ./units { Time }

// The first time from `earliest` to `latest` that passes `test`, or `latest` if none does. Once
// `test` is true it has to stay true.
pub fn first_time(earliest: Time, latest: Time, test: pure fn(Time) -> Bool) -> Time {
  require earliest <= latest

  claim earliest <= result <= latest
  claim result == latest or (passes(test, result) returns _ and passes(test, result))
  claim result == earliest or (passes(test, result - 1) returns _ and not passes(test, result - 1))

  var low = earliest, high = latest
  while low < high {
    middle = low + (high - low) / 2
    if passes(test, middle) { high = middle } else { low = middle + 1 }
  }

  low
}

// A claim can say that a call of this returned, which it can't of a parameter. Callers need that to
// use the claims of the code in `test`.
fn passes(test: pure fn(Time) -> Bool, time: Time) -> Bool { test(time) }

test "the search finds the first time that passes" {
  threshold = each(0..12)
  expect first_time(3, 9, time => time >= threshold) == threshold.clamp(3, 9)
}
