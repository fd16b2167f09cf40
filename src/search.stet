// Binary search over time.
import ./units { Time }

// The first time from `earliest` to `latest` that passes `test`, or `latest` if none does. Once
// `test` is true it has to stay true.
pub fn first_time(earliest: Time, latest: Time, test: pure fn(Time) -> Bool) -> Time {
  require earliest <= latest

  claim earliest <= result <= latest
  claim result == latest or test(result)
  claim result == earliest or not test(result - 1)

  var low = earliest, high = latest
  while low < high {
    middle = low + (high - low) / 2
    if test(middle) { high = middle } else { low = middle + 1 }
  }

  low
}

test "the search finds the first time that passes" {
  threshold = each(0..12)
  expect first_time(3, 9, time => time >= threshold) == threshold.clamp(3, 9)
}
