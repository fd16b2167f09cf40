// Terms that claims use for a table whose keys are times, such as one sensor's frames or the past
// tolerances. None of this is built into the server.
import server/store
import ./units { Time, max_time }

pub spec fn row_at<V: Copy + Owned>(rows: store.Table<Time, V>, time: Int) -> V? {
  if 0 <= time <= max_time { rows.row(time) } else { none }
}

// The time of the last row at or before `time`, or -1 if there's none.
pub spec fn row_before<V: Copy + Owned>(rows: store.Table<Time, V>, time: Int) -> Int {
  claim result == -1 or (0 <= result <= time and row_at(rows, result) is not none)
  claim every other: Time {
    if result < other <= time { rows.row(other) is none }
  }

  if time < 0 { return -1 }
  if row_at(rows, time) is none { row_before(rows, time - 1) } else { time }
}

// The time of the first row at or after `time`, or -1 if there's none.
pub spec fn row_after<V: Copy + Owned>(rows: store.Table<Time, V>, time: Int) -> Int {
  decreases max_time + 1 - time

  claim result == -1 or (time <= result and row_at(rows, result) is not none)
  claim every other: Time {
    if time <= other and (other < result or result == -1) { rows.row(other) is none }
  }

  if time > max_time { return -1 }
  if row_at(rows, time) is none { row_after(rows, time + 1) } else { time }
}

// Whether there's a row at `time`, or one on each side of it.
pub spec fn covers<V: Copy + Owned>(rows: store.Table<Time, V>, time: Int) -> Bool {
  row_before(rows, time) >= 0 and row_after(rows, time) >= 0
}

// Whether `rows` and `others` are the same up to and including `end`.
pub spec fn agree_through<V: Copy + Owned>(
  rows: store.Table<Time, V>,
  others: store.Table<Time, V>,
  end: Int,
) -> Bool {
  every time: Time {
    if time <= end { identical(rows.row(time), others.row(time)) }
  }
}
