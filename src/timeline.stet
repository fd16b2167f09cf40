// Terms that claims use for one sensor's frames. None of this is built into the server.
import server/store
import ./units { Time, max_time }

pub spec fn frame_at<V: Copy + Owned>(frames: store.Table<Time, V>, time: Int) -> V? {
  if 0 <= time <= max_time { frames.row(time) } else { none }
}

// The time of the last frame at or before `time`, or -1 if there's none.
pub spec fn frame_before<V: Copy + Owned>(frames: store.Table<Time, V>, time: Int) -> Int {
  claim result == -1 or (0 <= result <= time and frame_at(frames, result) is not none)
  claim every other: Time {
    if result < other <= time { frames.row(other) is none }
  }

  if time < 0 { return -1 }
  if frame_at(frames, time) is none { frame_before(frames, time - 1) } else { time }
}

// The time of the first frame at or after `time`, or -1 if there's none.
pub spec fn frame_after<V: Copy + Owned>(frames: store.Table<Time, V>, time: Int) -> Int {
  decreases max_time + 1 - time

  claim result == -1 or (time <= result and frame_at(frames, result) is not none)
  claim every other: Time {
    if time <= other and (other < result or result == -1) { frames.row(other) is none }
  }

  if time > max_time { return -1 }
  if frame_at(frames, time) is none { frame_after(frames, time + 1) } else { time }
}

// Whether there's a frame at `time`, or one on each side of it.
pub spec fn covers<V: Copy + Owned>(frames: store.Table<Time, V>, time: Int) -> Bool {
  frame_before(frames, time) >= 0 and frame_after(frames, time) >= 0
}

// Whether `frames` and `others` are the same up to and including `end`.
pub spec fn agree_through<V: Copy + Owned>(
  frames: store.Table<Time, V>,
  others: store.Table<Time, V>,
  end: Int,
) -> Bool {
  every time: Time {
    if time <= end { identical(frames.row(time), others.row(time)) }
  }
}
