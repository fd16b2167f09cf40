// Which receipt each frame has to get, for claims. None of this is built into the server.
part of history

// ## One frame

spec fn History.receipt_for(self, frame: Frame, now: Moment, limits: Limits) -> Receipt {
  if is_from_future(frame, now) { return :future }
  if @has(frame) { return :repeated }
  if @is_taken(frame) { return :conflict }
  if @is_overtaken(frame) { return :late }
  if @plunges_from(row_before(@depths, frame.time), frame, limits) { :unlikely } else { :saved }
}

spec fn is_from_future(frame: Frame, now: Moment) -> Bool { frame.time > now.ms() + 300_000 }

pub spec fn History.has(self, frame: Frame) -> Bool {
  match frame.measurement {
    :depth(bit) => @depths.row(frame.time) is some(position) and position.bit == bit
    :strokes(count) => @strokes.row(frame.time) is some(counter) and counter.strokes == count
    :cuttings(channel, value) => @readings.row((frame.time, channel)) == some(value)
  }
}

// Whether the frame's sensor, or its channel, has any value for the frame's time.
spec fn History.is_taken(self, frame: Frame) -> Bool {
  match frame.measurement {
    :depth(_) => @depths.row(frame.time) is not none
    :strokes(_) => @strokes.row(frame.time) is not none
    :cuttings(channel, _) => @readings.row((frame.time, channel)) is not none
  }
}

// Whether the frame has to come in order, and a later one has been saved.
spec fn History.is_overtaken(self, frame: Frame) -> Bool {
  match frame.measurement {
    :depth(_) => any later: Time { later > frame.time and @depths.row(later) is not none }
    :strokes(_) => any later: Time { later > frame.time and @strokes.row(later) is not none }
    :cuttings(_, _) => false
  }
}

// Whether there's a depth frame at `start`, and `frame` is too deep to follow it.
spec fn History.plunges_from(self, start: Int, frame: Frame, limits: Limits) -> Bool {
  frame.measurement is :depth(bit)
    and start < frame.time
    and row_at(@depths, start) is some(position)
    and limits.is_plunge(bit - position.hole, frame.time - start, @tolerance_at(frame.time))
}

// ## A batch

// Whether the receipt in place `at` is right, in a batch that took the history from `before` to
// this.
spec fn History.bears_out(
  self,
  receipts: [Receipt],
  frames: [Frame],
  at: Int,
  before: History,
  now: Moment,
  limits: Limits,
) -> Bool {
  require 0 <= at < receipts.size <= frames.size

  (receipt, frame) = (receipts[at], frames[at])
  was_saved = before.has(frame)
    or any ahead in 0..at { frames[ahead] == frame and receipts[ahead] is :saved }
  (receipt is :future) == is_from_future(frame, now) and match receipt {
    :saved => @has(frame) and not was_saved
    :repeated => @has(frame) and was_saved
    :conflict => @is_taken(frame) and not @has(frame)
    :late => @is_overtaken(frame) and not @is_taken(frame)
    :future => true
    :unlikely => not was_saved
      and @plunges_from(latest_depth_time(receipts[..at], frames, before), frame, limits)
  }
}

// The time of the last depth frame that had been saved once a batch had these receipts, or -1.
spec fn latest_depth_time(receipts: [Receipt], frames: [Frame], before: History) -> Int {
  receipt = receipts.last() else return row_before(before.depths, units.max_time)
  at = receipts.size - 1
  if receipt is :saved and frames.get(at) is some(frame) and frame.measurement is :depth(_) {
    frame.time
  } else {
    latest_depth_time(receipts[..at], frames, before)
  }
}
