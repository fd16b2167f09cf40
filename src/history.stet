// Every accepted frame, and each moment's bottom tolerance. Frames are only ever added.
part proofs/history

import server/saved_state
import server/store
import ./hole { Position }
import ./limits { Limits }
import ./protocol { Frame }
import ./pumps { Counter }
import ./span { Span }
import ./timeline { agree_through, covers, frame_after, frame_at, frame_before }
import ./units { Depth, Strokes, Time, Tolerance, Word }

// A frame from the far future would make every honest one after it late.
const max_clock_lead = 5m

pub type History {
  pub readonly initial_depth: Depth = 0,  // how deep the hole was before the first frame
  pub readonly depths: store.Table<Time, Position> = store.Table(),
  pub readonly strokes: store.Table<Time, Counter> = store.Table(),
  pub readonly readings: store.Table<(Time, Word), Word> = store.Table(),  // by time and channel

  // Each earlier tolerance is kept by the last moment that it covers, and `tolerance` has the rest.
  // A folder from before these were saved was logged with 0.1 m.
  pub readonly past_tolerances: store.Table<Time, Tolerance> = store.Table(),
  pub readonly tolerance: Tolerance = 100,
}

pub History is store.Tables

pub fn History.new() -> History { History {} }

pub const database = saved_state.Database<History>.new()

pub History is saved_state.Stored {
  fn rules(before: History, after: History, edit tx: saved_state.Tx) {
    frames_are_kept = after.depths.all_old_rows(before.depths, _ => false)
      and after.strokes.all_old_rows(before.strokes, _ => false)
      and after.readings.all_old_rows(before.readings, _ => false)
    is_kept = tx.keeps_rule("a saved frame is never changed or removed", frames_are_kept)
    proved require is_kept

    if not tx.skips_proof {
      proved require after.keeps_frames_of(before)
      proved require if before.is_valid() { after.is_valid() }
    }
  }
}

// Each frame is saved with something that's worked out from those before it, and which the merge
// trusts. This says that all of those are right, and that no earlier tolerance outlasts the frames.
pub spec fn History.is_valid(self) -> Bool {
  holes_are_right = every time: Time {
    if @depths.row(time) is some(position) { position.hole == @deepest_by(time) }
  }

  resets_are_right = every time: Time {
    if @strokes.row(time) is some(counter) { counter.since == @counting_since(time) }
  }

  tolerances_are_past = every time: Time {
    if @past_tolerances.row(time) is not none { @has_reached(time) }
  }

  holes_are_right and resets_are_right and tolerances_are_past
}

pub proof fn new_history_is_valid() { claim History {}.is_valid() }

// The greatest of the initial depth and the bit's depths in the frames up to `time`.
pub spec fn History.deepest_by(self, time: Int) -> Int {
  claim result >= @initial_depth
  claim if frame_at(@depths, time) is some(position) { result >= position.bit }

  if time < 0 { return @initial_depth }
  max(@deepest_by(time - 1), frame_at(@depths, time)?.bit else 0)
}

// The latest stroke frame up to `time` that's the first of all, is lower than the one before it, or
// was saved as a reset, as `keeps_pump_limit` requires of a jump. It's -1 if there's none.
pub spec fn History.counting_since(self, time: Int) -> Int {
  claim result <= frame_before(@strokes, time)
  claim if frame_before(@strokes, time) >= 0 {
    frame_at(@strokes, result) is not none
  } else {
    result == -1
  }

  if time < 0 { return -1 }
  counter = frame_at(@strokes, time) else return @counting_since(time - 1)
  previous = frame_at(@strokes, frame_before(@strokes, time - 1)) else return time
  if counter.strokes < previous.strokes or counter.since == time {
    time
  } else {
    @counting_since(time - 1)
  }
}

pub type Receipt =
  | saved
  | repeated  // The same frame was saved before.
  | conflict  // A different value was saved for that time.
  | late      // A later frame from that sensor has been saved.
  | future    // It's too far ahead of the server's clock.
  | unlikely  // It would deepen the hole faster than the drilling limit allows.

pub fn History.record_all(
  edit self,
  frames: [Frame],
  now: Moment,
  limits: Limits,
) -> List<Receipt> {
  claim @keeps_frames_of(old self)
  claim if (old self).is_valid() { @is_valid() }
  claim if (old self).is_valid() { @keeps_limits_since(old self, limits) }

  // No frame changes a tolerance.
  claim identical(@past_tolerances, old @past_tolerances) and @tolerance == old @tolerance

  // Each receipt is true of the frame in the same place.
  claim result.size == frames.size
  claim every at in 0..frames.size { @bears_out(result, frames, at, old self, now, limits) }

  // Nothing is added but the frames that are reported as saved.
  claim every frame: Frame {
    if @has(frame) and not (old self).has(frame) {
      any at in 0..frames.size { frames[at] == frame and result[at] is :saved }
    }
  }

  var receipts = List<Receipt>()
  for done, frame in frames {
    invariant receipts.size == done
    invariant frame_before(@depths, units.max_time) == latest_depth_time(receipts, frames, old self)
    invariant @keeps_frames_of(old self)
    invariant every at in 0..done { @bears_out(receipts, frames, at, old self, now, limits) }

    invariant every other: Frame {
      if @has(other) and not (old self).has(other) {
        any at in 0..done { frames[at] == other and receipts[at] is :saved }
      }
    }

    receipts.push(@record(frame, now, limits))
  }

  receipts
}

// Whether the receipt in place `at` is right, in a batch that took the history from `before` to
// this.
spec fn History.bears_out(
  self,
  receipts: [Receipt],
  frames: [Frame],
  at: Int,
  before: History,
  now: Moment,
  limits: Limits,
) -> Bool {
  require 0 <= at < receipts.size <= frames.size

  (receipt, frame) = (receipts[at], frames[at])
  was_saved = before.has(frame)
    or any ahead in 0..at { frames[ahead] == frame and receipts[ahead] is :saved }
  (receipt is :future) == is_from_future(frame, now) and match receipt {
    :saved => @has(frame) and not was_saved
    :repeated => @has(frame) and was_saved
    :conflict => @is_taken(frame) and not @has(frame)
    :late => @has_passed(frame) and not @is_taken(frame)
    :future => true
    :unlikely => not was_saved
      and @plunges_from(latest_depth_time(receipts[..at], frames, before), frame, limits)
  }
}

// The time of the last depth frame that had been saved once a batch had these receipts, or -1.
spec fn latest_depth_time(receipts: [Receipt], frames: [Frame], before: History) -> Int {
  receipt = receipts.last() else return frame_before(before.depths, units.max_time)
  at = receipts.size - 1
  if receipt is :saved and frames.get(at) is some(frame) and frame.measurement is :depth(_) {
    frame.time
  } else {
    latest_depth_time(receipts[..at], frames, before)
  }
}

pub fn History.record(edit self, frame: Frame, now: Moment, limits: Limits) -> Receipt {
  // A frame is saved unless there's one of these reasons not to.
  claim result == (old self).receipt_for(frame, now, limits)

  // A frame that's repeated or refused changes nothing, and one that's saved adds just itself.
  claim if result is not :saved { identical(self, old self) }
  claim if result is :saved {
    every other: Frame { @has(other) == (other == frame or (old self).has(other)) }
  }

  claim @keeps_frames_of(old self)
  claim if (old self).is_valid() { @is_valid() }
  claim if (old self).is_valid() { @keeps_limits_since(old self, limits) }

  // Only a bit that passes the bottom changes the hole, which is then as deep as the bit.
  spec bottom = (old self).hole_depth()
  claim if result is :saved and frame.measurement is :depth(bit) and bit > bottom {
    @hole_depth() == bit
  } else {
    @hole_depth() == bottom
  }

  if Moment.from_ms(frame.time) > now + max_clock_lead { return :future }
  receipt = match frame.measurement {
    :depth(bit) => @record_depth(frame.time, bit, limits)
    :strokes(count) => @record_strokes(frame.time, count, limits)
    :cuttings(channel, value) => @record_reading(frame.time, channel, value)
  }

  proof past_is_fixed(old self, self, units.max_time)
  proof silence_changes_nothing(old self, frame.time - 1)
  receipt
}

spec fn History.receipt_for(self, frame: Frame, now: Moment, limits: Limits) -> Receipt {
  if is_from_future(frame, now) { return :future }
  if @has(frame) { return :repeated }
  if @is_taken(frame) { return :conflict }
  if @has_passed(frame) { return :late }
  if @plunges_from(frame_before(@depths, frame.time), frame, limits) { :unlikely } else { :saved }
}

spec fn is_from_future(frame: Frame, now: Moment) -> Bool { frame.time > now.ms() + 300_000 }

// Whether the frame's sensor, or its channel, has any value for the frame's time.
spec fn History.is_taken(self, frame: Frame) -> Bool {
  match frame.measurement {
    :depth(_) => @depths.row(frame.time) is not none
    :strokes(_) => @strokes.row(frame.time) is not none
    :cuttings(channel, _) => @readings.row((frame.time, channel)) is not none
  }
}

// Whether the frame has to come in order, and a later one has been saved.
spec fn History.has_passed(self, frame: Frame) -> Bool {
  match frame.measurement {
    :depth(_) => any later: Time { later > frame.time and @depths.row(later) is not none }
    :strokes(_) => any later: Time { later > frame.time and @strokes.row(later) is not none }
    :cuttings(_, _) => false
  }
}

// Whether there's a depth frame at `start`, and `frame` is too deep to follow it.
spec fn History.plunges_from(self, start: Int, frame: Frame, limits: Limits) -> Bool {
  frame.measurement is :depth(bit)
    and start < frame.time
    and frame_at(@depths, start) is some(position)
    and limits.is_plunge(bit - position.hole, frame.time - start, @tolerance_at(frame.time))
}

pub spec fn History.has(self, frame: Frame) -> Bool {
  match frame.measurement {
    :depth(bit) => @depths.row(frame.time) is some(position) and position.bit == bit
    :strokes(count) => @strokes.row(frame.time) is some(counter) and counter.strokes == count
    :cuttings(channel, value) => @readings.row((frame.time, channel)) == some(value)
  }
}

// Whether each frame that has been added to `earlier` was held to these limits.
pub spec fn History.keeps_limits_since(self, earlier: History, limits: Limits) -> Bool {
  depths_are_held = every time: Time {
    if earlier.depths.row(time) is none { @keeps_drill_limit(time, limits) }
  }

  strokes_are_held = every time: Time {
    if earlier.strokes.row(time) is none { @keeps_pump_limit(time, limits) }
  }

  depths_are_held and strokes_are_held
}

// Whether any depth frame at `time` is the first, or deepened the hole by no more than the limit.
spec fn History.keeps_drill_limit(self, time: Time, limits: Limits) -> Bool {
  start = frame_before(@depths, time - 1)
  position = @depths.row(time) else return true
  previous = frame_at(@depths, start) else return true
  not limits.is_plunge(position.hole - previous.hole, time - start, @tolerance_at(time))
}

// Whether any stroke frame at `time` was saved as a reset just if the count fell or jumped.
spec fn History.keeps_pump_limit(self, time: Time, limits: Limits) -> Bool {
  start = frame_before(@strokes, time - 1)
  counter = @strokes.row(time) else return true
  previous = frame_at(@strokes, start) else return true
  rise = counter.strokes - previous.strokes
  (counter.since == time) == (rise < 0 or limits.is_jump(rise, time - start))
}

// Whether this is `earlier` with frames added, and no depth or stroke frame among the older ones.
// The moments that `earlier` had reached also have to keep their tolerances.
pub spec fn History.keeps_frames_of(self, earlier: History) -> Bool {
  keeps_readings = every key: (Time, Word) {
    if earlier.readings.row(key) is some(row) { @readings.row(key) == some(row) }
  }

  keeps_start = every time: Time {
    if earlier.depths.row(time) is not none { @initial_depth == earlier.initial_depth }
  }

  keeps_tolerances = every time: Time {
    if earlier.has_reached(time) { @tolerance_at(time) == earlier.tolerance_at(time) }
  }

  keeps_start
    and continues(@depths, earlier.depths)
    and continues(@strokes, earlier.strokes)
    and keeps_readings
    and keeps_tolerances
}

// Whether `frames` is the same as `earlier`, up to the latest frame in that.
spec fn continues<V: Copy + Owned>(
  frames: store.Table<Time, V>,
  earlier: store.Table<Time, V>,
) -> Bool {
  every time: Time {
    every later: Time {
      if time <= later and earlier.row(later) is not none {
        identical(frames.row(time), earlier.row(time))
      }
    }
  }
}

// ## Depth

// Returns false if frames have already been saved on top of a different depth.
pub fn History.set_initial_depth(edit self, depth: Depth) -> Bool {
  if @depths.size() == 0 { @initial_depth = depth }
  @initial_depth == depth
}

fn History.record_depth(edit self, time: Time, bit: Depth, limits: Limits) -> Receipt {
  if @depths.get(time) is some(saved) {
    return if saved.bit == bit { :repeated } else { :conflict }
  }

  if @latest_position() is some((latest, position)) {
    if latest > time { return :late }
    (tolerance, _) = @tolerance_from(time)
    if not limits.allows_drilling(bit - position.hole, time - latest, tolerance) {
      return :unlikely
    }
  }

  @depths.insert(time, hole.move_bit(@hole_depth(), bit))
  :saved
}

pub fn History.latest_position(self) -> (Time, Position)? { last_frame(@depths) }

pub fn History.first_depth_time(self) -> Time? { start_time(@depths) }

pub fn History.depths_around(self, time: Time) -> Span<Position>? { span_around(@depths, time) }

pub fn History.hole_depth(self) -> Depth {
  (_, position) = @latest_position() else return @initial_depth
  position.hole
}

// ## Strokes

fn History.record_strokes(edit self, time: Time, count: Strokes, limits: Limits) -> Receipt {
  if @strokes.get(time) is some(saved) {
    return if saved.strokes == count { :repeated } else { :conflict }
  }

  previous = @latest_counter()
  if previous is some((latest, _)) and latest > time { return :late }
  @strokes.insert(time, pumps.advance(previous, time, count, limits))
  :saved
}

pub fn History.latest_counter(self) -> (Time, Counter)? { last_frame(@strokes) }

pub fn History.first_stroke_time(self) -> Time? { start_time(@strokes) }

pub fn History.strokes_around(self, time: Time) -> Span<Counter>? { span_around(@strokes, time) }

// ## Cuttings

// Nothing is built on a reading, so it's never too late for one.
fn History.record_reading(edit self, time: Time, channel: Word, value: Word) -> Receipt {
  if @readings.get((time, channel)) is some(saved) {
    return if saved == value { :repeated } else { :conflict }
  }

  @readings.insert((time, channel), value)
  :saved
}

// The time of the first reading at or after `start`.
pub fn History.next_reading_time(self, start: Time) -> Time? {
  claim if result is some(time) {
    time >= start and any key: (Time, Word) { key.0 == time and @readings.row(key) is not none }
  }

  claim every key: (Time, Word) {
    if key.0 >= start and @readings.row(key) is not none { result is some(time) and time <= key.0 }
  }

  var rows = @readings.all().from(start)
  (try rows.next()).key().0
}

// ## Bottom tolerance

pub spec fn History.tolerance_at(self, time: Int) -> Int {
  frame_at(@past_tolerances, frame_after(@past_tolerances, time)) else @tolerance
}

// Whether any sensor has a frame at or after `time`.
pub spec fn History.has_reached(self, time: Int) -> Bool {
  frame_after(@depths, time) >= 0
    or frame_after(@strokes, time) >= 0
    or any key: (Time, Word) { key.0 >= time and @readings.row(key) is not none }
}

// The change goes by the frames' times and not by when they arrive, so that a slow sensor's backlog
// is judged as it would have been on time.
pub fn History.set_tolerance(edit self, tolerance: Tolerance) {
  // **The past keeps its tolerance,** and every later moment gets the new one.
  claim every time: Time {
    if (old self).is_valid() {
      @tolerance_at(time)
        == if (old self).has_reached(time) { (old self).tolerance_at(time) } else { tolerance }
    }
  }

  claim @keeps_frames_of(old self)
  claim if (old self).is_valid() { @is_valid() }

  if tolerance == @tolerance { return }

  // If no frame has passed the last change, the outgoing tolerance covers nothing.
  if @latest_time() is some(end) and first_row(@past_tolerances.all().from(end)) is none {
    @past_tolerances.insert(end, @tolerance)
  }

  @tolerance = tolerance
}

// The tolerance at `time`, and a moment that it lasts through.
pub fn History.tolerance_from(self, time: Time) -> (Tolerance, Time) {
  claim time <= result.1
  claim every moment in time..=result.1 { @tolerance_at(moment) == result.0 }

  (end, tolerance) =
    first_row(@past_tolerances.all().from(time)) else return (@tolerance, units.max_time)
  (tolerance, end)
}

// The time of the latest frame from any sensor.
fn History.latest_time(self) -> Time? {
  claim every time: Time { @has_reached(time) == (time <= (result else -1)) }

  var readings = @readings.all().reversed()
  reading = readings.next()?.key().0 else -1
  Time.of(max(reading, max(@latest_position()?.0 else -1, @latest_counter()?.0 else -1)))
}

// ## Lookups

// Returns none before the first frame and after the last.
fn span_around<V: Copy + Owned>(frames: store.Table<Time, V>, time: Time) -> Span<V>? {
  claim (result is not none) == covers(frames, time)
  claim if result is some(found) {
    found.start == frame_before(frames, time) and found.end == frame_after(frames, time)
  }

  claim if result is some(found) {
    found.time == time
      and identical(frames.row(found.start), some(found.first))
      and identical(frames.row(found.end), some(found.last))
      and every between: Time {
        if found.start < between < found.end { frames.row(between) is none }
      }
  }

  (start, first) = try first_row(frames.all().through(time).reversed())
  (end, last) = try first_row(frames.all().from(time))
  Span { time, start, first, end, last }
}

fn start_time<V: Copy + Owned>(frames: store.Table<Time, V>) -> Time? {
  claim (result else -1) == frame_after(frames, 0)

  (try first_row(frames.all())).0
}

fn last_frame<V: Copy + Owned>(frames: store.Table<Time, V>) -> (Time, V)? {
  claim (result?.0 else -1) == frame_before(frames, units.max_time)
  claim if result is some((time, frame)) { identical(frames.row(time), some(frame)) }

  first_row(frames.all().reversed())
}

fn first_row<V: Copy + Owned>(take rows: store.Iter<Time, V>) -> (Time, V)? {
  row = try rows.next()
  (row.key(), row.value())
}
