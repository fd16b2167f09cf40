// Every accepted frame, and each moment's bottom tolerance. Frames are only ever added.
part history/invariants, history/receipts, history/tolerances, proofs/history

import server/saved_state
import server/store
import ./hole { Position }
import ./limits { Limits }
import ./protocol { Frame }
import ./pumps { Counter }
import ./span { Span }
import ./tables
import ./timeline { agree_through, covers, row_after, row_at, row_before }
import ./units { Depth, Strokes, Time, Tolerance, Word }

// A frame from the far future would make every honest one after it late.
const max_clock_lead = 5m

pub type History {
  pub readonly initial_depth: Depth = 0,  // how deep the hole was before the first frame
  pub readonly depths: store.Table<Time, Position> = store.Table(),
  pub readonly strokes: store.Table<Time, Counter> = store.Table(),
  pub readonly readings: store.Table<(Time, Word), Word> = store.Table(),  // by time and channel

  // Each earlier tolerance is kept by the last moment that it covers, and `tolerance` has the rest.
  // A folder from before these were saved was logged with 0.1 m.
  pub readonly past_tolerances: store.Table<Time, Tolerance> = store.Table(),
  pub readonly tolerance: Tolerance = 100,
}

pub History is store.Tables

pub fn History.new() -> History { History {} }

pub const database = saved_state.Database<History>.new()

pub History is saved_state.Stored {
  fn rules(before: History, after: History, edit tx: saved_state.Tx) {
    frames_are_kept = after.depths.all_old_rows(before.depths, _ => false)
      and after.strokes.all_old_rows(before.strokes, _ => false)
      and after.readings.all_old_rows(before.readings, _ => false)
    is_kept = tx.keeps_rule("a saved frame is never changed or removed", frames_are_kept)
    proved require is_kept

    if not tx.skips_proof {
      proved require after.keeps_frames_of(before)
      proved require if before.is_valid() { after.is_valid() }
    }
  }
}

// ## Changes

// Returns false if frames have already been saved on top of a different depth.
pub fn History.set_initial_depth(edit self, depth: Depth) -> Bool {
  if @depths.size() == 0 { @initial_depth = depth }
  @initial_depth == depth
}

pub type Receipt =
  | saved
  | repeated  // The same frame was saved before.
  | conflict  // A different value was saved for that time.
  | late      // A later frame from that sensor has been saved.
  | future    // It's too far ahead of the server's clock.
  | unlikely  // It would deepen the hole faster than the drilling limit allows.

pub fn History.record_all(
  edit self,
  frames: [Frame],
  now: Moment,
  limits: Limits,
) -> List<Receipt> {
  claim @keeps_frames_of(old self)
  claim if (old self).is_valid() { @is_valid() }
  claim if (old self).is_valid() { @keeps_limits_since(old self, limits) }

  // No frame changes a tolerance.
  claim identical(@past_tolerances, old @past_tolerances) and @tolerance == old @tolerance

  // Each receipt is true of the frame in the same place.
  claim result.size == frames.size
  claim every at in 0..frames.size { @bears_out(result, frames, at, old self, now, limits) }

  // Nothing is added but the frames that are reported as saved.
  claim every frame: Frame {
    if @has(frame) and not (old self).has(frame) {
      any at in 0..frames.size { frames[at] == frame and result[at] is :saved }
    }
  }

  var receipts = List<Receipt>()
  for done, frame in frames {
    invariant receipts.size == done
    invariant row_before(@depths, units.max_time) == latest_depth_time(receipts, frames, old self)
    invariant @keeps_frames_of(old self)
    invariant every at in 0..done { @bears_out(receipts, frames, at, old self, now, limits) }

    invariant every other: Frame {
      if @has(other) and not (old self).has(other) {
        any at in 0..done { frames[at] == other and receipts[at] is :saved }
      }
    }

    receipts.push(@record(frame, now, limits))
  }

  receipts
}

pub fn History.record(edit self, frame: Frame, now: Moment, limits: Limits) -> Receipt {
  // A frame is saved unless there's one of these reasons not to.
  claim result == (old self).receipt_for(frame, now, limits)

  // A frame that's repeated or refused changes nothing, and one that's saved adds just itself.
  claim if result is not :saved { identical(self, old self) }
  claim if result is :saved {
    every other: Frame { @has(other) == (other == frame or (old self).has(other)) }
  }

  claim @keeps_frames_of(old self)
  claim if (old self).is_valid() { @is_valid() }
  claim if (old self).is_valid() { @keeps_limits_since(old self, limits) }

  // Only a bit that passes the bottom changes the hole, which is then as deep as the bit.
  spec bottom = (old self).hole_depth()
  claim if result is :saved and frame.measurement is :depth(bit) and bit > bottom {
    @hole_depth() == bit
  } else {
    @hole_depth() == bottom
  }

  if Moment.from_ms(frame.time) > now + max_clock_lead { return :future }
  receipt = match frame.measurement {
    :depth(bit) => @record_depth(frame.time, bit, limits)
    :strokes(count) => @record_strokes(frame.time, count, limits)
    :cuttings(channel, value) => @record_reading(frame.time, channel, value)
  }

  proof past_is_fixed(old self, self, units.max_time)
  proof silence_changes_nothing(old self, frame.time - 1)
  receipt
}

fn History.record_depth(edit self, time: Time, bit: Depth, limits: Limits) -> Receipt {
  if @depths.get(time) is some(saved) {
    return if saved.bit == bit { :repeated } else { :conflict }
  }

  if @latest_position() is some((latest, position)) {
    if latest > time { return :late }
    (tolerance, _) = @tolerance_from(time)
    if not limits.allows_drilling(bit - position.hole, time - latest, tolerance) {
      return :unlikely
    }
  }

  @depths.insert(time, hole.move_bit(@hole_depth(), bit))
  :saved
}

fn History.record_strokes(edit self, time: Time, count: Strokes, limits: Limits) -> Receipt {
  if @strokes.get(time) is some(saved) {
    return if saved.strokes == count { :repeated } else { :conflict }
  }

  previous = @latest_counter()
  if previous is some((latest, _)) and latest > time { return :late }
  @strokes.insert(time, pumps.advance(previous, time, count, limits))
  :saved
}

// Nothing is built on a reading, so it's never too late for one.
fn History.record_reading(edit self, time: Time, channel: Word, value: Word) -> Receipt {
  if @readings.get((time, channel)) is some(saved) {
    return if saved == value { :repeated } else { :conflict }
  }

  @readings.insert((time, channel), value)
  :saved
}

// ## Lookups

pub fn History.latest_position(self) -> (Time, Position)? { tables.last_frame(@depths) }

pub fn History.first_depth_time(self) -> Time? { tables.start_time(@depths) }

pub fn History.depths_around(self, time: Time) -> Span<Position>? {
  tables.span_around(@depths, time)
}

pub fn History.hole_depth(self) -> Depth {
  (_, position) = @latest_position() else return @initial_depth
  position.hole
}

pub fn History.latest_counter(self) -> (Time, Counter)? { tables.last_frame(@strokes) }

pub fn History.first_stroke_time(self) -> Time? { tables.start_time(@strokes) }

pub fn History.strokes_around(self, time: Time) -> Span<Counter>? {
  tables.span_around(@strokes, time)
}

// The time of the first reading at or after `start`.
pub fn History.next_reading_time(self, start: Time) -> Time? {
  claim if result is some(time) {
    time >= start and any key: (Time, Word) { key.0 == time and @readings.row(key) is not none }
  }

  claim every key: (Time, Word) {
    if key.0 >= start and @readings.row(key) is not none { result is some(time) and time <= key.0 }
  }

  var rows = @readings.all().from(start)
  (try rows.next()).key().0
}
