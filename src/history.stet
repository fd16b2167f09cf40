// Every frame that has been accepted. Frames are only ever added.
import server/saved_state
import server/store
import ./hole { Position }
import ./protocol { Frame }
import ./pumps { Counter }
import ./span { Span }
import ./units { Depth, Strokes, Time, Word }

// A frame from the far future would make every honest one after it late.
const max_clock_lead = 5m

pub type History {
  pub readonly initial_depth: Depth = 0,  // how deep the hole was before the first frame
  pub readonly depths: store.Table<Time, Position> = store.Table(),
  pub readonly strokes: store.Table<Time, Counter> = store.Table(),
  pub readonly readings: store.Table<(Time, Word), Word> = store.Table(),  // by time and channel
}

pub History is store.Tables

pub fn History.new() -> History { History {} }

pub const database = saved_state.Database<History>.new()

pub History is saved_state.Stored {
  fn rules(before: History, after: History, edit tx: saved_state.Tx) {
    frames_are_kept = after.depths.all_old_rows(before.depths, _ => false)
      and after.strokes.all_old_rows(before.strokes, _ => false)
      and after.readings.all_old_rows(before.readings, _ => false)
    is_kept = tx.keeps_rule("a saved frame is never changed or removed", frames_are_kept)
    proved require is_kept
  }
}

pub type Receipt =
  | saved
  | repeated  // The same frame was saved before.
  | conflict  // A different value was saved for that time.
  | late      // A later frame from that sensor has been saved.
  | future    // It's too far ahead of the server's clock.

pub fn History.record_all(edit self, frames: [Frame], now: Moment) -> List<Receipt> {
  claim @keeps_frames_of(old self)

  var receipts = List<Receipt>()
  for frame in frames { receipts.push(@record(frame, now)) }

  receipts
}

pub fn History.record(edit self, frame: Frame, now: Moment) -> Receipt {
  // A frame that's repeated or refused changes nothing.
  claim if result is not :saved { identical(self, old self) }

  claim @keeps_frames_of(old self)

  // An acknowledged frame is in the history, and a second copy of it is never saved.
  claim if result is :saved | :repeated { @has(frame) }
  claim if (old self).has(frame) { result is not :saved }

  // Only a bit that passes the bottom changes the hole, which is then as deep as the bit.
  spec bottom = (old self).hole_depth()
  claim if result is :saved and frame.measurement is :depth(bit) and bit > bottom {
    @hole_depth() == bit
  } else {
    @hole_depth() == bottom
  }

  if Moment.from_ms(frame.time) > now + max_clock_lead { return :future }
  match frame.measurement {
    :depth(bit) => @record_depth(frame.time, bit)
    :strokes(count) => @record_strokes(frame.time, count)
    :cuttings(channel, value) => @record_reading(frame.time, channel, value)
  }
}

spec fn History.has(self, frame: Frame) -> Bool {
  match frame.measurement {
    :depth(bit) => @depths.row(frame.time) is some(position) and position.bit == bit
    :strokes(count) => @strokes.row(frame.time) is some(counter) and counter.strokes == count
    :cuttings(channel, value) => @readings.row((frame.time, channel)) == some(value)
  }
}

spec fn History.keeps_frames_of(self, earlier: History) -> Bool {
  keeps_depths = every time: Time {
    if earlier.depths.row(time) is some(row) { @depths.row(time) == some(row) }
  }

  keeps_strokes = every time: Time {
    if earlier.strokes.row(time) is some(row) { @strokes.row(time) == some(row) }
  }

  keeps_readings = every key: (Time, Word) {
    if earlier.readings.row(key) is some(row) { @readings.row(key) == some(row) }
  }

  keeps_depths and keeps_strokes and keeps_readings
}

// ## Depth

// Returns false if frames have already been saved on top of a different depth.
pub fn History.set_initial_depth(edit self, depth: Depth) -> Bool {
  if @depths.size() == 0 { @initial_depth = depth }
  @initial_depth == depth
}

fn History.record_depth(edit self, time: Time, bit: Depth) -> Receipt {
  if @depths.get(time) is some(saved) {
    return if saved.bit == bit { :repeated } else { :conflict }
  }

  if @latest_position() is some((latest, _)) and latest > time { return :late }
  @depths.insert(time, hole.move_bit(@hole_depth(), bit))
  :saved
}

pub fn History.latest_position(self) -> (Time, Position)? { first_row(@depths.all().reversed()) }

pub fn History.first_depth_time(self) -> Time? { (try first_row(@depths.all())).0 }

pub fn History.depths_around(self, time: Time) -> Span<Position>? { span_around(@depths, time) }

pub fn History.hole_depth(self) -> Depth {
  (_, position) = @latest_position() else return @initial_depth
  position.hole
}

// ## Strokes

fn History.record_strokes(edit self, time: Time, count: Strokes) -> Receipt {
  if @strokes.get(time) is some(saved) {
    return if saved.strokes == count { :repeated } else { :conflict }
  }

  previous = @latest_counter()
  if previous is some((latest, _)) and latest > time { return :late }
  @strokes.insert(time, pumps.advance(previous.map(((_, counter)) => counter), time, count))
  :saved
}

pub fn History.latest_counter(self) -> (Time, Counter)? { first_row(@strokes.all().reversed()) }

pub fn History.first_stroke_time(self) -> Time? { (try first_row(@strokes.all())).0 }

pub fn History.strokes_around(self, time: Time) -> Span<Counter>? { span_around(@strokes, time) }

// ## Cuttings

// Nothing is built on a reading, so it's never too late for one.
fn History.record_reading(edit self, time: Time, channel: Word, value: Word) -> Receipt {
  if @readings.get((time, channel)) is some(saved) {
    return if saved == value { :repeated } else { :conflict }
  }

  @readings.insert((time, channel), value)
  :saved
}

// ## Lookups

// Returns none before the first frame and after the last.
fn span_around<V: Copy + Owned>(frames: store.Table<Time, V>, time: Time) -> Span<V>? {
  claim if result is some(found) {
    found.time == time
      and identical(frames.row(found.start), some(found.first))
      and identical(frames.row(found.end), some(found.last))
      and every between: Time {
        if found.start < between < found.end { frames.row(between) is none }
      }
  }

  (start, first) = try first_row(frames.all().through(time).reversed())
  (end, last) = try first_row(frames.all().from(time))
  Span { time, start, first, end, last }
}

fn first_row<V: Copy + Owned>(take rows: store.Iter<Time, V>) -> (Time, V)? {
  row = try rows.next()
  (row.key(), row.value())
}
