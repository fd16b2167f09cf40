// Builds rigs and histories for the other tests, and collects their listings.
import ./history { History }
import ./lag
import ./limits { Limits }
import ./merge { Settings }
import ./model { Rig, Step, Well }
import ./protocol { Frame, Measurement }

pub const lag_of_100 = "0,100\n5000,100"

// A metre every ten seconds.
pub const drilling: List<(Int, Int)> = [(0, 1000), (1000, 1100)]

// A stroke a second.
pub const pumping: List<(Int, Int)> = [(0, 0), (1000, 1000)]

pub fn add(
  edit history: History,
  time: Int,
  take measurement: Measurement,
  limits: Limits = Limits {},
) {
  expect history.record(Frame { time, measurement }, Moment.from_ms(time), limits) == :saved
}

// Each pair is a second, and the bit's depth or the count at that time.
pub fn history_of(bits: [(Int, Int)], counts: [(Int, Int)]) -> History {
  var history = History()
  for (second, metres) in bits { add(edit history, second * 1000, :depth(metres * 1000)) }
  for (second, count) in counts { add(edit history, second * 1000, :strokes(count)) }
  history
}

pub fn settings_of(rows: Str, max_gap: Duration = 1h) -> Settings {
  Settings { lags: lag.parse("depth,strokes\n{rows}"), max_gap }
}

// The rows that `list` gives to its visitor, each without its line ending.
pub fn rows_of(list: fn(fn(Text?))) -> List<Text> {
  var rows = List<Text>()
  list(row => {
    if row is some(text) {
      rows.push(text.strip_suffix("\n") else panic("a row is a line"))
    }
  })

  rows
}

// ## Generated rigs

// The model is slow, so it takes only this many of a test's steps.
pub const max_steps = 20

pub fn rig_of(well: Well, steps: [Step]) -> Rig {
  var rig = Rig { well }
  for step in steps.first_items(max_steps) { rig.apply(step) }
  rig
}

pub fn model_history(rig: Rig) -> History {
  var history = History()
  catch_up(edit history, rig)
  history
}

pub fn model_settings(well: Well) -> Settings {
  settings_of(well.lag_rows(), Duration.from_ms(model.max_gap_ms))
}

// Adds the model's frames and changes of tolerance that the history doesn't have yet.
pub fn catch_up(edit history: History, rig: Rig) {
  expect history.set_initial_depth(rig.well.initial_depth())
  saved = history.depths.size() + history.strokes.size()
  if saved == 0 { history.set_tolerance(rig.well.sea.tolerance) }
  for change in rig.changes.filter(it => it.bits + it.counts >= saved) {
    add_frames_until(edit history, rig, change.bits, change.counts)
    history.set_tolerance(change.sea.tolerance)
  }

  add_frames_until(edit history, rig, rig.bits.size, rig.counts.size)
}

fn add_frames_until(edit history: History, rig: Rig, bits: Int, counts: Int) {
  for (time, bit) in rig.bits[history.depths.size()..bits] { add(edit history, time, :depth(bit)) }
  for (time, count) in rig.counts[history.strokes.size()..counts] {
    add(edit history, time, :strokes(count), Limits { pump_rate: rig.well.pump_rate(time) })
  }
}
