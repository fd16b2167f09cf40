// Builds histories for the other tests, in whole seconds and metres.
import ./history { History }
import ./lag
import ./merge { Settings }
import ./protocol { Frame, Measurement }

pub fn add(edit history: History, time: Int, take measurement: Measurement) {
  expect history.record(Frame { time, measurement }, Moment.from_ms(time)) == :saved
}

// Each pair is a second, and the bit's depth or the count at that time.
pub fn history_of(bits: [(Int, Int)], counts: [(Int, Int)]) -> History {
  var history = History()
  for (second, metres) in bits { add(edit history, second * 1000, :depth(metres * 1000)) }
  for (second, count) in counts { add(edit history, second * 1000, :strokes(count)) }
  history
}

pub fn settings_of(rows: Str, max_gap: Duration = 1h) -> Settings {
  Settings { lags: lag.parse("depth,strokes\n{rows}"), max_gap }
}
