// Answers INTERVALS. Readings surface in order of depth, so one pass over them serves all the
// intervals, and the reading that ends an interval also shows that it's done.
import ./drilling { Drilling }
import ./grid { Grid, Interval }
import ./history { History }
import ./logged { Logged }
import ./merge { Settings }
import ./tally { Tally }
import ./units { Time, Word, metres }

// Calls `visit` with each row, and with none for each step that makes no row.
pub fn scan<E>(history: History, settings: Settings, grid: Grid, visit: fn(Text?) fails E) {
  (start, _) = merge.surfacing_times(history, settings.lags, grid.top, grid.bottom)
  var next = logged.first_from(history, settings, start, () => visit(none))
  for at in 0..grid.count() {
    interval = grid.interval(at)
    readings = count_readings(history, settings, interval, edit next, () => visit(none))
    drilled = drilling.measure(history, settings, interval, () => visit(none))
    visit(drilled_row(interval, drilled, is_done: next is not none))
    readings.list(label(interval), visit)
  }
}

// Moves `next` on to the first reading that's logged at or below the interval's bottom.
fn count_readings<E>(
  history: History,
  settings: Settings,
  interval: Interval,
  edit next: Logged?,
  pause: fn() fails E,
) -> Tally {
  var readings = Tally(), latest_cuts = Map<Word, Time>()
  while next is some(Logged { time, cut }) and cut.depth < interval.bottom {
    for reading in history.readings.all().from(time).through(time) {
      (_, channel) = reading.key()

      // While the pumps are stopped, a sensor measures the same mud over and over.
      if cut.depth >= interval.top and latest_cuts.get(channel) != cut.time {
        latest_cuts[channel] = cut.time
        readings.add(channel, reading.value())
      }

      pause()
    }

    next = logged.first_from(history, settings, time + 1, pause)
  }

  readings
}

fn drilled_row(interval: Interval, drilled: Drilling, is_done: Bool) -> Text {
  ms = drilled.ms?.text() else "-"
  rate = drilled.rate()?.text() else "-"
  state = if is_done { "done" } else { "open" }
  "{label(interval)} DRILLED {metres(drilled.millimetres)} {ms} {rate} {state}\n"
}

fn label(interval: Interval) -> Text { "{metres(interval.top)} {metres(interval.bottom)}" }
