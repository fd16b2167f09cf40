import ./model { Reading, Rig, Step, Value, Well }
import ./rig {
  add, catch_up, history_of, max_steps, model_history, model_settings, rig_of, rows_of, settings_of,
}

// What two channels send in a millisecond. A pattern of these is repeated.
data Sample { gas: Value?, rock: Value? }

fn readings_at(time: Int, pattern: [Sample]) -> List<Reading> {
  sample = pattern.get(time % (pattern.size + 1)) else Sample { gas: :whole, rock: none }
  [("gas", sample.gas), ("Rock", sample.rock)].filter_map(it => Reading {
    time,
    channel: it.0,
    value: try it.1,
  })
}

const grids: List<Grid> = [
  Grid { top: 0, bottom: 9_000, step: 9_001 },
  Grid { top: 800, bottom: 3_100, step: 500 },
  Grid { top: 1_040, bottom: 1_320, step: 70 },
  Grid { top: 1_108, bottom: 1_112, step: 1 },
]

fn expect_model_rows(rig: Rig, times: [Int], pattern: [Sample]) {
  settings = model_settings(rig.well)
  var history = model_history(rig)
  readings = times.flat_map(time => readings_at(time, pattern))
  for reading in readings {
    add(edit history, reading.time, :cuttings(reading.channel, reading.value.sent))
  }

  log = rig.log_of(readings)
  for grid in grids {
    expect rows_of(visit => scan(history, settings, grid, visit))
      == rig.interval_rows(log, grid.top, grid.bottom, grid.step)
  }
}

test "every row agrees with the model" (well: Well, steps: List<Step>, pattern: List<Sample>) {
  rig = rig_of(well, steps)
  expect_model_rows(rig, List.filled_by(rig.end() + 2, time => time), pattern)
}

test "every row agrees with the model through a long pump stop" (
  well: Well,
  steps: List<Step>,
  pattern: List<Sample>,
) {
  var rig = rig_of(well, [Step.steady(4), :steady(4)] + steps.first_items(10))
  stopped = rig.stop_pumps(30_000)
  delays = [-1, 0, 1, 6_000, 9_999, 10_000, 10_001, 10_002, 16_000, 16_001, 20_001, 30_000]
  expect_model_rows(rig, delays.map(delay => stopped + delay), pattern)
}

// There's a step for each row, and for each reading or frame that's looked at.
fn steps_taken(history: History, settings: Settings, grid: Grid) -> Int {
  var steps = 0
  scan(history, settings, grid, _ => { steps += 1 })
  steps
}

test "a pump stop's unassigned readings are passed over, whatever their reason" (
  well: Well,
  steps: List<Step>,
  does_bit_report_later: Bool,
) {
  settings = model_settings(well)
  var rig = rig_of(well, steps)
  stopped = rig.stop_pumps(200_000)
  if does_bit_report_later { rig.bits.push((stopped + 100_000, 1_500)) }
  var history = model_history(rig)

  usual = grids.map(grid => steps_taken(history, settings, grid))
  for time in stopped..=stopped + 200_000 by 1_000 {
    _ = merge.find_cut(history, settings, time) catch _ {
      add(edit history, time, :cuttings("gas", "1"))
    }
  }

  for at, grid in grids {
    expect steps_taken(history, settings, grid) <= usual[at] + 20
  }
}

type StrokesAMinute = Int where 7 <= it <= 240
type FramePeriod = Int where 200 <= it <= 5_000
type Second = Int where 40 <= it < 100

test "no peak is missed while the pumps run, however often the counter reports" (
  rate: StrokesAMinute,
  period: FramePeriod,
  peak: Second,
) {
  var history = history_of([(0, 100), (200, 101)], [])
  for time in 0..110_000 by period { add(edit history, time, :strokes(time * rate / 60_000)) }
  for second in 40..100 {
    add(edit history, 1_000 * second, :cuttings("gas", if second == peak { "61" } else { "1" }))
  }

  metre = Grid { top: 100_000, bottom: 101_000, step: 1_000 }
  settings = settings_of("0,2\n200,2")
  expect rows_of(visit => scan(history, settings, metre, visit))[1..]
    == ["100.000 101.000 NUMBERS gas 60 1 2 61"]
}

test "an interval that's done never changes, whichever sensor is slow or tolerance is set" (
  well: Well,
  steps: List<Step>,
  pattern: List<Sample>,
) {
  (settings, grid) = (model_settings(well), Grid { top: 800, bottom: 2_500, step: 100 })
  var rig = Rig { well }, history = History(), settled = List<Text>()
  for at, step in steps.first_items(max_steps) {
    rig.apply(step)
    catch_up(edit history, rig)
    for time in 3 * at..3 * at + 3 {
      for reading in readings_at(time, pattern) {
        add(edit history, time, :cuttings(reading.channel, reading.value.sent))
      }
    }

    rows = rows_of(visit => scan(history, settings, grid, visit))
    expect rows.first_items(settled.size) == settled
    expect settled.size == rows.size or rows[settled.size].contains("DRILLED")
    settled = copy rows[..rows.find_where(row => row.ends_with("open")) else rows.size]
  }
}
