import ./model { Reading, Rig, Step, Value, Well }
import ./rig { add, catch_up, model_settings }

fn rows_of(history: History, well: Well, grid: Grid) -> List<Text> {
  var rows = List<Text>()
  scan(history, model_settings(well), grid, row => {
    if row is some(text) { rows.push(text.trim_end()) }
  })

  rows
}

// What two channels send in a millisecond. A pattern of these is repeated.
data Sample { gas: Value?, rock: Value? }

fn readings_at(time: Int, pattern: [Sample]) -> List<Reading> {
  sample = pattern.get(time % (pattern.size + 1)) else Sample { gas: :whole, rock: none }
  [("gas", sample.gas), ("Rock", sample.rock)].filter_map(it => Reading {
    time,
    channel: it.0,
    value: try it.1,
  })
}

const grids: List<Grid> = [
  Grid { top: 0, bottom: 9_000, step: 9_001 },
  Grid { top: 800, bottom: 3_100, step: 500 },
  Grid { top: 1_040, bottom: 1_320, step: 70 },
  Grid { top: 1_108, bottom: 1_112, step: 1 },
]

test "every row agrees with the model" (well: Well, steps: List<Step>, pattern: List<Sample>) {
  var rig = Rig { well }, history = History(), readings = List<Reading>()
  for step in steps.first_items(20) { rig.apply(step) }
  catch_up(edit history, rig)
  for time in 0..=rig.end() + 1 { readings += readings_at(time, pattern) }
  for reading in readings {
    add(edit history, reading.time, :cuttings(reading.channel, reading.value.sent))
  }

  log = rig.log_of(readings)
  for grid in grids {
    expect rows_of(history, well, grid) == rig.interval_rows(log, grid.top, grid.bottom, grid.step)
  }
}

test "an interval that's done never changes, whichever sensor is slow or tolerance is set" (
  well: Well,
  steps: List<Step>,
  pattern: List<Sample>,
) {
  var rig = Rig { well }, history = History(), settled = List<Text>()
  for at, step in steps.first_items(20) {
    rig.apply(step)
    catch_up(edit history, rig)
    for time in 3 * at..3 * at + 3 {
      for reading in readings_at(time, pattern) {
        add(edit history, time, :cuttings(reading.channel, reading.value.sent))
      }
    }

    rows = rows_of(history, well, Grid { top: 800, bottom: 2_500, step: 100 })
    expect rows.first_items(settled.size) == settled
    expect settled.size == rows.size or rows[settled.size].contains("DRILLED")
    settled = copy rows[..rows.find_where(row => row.ends_with("open")) else rows.size]
  }
}
