import ./model { Step, Well }
import ./rig { add, drilling, history_of, model_history, model_settings, rig_of, settings_of }

fn drilled(history: History, top: Depth, bottom: Depth, max_gap: Duration = 60s) -> Drilling {
  measure(history, settings_of("0,20\n2000,20", max_gap), Interval { top, bottom }, () => {})
}

fn rate_text(millimetres: Depth, ms: Time?) -> Text {
  Drilling { millimetres, ms }.rate()?.text() else "-"
}

test rate_text {
  1_000, 20_201  => "178.209"
  1, 7_200_000   => "0.001"
  1, 7_200_001   => "0.000"
  100_000_000, 1 => "360000000000.000"
  0, 5           => "-"
  5, 0           => "-"
  5, none        => "-"
}

test "a trip takes nothing from a rate, however long it is" {
  back = each(21, 50, 80)
  bits: List<(Int, Int)> = [
    (0, 100),
    (10, 101),
    (20, 91),
    (back, 91),
    (back + 10, 101),
    (back + 20, 102),
  ]
  expect drilled(history_of(bits, []), 100_000, 102_000)
    == Drilling { millimetres: 2_000, ms: 20_201 }
}

test "a bit that rests on the bottom of the hole counts in the interval that begins there" {
  history = history_of([(0, 100), (10, 101), (30, 101)], [])
  expect drilled(history, 100_000, 101_000) == Drilling { millimetres: 1_000, ms: 10_000 }
  expect drilled(history, 101_000, 102_000) == Drilling { millimetres: 0, ms: 20_000 }
}

test "each millisecond between two frames goes by its own tolerance" {
  var history = history_of([(0, 101), (1, 100)], [])
  for (tolerance, until) in [(1_000, 1_007), (999, 2_000), (2_000, 2_500)] {
    history.set_tolerance(tolerance)
    add(edit history, until, :strokes(0))
  }

  history.set_tolerance(0)
  add(edit history, 9_000, :depth(100_000))
  expect drilled(history, 101_000, 102_000).ms == 101 + 7 + 500
}

test "a gap hides the time even if the bit was off bottom at both its ends" {
  history = history_of([(0, 100), (10, 101), (20, 50), (81, 50), (90, 102)], [])
  expect drilled(history, 100_000, 101_000).ms == 10_000
  expect drilled(history, 100_000, 101_001).ms is none
}

test "the greatest depth and time can be measured" {
  var history = History()
  add(edit history, 0, :depth(0))
  add(edit history, units.max_time, :depth(100_000_000))
  expect drilled(history, 0, 100_000_000, Duration.from_ms(units.max_time))
    == Drilling { millimetres: 100_000_000, ms: units.max_time }
}

test "drilling agrees with the model" (well: Well, steps: List<Step>) {
  rig = rig_of(well, steps)
  (history, settings) = (model_history(rig), model_settings(well))

  for edge in Set.of(rig.bits.map(it => it.1 + 1) + [1_000]) {
    for (top, bottom) in [(0, edge), (edge - 1, edge), (edge, edge + 69), (edge + 30, 90_000)] {
      found = measure(history, settings, Interval { top, bottom }, () => {})
      expect found.millimetres == rig.millimetres_drilled(top, bottom)
      expect found.ms == rig.ms_drilling(top, bottom)
    }
  }
}
