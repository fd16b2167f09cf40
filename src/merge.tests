import ./model { Outcome, Rig, Step, Well }
import ./rig {
  add, catch_up, drilling, history_of, lag_of_100, max_steps, model_history, model_settings,
  pumping, rig_of, settings_of,
}

// Returns the depth in metres, or the reason that there's none.
fn logged(history: History, second: Int, rows: Str = lag_of_100, max_gap: Duration = 1h) -> Text {
  cut = find_cut(history, settings_of(rows, max_gap), second * 1000) catch reason {
    return match reason {
      Unassigned(why) => why.name
      else => panic("the table is valid")
    }
  }

  "{units.metres(cut.depth)}"
}

test "a reading is logged at the depth that was drilled one lag earlier" {
  history = history_of(drilling, pumping)
  expect logged(history, 99) == "before_history"
  expect logged(history, 100) == "1000.000"
  expect logged(history, 355) == "1025.500"
}

test "the lag takes longer when the pumps slow" {
  history = history_of(drilling, [(0, 0), (200, 200), (1000, 400)])
  expect logged(history, 400) == "1015.000"
  expect logged(history, 800) == "1040.000"
}

test "cuttings wait while the pumps are stopped" {
  history = history_of(
    [(0, 1000), (200, 1020), (500, 1020), (700, 1040)],
    [(0, 0), (200, 200), (500, 200), (700, 400)],
  )
  expect logged(history, each(200, 350, 500)) == "1010.000"
  expect logged(history, 550) == "1015.000"
  expect logged(history, 600) == "1020.000"
  expect logged(history, 650) == "1025.000"
}

test "the lag is the one for the depth of the cut" {
  // 1,050 m is drilled at 500 s, and needs 200 strokes.
  expect logged(history_of(drilling, pumping), 700, "1000,100\n1100,300") == "1050.000"
}

test "cuttings keep their depth through a trip, and the trip itself logs nothing" {
  bits: List<(Int, Int)> = [(0, 1000), (200, 1020), (300, 0), (400, 1020), (600, 1040)]
  history = history_of(bits, pumping)
  expect logged(history, 290) == "1019.000"
  expect logged(history, each(301, 400, 499)) == "off_bottom"
  expect logged(history, 510) == "1021.000"
}

test "a reading waits for whichever sensor is slow" {
  expect logged(history_of(drilling, []), 500) == "awaiting_strokes"
  expect logged(history_of(drilling, [(0, 0), (499, 499)]), 500) == "awaiting_strokes"
  expect logged(history_of([], pumping), 500) == "awaiting_depth"
  expect logged(history_of([(0, 1000), (400, 1040)], pumping), 500) == "awaiting_depth"
  expect logged(history_of([(0, 1000), (410, 1041)], pumping), 500) == "1040.000"
}

test "nothing is logged from before either sensor began" {
  expect logged(history_of([(300, 1000), (900, 1060)], pumping), each(200, 399)) == "before_history"
  expect logged(history_of(drilling, [(300, 7000), (900, 7600)]), each(200, 399))
    == "before_history"
}

test "strokes aren't counted across a reset" {
  history = history_of(drilling, [(0, 0), (300, 300), (310, 0), (910, 600)])
  expect logged(history, 300) == "1020.000"
  expect logged(history, each(305, 310, 409)) == "counter_reset"
  expect logged(history, 410) == "1031.000"
}

test "a counter may restart from any count" {
  history = history_of(drilling, [(0, 500), (300, 800), (310, 799), (910, 1399)])
  expect logged(history, 409) == "counter_reset"
  expect logged(history, 410) == "1031.000"
}

test "a gap in the strokes hides only the cuts and readings that fall in it" {
  history = history_of(
    [(0, 1000), (50, 1005), (100, 1010), (150, 1015)],
    [(0, 0), (50, 50), (120, 120), (180, 180), (240, 240)],
  )
  expect logged(history, 110, max_gap: 60s) == "stroke_gap"
  expect logged(history, 130, max_gap: 60s) == "1003.000"
  expect logged(history, 170, max_gap: 60s) == "stroke_gap"
  expect logged(history, 170, max_gap: 70s) == "1007.000"
}

test "a counter that's silent while the pumps are stopped leaves no gap" {
  history = history_of([(0, 1000), (60, 1006)], [(0, 0), (60, 60), (120, 120), (9000, 120)])
  expect logged(history, 5000, max_gap: 60s) == "1002.000"
}

test "a depth isn't guessed across a gap, beyond the table, or from drilling with the pumps stopped" {
  history = history_of([(0, 1000), (1001, 1100)], pumping)
  expect logged(history, 500, max_gap: 1000s) == "depth_gap"
  expect logged(history_of(drilling, pumping), each(199, 301), "1010,100\n1020,100")
    == "outside_table"
  expect logged(history_of(drilling, [(0, 0), (200, 200), (300, 200), (500, 400)]), 400)
    == "ambiguous"
}

test "a depth gap can't hide drilling with the pumps stopped" {
  // The pumps stop from 100 s to 200 s, and what was cut meanwhile all surfaces at 300 s.
  counts: List<(Int, Int)> = [(0, 0), (100, 100), (200, 100), (300, 200)]
  bits: List<(Int, Int)> = [(0, 1000), (100, 1010)]
  expect logged(history_of(bits + [(2000, 1010)], counts), 300, max_gap: 100s) == "1010.000"

  // The last metre may have been drilled at any time in the gap.
  end = each(2000, 201)
  expect logged(history_of(bits + [(end, 1011)], counts), 300, max_gap: 100s) == "depth_gap"

  // If deeper rock takes longer to rise, it didn't surface with the rest.
  expect logged(history_of(bits + [(end, 1011)], counts), 300, "1000,90\n1020,110", 100s)
    == "1010.000"

  // Here the frames before the gap already show it.
  expect logged(history_of(bits + [(150, 1011), (2000, 1012)], counts), 300, max_gap: 100s)
    == "ambiguous"
}

test "the bottom tolerance doesn't change what's ambiguous" {
  (drilled, expected) = each((100, "1000.000"), (101, "ambiguous"))
  var history = History()
  history.set_tolerance(each(0, 2_000))
  add(edit history, 0, :depth(1_000_000))
  for time in [10_000, 200_000] { add(edit history, time, :depth(1_000_000 + drilled)) }
  for (time, count) in [(0, 0), (10_000, 0), (200_000, 190)] {
    add(edit history, time, :strokes(count))
  }

  expect logged(history, 110) == expected
}

// ## Generated rigs

fn outcome_at(history: History, settings: Settings, time: Time) -> Outcome {
  cut = find_cut(history, settings, time) catch reason { return :unassigned(reason.name) }
  :logged(cut.time, cut.depth)
}

test "the merge agrees with the model, on each depth and each reason" (
  well: Well,
  steps: List<Step>,
) {
  rig = rig_of(well, steps)
  (history, settings) = (model_history(rig), model_settings(well))
  for time in 0..=rig.end() + 1 {
    expect outcome_at(history, settings, time) == rig.outcome(time)
  }
}

test "later frames never move a reading that has stopped waiting" (well: Well, steps: List<Step>) {
  settings = model_settings(well)
  var rig = Rig { well }, history = History(), settled = Map<Int, Outcome>()
  for step in steps.first_items(max_steps) {
    rig.apply(step)
    catch_up(edit history, rig)
    for time in 0..=rig.end() + 1 {
      outcome = outcome_at(history, settings, time)
      if settled.get(time) is some(earlier) { expect outcome == earlier }
      if outcome is not :unassigned("awaiting_strokes" | "awaiting_depth") {
        settled[time] = outcome
      }
    }
  }
}
