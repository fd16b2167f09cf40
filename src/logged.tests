import ./model { Step, Well }
import ./rig {
  add, drilling, history_of, lag_of_100, model_history, model_settings, pumping, rig_of,
  settings_of,
}

test "a trip, a gap, a slow sensor or a depth outside the table is passed over in one step" {
  trip: List<(Int, Int)> = [
    (0, 1000),
    (200, 1020),
    (210, 900),
    (700, 900),
    (710, 1020),
    (1000, 1040),
  ]
  (bits, counts, rows, expected): (List<(Int, Int)>, List<(Int, Int)>, Str, Int?) = match each(
    0..8
  ) {
    0 => (drilling, pumping, lag_of_100, 400_000)
    1 => (trip, pumping, lag_of_100, 800_001)
    2 => ([(0, 1000), (1001, 1100)], pumping + [(2000, 2000)], lag_of_100, 1_101_000)
    3 => (drilling, [(0, 0), (1001, 1001)], lag_of_100, 1_001_000)
    4 => (drilling, pumping, "1050,100\n1100,100", 600_000)
    5 => (drilling, pumping, "0,100\n1029,100", none)
    6 => ([(0, 1000), (200, 1020)], pumping, lag_of_100, none)
    else => (drilling, [(0, 0), (399, 399)], lag_of_100, none)
  }

  expect end_of_obstacle(history_of(bits, counts), settings_of(rows, 1000s), 400_000) == expected
}

test "readings from before either sensor began are passed over in one step" {
  history = match each(0..2) {
    0 => history_of([(300, 1000), (900, 1060)], pumping)
    else => history_of(drilling, [(300, 7000), (900, 7600)])
  }

  expect end_of_obstacle(history, settings_of(lag_of_100), 5_000) == 300_000
}

test "a pump stop ends when the count moves, is reset, or is last heard of" {
  (next, expected) = each(((910, 210), 900_001), ((910, 0), 900_001), ((910, 200), 910_000))
  history = history_of(drilling, [(0, 0), (200, 200), (900, 200), next])
  expect end_of_stop(history, settings_of(lag_of_100), each(200_000, 500_000)) == expected
  expect end_of_stop(history, settings_of(lag_of_100), 100_000) == 100_000
}

test "a bit that's off bottom is passed over only until the tolerance changes" {
  var history = history_of([(0, 1000), (200, 1020), (210, 1019), (500, 1019)], [(0, 0), (500, 500)])
  history.set_tolerance(1_000)
  add(edit history, 1_000_000, :depth(1_019_000))
  add(edit history, 1_000_000, :strokes(1000))
  settings = settings_of(lag_of_100)
  expect find_cut(history, settings, 600_000) fails :off_bottom
  expect find_cut(history, settings, 601_000).depth == 1_020_000
  expect end_of_obstacle(history, settings, 400_000) == 600_001
}

test "no logged reading is passed over" (well: Well, steps: List<Step>) {
  rig = rig_of(well, steps)
  (history, settings) = (model_history(rig), model_settings(well))
  var next_logged: Int? = none
  for time in reverse 0..=rig.end() + 1 {
    if rig.outcome(time) is :logged(_, _) { next_logged = time }
    end = end_of_obstacle(history, settings, time)
    chance = next_chance(history, settings, time)
    latest = next_logged else continue
    expect end is some(found) and time <= found <= latest
    if time < latest { expect chance is some(found) and time <= found <= latest }
  }
}
