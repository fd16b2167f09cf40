const now = Moment.epoch()

test "the hole is as deep as the bit has ever been" (initial: Depth, bits: List<Depth>) {
  var history = History {}, deepest = initial
  expect history.set_initial_depth(initial)
  for at, bit in bits {
    expect history.record(Frame { time: at, measurement: :depth(bit) }, now, Limits {}) == :saved
    if bit > deepest { deepest = bit }
    expect history.hole_depth() == deepest
  }
}

type MetresAnHour = Int where 1 <= it <= 400
type Silence = Int where 1 <= it <= 60_000

test "no true depth is refused, in any heave that's within the tolerance" (
  tolerance: Tolerance,
  rate: MetresAnHour,
  moves: List<(Silence, Tolerance)>,
) {
  var history = History {}, time = 0, level = 100_000
  history.set_tolerance(tolerance)
  for (ms, swell) in moves {
    time += ms
    level += rate * ms / 3_600
    frame = Frame { time, measurement: :depth(level + min(swell, tolerance)) }
    expect history.record(frame, Moment.from_ms(time), Limits { drill_rate: rate }) == :saved
  }
}

test "the initial depth is fixed by the first depth frame" {
  var history = History {}
  expect history.set_initial_depth(9) and history.set_initial_depth(5)
  _ = history.record_depth(1, 3, Limits {})
  expect history.set_initial_depth(5) and not history.set_initial_depth(9)
  expect history.initial_depth == 5
}

test "a change that rewrites a saved frame is refused" {
  var before = History {}
  _ = before.record_depth(1, 10, Limits {})
  _ = before.record_strokes(1, 10, Limits {})
  _ = before.record_reading(1, "gas", "10")

  var after = copy before, tx = saved_state.fake_tx("", now)
  match each(0..3) {
    0 => after.depths.put(1, Position { bit: 9, hole: 10 })
    1 => after.strokes.remove(1)
    else => after.readings.put((1, "gas"), "9")
  }

  saved_state.run_rules(before, after, edit tx)
  expect tx.broken_rule is not none
}

test "a span is the nearest frame on each side" {
  var history = History {}
  for time in [10, 20, 30] { _ = history.record_depth(time, 5, Limits {}) }
  ends = [9, 10, 11, 20, 29, 30, 31].map(
    time => history.depths_around(time).map(it => (it.start, it.end))
  )
  expect ends
    == [none, some((10, 10)), some((10, 20)), some((20, 20)), some((20, 30)), some((30, 30)), none]
}

fn tolerances(history: History, times: [Time]) -> List<Int> {
  times.map(time => history.tolerance_from(time).0)
}

test "a new tolerance begins just after the latest frame, whichever sensor sent it" {
  (depth, strokes, reading) = each((20, 5, 10), (10, 20, 5), (5, 10, 20))
  var history = History {}
  _ = history.record_depth(depth, 10, Limits {})
  _ = history.record_strokes(strokes, 10, Limits {})
  _ = history.record_reading(reading, "gas", "10")
  _ = history.record_reading(0, "rock", "shale")
  history.set_tolerance(300)
  expect tolerances(history, [0, 20, 21, units.max_time]) == [100, 100, 300, 300]
}

test "a tolerance is replaced until a frame reaches it, and then it stays" {
  var history = History {}
  history.set_tolerance(2_000)
  history.set_tolerance(0)
  _ = history.record_depth(0, 10, Limits {})
  history.set_tolerance(2_000)
  _ = history.record_strokes(0, 10, Limits {})
  history.set_tolerance(300)
  _ = history.record_depth(2, 10, Limits {})
  history.set_tolerance(100)
  expect tolerances(history, [0, 1, 2, 3]) == [0, 300, 300, 100]
}
