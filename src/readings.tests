import ./model { Step, Well }
import ./rig { add, model_history, model_settings, rig_of, rows_of }

test "the log has just the model's readings in each range, in order of depth" (
  well: Well,
  steps: List<Step>,
) {
  (rig, settings) = (rig_of(well, steps), model_settings(well))
  var history = model_history(rig), log = List<(Int, Text)>(), unassigned = List<Text>()
  for time in 0..=rig.end() + 1 {
    add(edit history, time, :cuttings("gas", "v{time}"))
    match rig.outcome(time) {
      :logged(cut, depth) =>
        log.push((depth, "{depth / 1000}.{(depth % 1000).zero_pad(3)} gas v{time} {cut} {time}"))
      :unassigned(reason) => unassigned.push("{time} gas v{time} {reason}")
    }
  }

  log.sort_by(it => it.0)
  for edge in log.map(it => it.0) + [2_000] {
    for (top, bottom) in [
      (0, edge - 1),
      (0, edge),
      (edge, edge),
      (edge, 9_000),
      (edge + 1, 9_000),
    ] {
      expected = log.filter(it => top <= it.0 <= bottom).map(it => it.1)
      expect rows_of(visit => scan(history, settings, :log(top, bottom), visit)) == expected
    }
  }

  // Every other reading is listed as unassigned, so none goes missing.
  expect rows_of(visit => scan(history, settings, :unassigned(0, units.max_time), visit))
    == unassigned
}
