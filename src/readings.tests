import ./model { Rig, Step, Well }
import ./rig { add, catch_up, model_settings }

fn rows_of(history: History, well: Well, selection: Selection) -> List<Text> {
  var rows = List<Text>()
  scan(history, model_settings(well), selection, row => {
    if row is some(text) { rows.push(text) }
  })

  rows
}

test "the log has just the model's readings in each range, in order of depth" (
  well: Well,
  steps: List<Step>,
) {
  var rig = Rig { well }, history = History(), log = List<(Int, Text)>(), unassigned = List<Text>()
  for step in steps.first_items(20) { rig.apply(step) }
  catch_up(edit history, rig)
  for time in 0..=rig.end() + 1 {
    add(edit history, time, :cuttings("gas", "v{time}"))
    match rig.outcome(time) {
      :logged(cut, depth) =>
        log.push((depth, "{depth / 1000}.{(depth % 1000).zero_pad(3)} gas v{time} {cut} {time}\n"))
      :unassigned(reason) => unassigned.push("{time} gas v{time} {reason}\n")
    }
  }

  log.sort_by(it => it.0)
  for edge in log.map(it => it.0) + [2_000] {
    for (top, bottom) in [
      (0, edge - 1),
      (0, edge),
      (edge, edge),
      (edge, 9_000),
      (edge + 1, 9_000),
    ] {
      expected = log.filter(it => top <= it.0 <= bottom).map(it => it.1)
      expect rows_of(history, well, :log(top, bottom)) == expected
    }
  }

  // Every other reading is listed as unassigned, so none goes missing.
  expect rows_of(history, well, :unassigned(0, units.max_time)) == unassigned
}
