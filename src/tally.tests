import ./model { Value }
import ./rig { rows_of }

fn tally_of(readings: [(Text, Text)]) -> Tally {
  var tally = Tally()
  for (channel, value) in readings { tally.add(channel, value) }
  tally
}

test "channels are in byte order, each with its numbers and then its commonest words" {
  readings: List<(Text, Text)> = [
    ("a", "y"),
    ("a", "z"),
    ("a", "2"),
    ("a", "Z"),
    ("a", "z"),
    ("B", "z"),
    ("a", "1"),
  ]
  expect rows_of(visit => tally_of(readings).list("1 2", visit)) == [
    "1 2 WORD B 1 z",
    "1 2 NUMBERS a 2 1 1.5 2",
    "1 2 WORD a 2 z",
    "1 2 WORD a 1 Z",
    "1 2 WORD a 1 y",
  ]
}

test "a tally agrees with the model" (drawn: List<(Bool, Value)>) {
  readings = drawn.map(it => (if it.0 { "gas" } else { "Rock" }, it.1))
  sent = readings.map(it => (copy it.0, copy it.1.sent))
  expect rows_of(visit => tally_of(sent).list("1 2", visit)) == model.summary_rows("1 2", readings)
}
