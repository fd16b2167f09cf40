import ./model { Value }

fn rows_of(readings: [(Text, Text)]) -> List<Text> {
  var tally = Tally(), rows = List<Text>()
  for (channel, value) in readings { tally.add(channel, value) }
  tally.list("1 2", row => {
    if row is some(text) { rows.push(text.trim_end()) }
  })

  rows
}

test "channels are in byte order, each with its numbers and then its commonest words" {
  readings: List<(Text, Text)> = [
    ("a", "y"),
    ("a", "z"),
    ("a", "2"),
    ("a", "Z"),
    ("a", "z"),
    ("B", "z"),
    ("a", "1"),
  ]
  expect rows_of(readings) == [
    "1 2 WORD B 1 z",
    "1 2 NUMBERS a 2 1 1.5 2",
    "1 2 WORD a 2 z",
    "1 2 WORD a 1 Z",
    "1 2 WORD a 1 y",
  ]
}

test "a tally agrees with the model" (drawn: List<(Bool, Value)>) {
  readings = drawn.map(it => (if it.0 { "gas" } else { "Rock" }, it.1))
  expect rows_of(readings.map(it => (copy it.0, copy it.1.sent)))
    == model.summary_rows("1 2", readings)
}
