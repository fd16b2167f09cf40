fn rewritten(value: Str) -> Text { text(parse(value) else return "a word") }

test rewritten {
  "2"                                => "2"
  "100"                              => "100"
  "010.0"                            => "10"
  "0.50"                             => "0.5"
  "-0"                               => "0"
  "-0.0000004"                       => "0"
  "-0.0000005"                       => "-0.000001"
  "0.0000005"                        => "0.000001"
  "1.000000499999999999999999999999" => "1"
  "999999999999.999999"              => "999999999999.999999"
  "-999999999999.9999995"            => "-1000000000000"
}

test "anything else is a word" {
  value = each(
    "-",
    ".",
    ".5",
    "-.5",
    "5.",
    "+5",
    "--5",
    "1e3",
    "1_0",
    "1,5",
    "1.2.3",
    "1.-2",
    "1.00000000x",
    "0000000000001",
    "n/a",
  )
  expect parse(value) is none
}

fn summary_of(values: [Text]) -> Text {
  numbers = values.filter_map(value => parse(value))
  var summary = Summary(numbers[0])
  for number in numbers[1..] { summary.add(number) }
  "{summary.count} {text(summary.least)} {text(summary.mean())} {text(summary.greatest)}"
}

test "the mean is of the rounded numbers, with halves away from zero" {
  expect summary_of(["0.0000005", "0"]) == "2 0 0.000001 0.000001"
  expect summary_of(["-0.0000005", "0"]) == "2 -0.000001 -0.000001 0"
  expect summary_of(["0", "-0.000001", "0"]) == "3 -0.000001 0 0"
}

test "the largest numbers add up exactly" {
  value = each("999999999999.999999", "-999999999999.999999")
  expect summary_of(List.filled_by(1_000, _ => "{value}")) == "1000 {value} {value} {value}"
}
