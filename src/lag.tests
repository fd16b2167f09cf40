test "the lag is interpolated between rows" {
  lags = parse("depth,strokes\r\n1000, 2000\r\n1500.5,3001\r\n2000,3001\r\n")
  expect lags.lag_at(1_000_000) == 2_000_000
  expect lags.lag_at(1_000_250) == 2_000_500
  expect lags.lag_at(each(1_500_500, 1_700_000, 2_000_000)) == 3_001_000
}

test "the table covers its first and last depths, and nothing beyond them" {
  lags = parse("depth,strokes\n1,10\n2,20\n")
  expect lags.covers(1_000) and lags.covers(2_000)
  expect not lags.covers(999) and not lags.covers(2_001)
}

test "a table that can't be relied on is refused" {
  expect parse("depth,strokes\n1,10\n") fails TableError.too_short
  expect parse("depth,strokes\n-1,10\n2,20\n") fails TableError.out_of_range(1)
  expect parse(
    "depth,strokes\n1,10\n{each("0,20", "1,20", "2,9")}\n"
  ) fails TableError.out_of_order(2)
  expect parse("depth,strokes\n1,-10\n2,20\n") fails csv.RecordError { .. }
}

test "the lag never falls as the hole deepens" (steps: List<(u8, u8)>, a: u16, b: u16) {
  var rows: List<Row> = [Row { depth: 5, strokes: 0 }, Row { depth: 9, strokes: 3 }]
  for (further, more) in steps {
    last = rows[rows.size - 1]
    rows.push(Row { depth: last.depth + 1 + further, strokes: last.strokes + more })
  }

  lags = LagTable(rows)
  expect lags.lag_at(min(a, b)) <= lags.lag_at(max(a, b))
}
