// The user's table of how many strokes it takes to lift cuttings from each depth.
import csv
import ./linear { Point, interpolate, on_line }
import ./units { Depth, Millistrokes, Strokes, millistrokes }

pub data Row { depth: Depth, strokes: Strokes }

// The lag never falls, so cuttings surface in the order that they were cut.
pub type LagTable { rows: List<Row> }
  where rows.size >= 2 and every i in 1..rows.size { may_follow(rows[i - 1], rows[i]) }

fn may_follow(above: Row, below: Row) -> Bool {
  above.depth < below.depth and above.strokes <= below.strokes
}

pub type TableError = too_short | out_of_range(row: Int) | out_of_order(row: Int)

TableError is Shown {
  fn text(self) -> LogLine {
    match self {
      :too_short => "the lag table needs at least two rows"
      :out_of_range(row) => "the depth in row {row} of the lag table is out of range"
      :out_of_order(row) =>
        "row {row} of the lag table must be deeper than the one before, and need no fewer strokes"
    }
  }
}

pub fn LagTable.new(take rows: List<Row>) -> LagTable {
  if rows.size < 2 { fail TableError.too_short }
  for i in 1..rows.size {
    if not may_follow(rows[i - 1], rows[i]) { fail TableError.out_of_order(i + 1) }
  }

  LagTable { rows }
}

data CsvRow { depth: units.Metres, strokes: Strokes }
CsvRow is csv.Csv

pub fn parse(text: Str) -> LagTable {
  var rows = List<Row>()
  for at, row in csv.decode<CsvRow>(text, ',', csv.RecordOptions { trim_cells: true }) {
    depth = Depth.of(row.depth.units) else fail TableError.out_of_range(at + 1)
    rows.push(Row { depth, strokes: row.strokes })
  }

  LagTable(rows)
}

pub fn LagTable.top(self) -> Depth {
  claim @spans(result) and every row in @rows { result <= row.depth }

  @rows[0].depth
}

pub fn LagTable.covers(self, depth: Depth) -> Bool {
  claim result == @spans(depth)

  @rows[0].depth <= depth <= @rows[@rows.size - 1].depth
}

// Beyond the table, this is the lag of its nearest end. That lets a search pass over such depths,
// but nothing may be logged at one.
pub fn LagTable.lag_at(self, depth: Depth) -> Millistrokes {
  claim result == @lag_for(depth)

  // At a row's depth it's that row's lag, and between two rows it's on the line that joins them.
  claim every row in @rows {
    if row.depth == depth { result == 1_000 * row.strokes }
  }

  claim every i in 1..@rows.size {
    if @rows[i - 1].depth < depth < @rows[i].depth {
      result == interpolate(@rows[i - 1].point(), @rows[i].point(), depth)
    }
  }

  below = @rows.partition_point(row => row.depth <= depth)
  if below == 0 { return @rows[0].point().y }
  if below == @rows.size { return @rows[below - 1].point().y }
  interpolate(@rows[below - 1].point(), @rows[below].point(), depth)
}

// The lag in thousandths of a stroke, for claims. It's on the line between the nearest rows.
pub spec fn LagTable.lag_for(self, depth: Int) -> Int {
  opaque

  at = @rows.find_where(row => row.depth > depth) else return 1_000 * @rows[@rows.size - 1].strokes
  if at == 0 { return 1_000 * @rows[0].strokes }
  (above, below) = (@rows[at - 1], @rows[at])
  on_line(above.depth, 1_000 * above.strokes, below.depth, 1_000 * below.strokes, depth)
}

// Deeper rock never needs fewer strokes.
pub proof fn lag_never_falls(lags: LagTable, upper: Int, lower: Int) {
  claim if upper <= lower { 0 <= lags.lag_for(upper) <= lags.lag_for(lower) }

  spec rows = lags.rows
  prove every i in 0..rows.size {
    every j in i..rows.size {
      rows[i].depth <= rows[j].depth and rows[i].strokes <= rows[j].strokes
    }
  }

  if rows.find_where(row => row.depth > upper) is some(at) and at > 0 {
    (above, below) = (rows[at - 1], rows[at])
    linear.line_joins_its_ends(
      above.depth,
      1_000 * above.strokes,
      below.depth,
      1_000 * below.strokes,
      upper,
    )
    linear.rising_line_never_falls(
      above.depth,
      1_000 * above.strokes,
      below.depth,
      1_000 * below.strokes,
      upper,
      lower,
    )
  }

  if rows.find_where(row => row.depth > lower) is some(at) and at > 0 {
    (above, below) = (rows[at - 1], rows[at])
    linear.line_joins_its_ends(
      above.depth,
      1_000 * above.strokes,
      below.depth,
      1_000 * below.strokes,
      lower,
    )
  }
}

// Whether the table has a row at or above `depth`, and one at or below it.
pub spec fn LagTable.spans(self, depth: Int) -> Bool {
  @rows.any(row => row.depth <= depth) and @rows.any(row => row.depth >= depth)
}

fn Row.point(self) -> Point { Point { x: @depth, y: millistrokes(@strokes) } }
