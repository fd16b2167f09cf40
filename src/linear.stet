// Straight-line interpolation, in whole numbers.

pub type Coordinate = Int where 0 <= it <= 1_000_000_000_000_000
pub data Point { x: Coordinate, y: Coordinate }

// The y at `x` on the line between two points, rounded down. The points may be the same.
pub fn interpolate(left: Point, right: Point, x: Coordinate) -> Coordinate {
  require left.x <= x <= right.x

  claim min(left.y, right.y) <= result <= max(left.y, right.y)
  claim if x == left.x { result == left.y }
  claim if x > left.x {
    0
      <= (right.y - left.y) * (x - left.x) - (result - left.y) * (right.x - left.x)
      < right.x - left.x
  }

  claim result == on_line(left.x, left.y, right.x, right.y, x)

  if x == left.x { return left.y }
  rise = (right.y - left.y).mul_div(x - left.x, right.x - left.x, :floor)
    else panic("part of the rise is no larger than all of it")
  left.y + rise
}

// The same for claims, on the line from (x0, y0) to (x1, y1).
pub spec fn on_line(x0: Int, y0: Int, x1: Int, y1: Int, x: Int) -> Int {
  opaque

  if x1 <= x0 { y0 } else { (y0 * (x1 - x) + y1 * (x - x0)).floor_div(x1 - x0) }
}

// A line stays between its ends, and passes through both.
pub proof fn line_joins_its_ends(x0: Int, y0: Int, x1: Int, y1: Int, x: Int) {
  require x0 <= x <= x1

  claim min(y0, y1) <= on_line(x0, y0, x1, y1, x) <= max(y0, y1)
  claim if x == x0 { on_line(x0, y0, x1, y1, x) == y0 }
  claim if x0 < x and x == x1 { on_line(x0, y0, x1, y1, x) == y1 }
}

// Rounding never makes a rising line dip.
pub proof fn rising_line_never_falls(x0: Int, y0: Int, x1: Int, y1: Int, a: Int, b: Int) {
  claim if y0 <= y1 and a <= b { on_line(x0, y0, x1, y1, a) <= on_line(x0, y0, x1, y1, b) }
}

expect interpolate(Point { x: 10, y: 100 }, Point { x: 13, y: 200 }, 11) == 133
expect interpolate(Point { x: 10, y: 200 }, Point { x: 13, y: 100 }, 11) == 166
