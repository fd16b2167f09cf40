// Straight-line interpolation, in whole numbers.

pub type Coordinate = Int where 0 <= it <= 1_000_000_000_000_000
pub data Point { x: Coordinate, y: Coordinate }

// The y at `x` on the line between two points, rounded down. The points may be the same.
pub fn interpolate(left: Point, right: Point, x: Coordinate) -> Coordinate {
  require left.x <= x <= right.x

  claim min(left.y, right.y) <= result <= max(left.y, right.y)
  claim if x == left.x { result == left.y }
  claim if x > left.x {
    0
      <= (right.y - left.y) * (x - left.x) - (result - left.y) * (right.x - left.x)
      < right.x - left.x
  }

  if x == left.x { return left.y }
  rise = (right.y - left.y).mul_div(x - left.x, right.x - left.x, :floor)
    else panic("part of the rise is no larger than all of it")
  left.y + rise
}

expect interpolate(Point { x: 10, y: 100 }, Point { x: 13, y: 200 }, 11) == 133
expect interpolate(Point { x: 10, y: 200 }, Point { x: 13, y: 100 }, 11) == 166
