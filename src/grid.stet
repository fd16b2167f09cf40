// The intervals that a range of depths is divided into.
import ./units { Depth }

// It includes its top and not its bottom.
pub data Interval { top: Depth, bottom: Depth } where top < bottom

// Intervals run down from `top`, each `step` long, and the last is cut short at `bottom`.
pub data Grid { top: Depth, bottom: Depth, step: Depth } where top < bottom and step > 0

pub fn Grid.count(self) -> Int { (@bottom - @top).ceil_div(@step) }

pub fn Grid.interval(self, at: Int) -> Interval {
  require 0 <= at < @count()

  // Each begins where the one before it ended, and together they fill the range.
  claim result.top == @top + at * @step
  claim result.bottom == if at + 1 == @count() { @bottom } else { result.top + @step }

  top = @top + at * @step
  Interval { top, bottom: min(top + @step, @bottom) }
}
