// How fast the rig can really work. A frame is judged by these once, as it arrives, so they're kept
// apart from the merge's settings, and changing them can't change the log.
import ./units { Strokes, Time, Tolerance }

const spare_strokes = 10
const least_spare_millimetres = 100

pub type Rate = Int where 1 <= it <= 1_000_000

// None is no limit.
pub data Limits {
  pump_rate: Rate? = none,   // strokes a minute, for all the pumps
  drill_rate: Rate? = none,  // metres an hour
}

// Whether the count rose by over 10 strokes more than the pumps can make in `ms`.
pub spec fn Limits.is_jump(self, rise: Int, ms: Int) -> Bool {
  @pump_rate is some(rate) and 60_000 * (rise - 10) > rate * ms
}

// Whether the hole grew by more than can be drilled in `ms`, plus the greater of 0.1 m and the
// bottom tolerance.
pub spec fn Limits.is_plunge(self, millimetres: Int, ms: Int, tolerance: Int) -> Bool {
  @drill_rate is some(rate) and 3_600_000 * (millimetres - max(100, tolerance)) > 1_000 * rate * ms
}

pub fn Limits.allows_pumping(self, rise: Strokes, ms: Time) -> Bool {
  claim result == not @is_jump(rise, ms)

  is_within(@pump_rate, rise - spare_strokes, ms, ms_each: 60_000)
}

// `millimetres` is how far the bit is below the old bottom, so it's negative inside the hole.
pub fn Limits.allows_drilling(self, millimetres: Int, ms: Time, tolerance: Tolerance) -> Bool {
  claim result == not @is_plunge(millimetres, ms, tolerance)

  // Heave can carry the bit down by as much as the tolerance, on top of what's drilled.
  spare = max(tolerance, least_spare_millimetres)
  is_within(@drill_rate, millimetres - spare, ms, ms_each: 3_600)
}

// Whether there's time for `amount` at `rate`, if a rate of 1 takes `ms_each` for each unit.
fn is_within(rate: Rate?, amount: Int, ms: Time, ms_each: Int) -> Bool {
  i128(amount) * ms_each <= i128(rate else return true) * ms
}

expect Limits { pump_rate: 1 }.allows_pumping(11, 60_000)
expect not Limits { pump_rate: 1 }.allows_pumping(11, 59_999)
expect Limits { pump_rate: 1_000_000 }.allows_pumping(1_000_000_000_000, units.max_time)
expect Limits { drill_rate: 1 }.allows_drilling(101, 3_600, each(0, 100))
expect not Limits { drill_rate: 1 }.allows_drilling(101, 3_599, each(0, 100))
expect Limits { drill_rate: 1 }.allows_drilling(2_001, 3_600, 2_000)
expect not Limits { drill_rate: 1 }.allows_drilling(2_001, 3_599, 2_000)
expect Limits { drill_rate: 1_000_000 }.allows_drilling(100_000_000, units.max_time, 0)
