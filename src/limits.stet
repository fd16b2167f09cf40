// How fast the rig can really work. A frame is judged by these once, as it arrives, so they're kept
// apart from the merge's settings, and changing them can't change the log.

pub type Rate = Int where 1 <= it <= 1_000_000

// None is no limit.
pub data Limits {
  pump_rate: Rate? = none,   // strokes a minute, for all the pumps
  drill_rate: Rate? = none,  // metres an hour
}

// Whether the count rose by over 10 strokes more than the pumps can make in `ms`.
pub spec fn Limits.is_jump(self, rise: Int, ms: Int) -> Bool {
  @pump_rate is some(rate) and 60_000 * (rise - 10) > rate * ms
}
