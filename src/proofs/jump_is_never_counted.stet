// Proves that strokes are never counted across a rise that broke the pump limit. None of this is
// built into the server.
import ../history { History }
import ../limits { Limits }
import ../moments
import ../timeline { row_after, row_before }
import ../units { Time }

// **Strokes are never counted across a jump,** whatever frames or limits come afterwards. The frame
// at `jump` arrived in the change from `before` to `after`.
pub proof fn jump_is_never_counted(
  before: History,
  after: History,
  later: History,
  limits: Limits,
  jump: Time,
  start: Time,
  end: Time,
) {
  require after.keeps_limits_since(before, limits) and later.keeps_frames_of(after)
  require before.strokes.row(jump) is none and after.strokes.row(jump) is not none

  previous = row_before(after.strokes, jump - 1)
  rise = moments.sent_count(after, jump) - moments.sent_count(after, previous)
  claim if previous >= 0
      and limits.is_jump(rise, jump - previous)
      and start < jump
      and previous < end {
    not moments.is_counted(later, start, end)
  }

  last = row_after(later.strokes, end)
  if later.counting_since(last) <= jump <= last { moments.same_run(later, jump, last) }
}
