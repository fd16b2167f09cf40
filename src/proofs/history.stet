// Lemmas about what's worked out from a history's frames.
part of history

// What's worked out for a time depends only on the frames up to it.
pub proof fn past_is_fixed(a: History, b: History, end: Int) {
  claim every time in -1..=end {
    if a.initial_depth == b.initial_depth and agree_through(a.depths, b.depths, time) {
      a.deepest_by(time) == b.deepest_by(time)
    }
  }

  claim every time in -1..=end {
    if agree_through(a.strokes, b.strokes, time) {
      a.counting_since(time) == b.counting_since(time)
    }
  }

  if end >= 0 { past_is_fixed(a, b, end - 1) }
}

// Between frames, it stays as it was at the last one.
pub proof fn silence_changes_nothing(history: History, time: Int) {
  claim history.deepest_by(time) == history.deepest_by(row_before(history.depths, time))
  claim history.counting_since(time) == history.counting_since(row_before(history.strokes, time))

  if time >= 0 { silence_changes_nothing(history, time - 1) }
}
