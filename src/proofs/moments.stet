// Lemmas about the count and the hole from one millisecond to another.
part of moments

// Until the next reset, the latest one stays the same.
pub proof fn same_run(history: History, early: Int, late: Int) {
  require history.counting_since(late) <= early <= late
  decreases late - early

  claim history.counting_since(early) == history.counting_since(late)

  if early < late { same_run(history, early, late - 1) }
}

// Strokes that can be counted from `start` to `end` can be counted on each side of `middle`.
pub proof fn part_is_counted(history: History, start: Int, middle: Int, end: Int) {
  require is_counted(history, start, end) and start <= middle <= end

  claim covers(history.strokes, middle)
  claim is_counted(history, start, middle) and is_counted(history, middle, end)
}

proof fn count_step(history: History, time: Int) {
  require is_counted(history, time, time + 1)

  claim count_at(history, time) <= count_at(history, time + 1)

  (start, end) = (row_before(history.strokes, time), row_after(history.strokes, time + 1))
  (first, last) = (1_000 * sent_count(history, start), 1_000 * sent_count(history, end))

  // Both moments are on the line between two neighbouring frames, and with no reset it can't fall.
  prove first <= last
  line_joins_its_ends(start, first, end, last, time)
  rising_line_never_falls(start, first, end, last, time, time + 1)
}

proof fn hole_step(history: History, time: Int) {
  require covers(history.depths, time) and covers(history.depths, time + 1)

  claim hole_at(history, time) <= hole_at(history, time + 1)

  (start, end) = (row_before(history.depths, time), row_after(history.depths, time + 1))
  (first, last) = (sent_bit(history, start), sent_bit(history, end))
  silence_changes_nothing(history, time)

  // A bit that's going down only gets deeper, and one that's coming up stays inside the hole.
  rising_line_never_falls(start, first, end, last, time, time + 1)
}

// ## In the forms that the searches need

pub proof fn hole_is_within_span(history: History, time: Int) {
  require covers(history.depths, time)

  (start, end) = (row_before(history.depths, time), row_after(history.depths, time))
  claim history.deepest_by(start) <= hole_at(history, time) <= history.deepest_by(end)

  silence_changes_nothing(history, time)
  silence_changes_nothing(history, end - 1)
}

pub proof fn hole_is_sorted(history: History) {
  claim every early: Time {
    every late: Time {
      if early <= late and covers(history.depths, early) and covers(history.depths, late) {
        hole_at(history, early) <= hole_at(history, late)
      }
    }
  } by {
    hole_never_shrinks(history, early, late)
  }
}

pub proof fn due_is_sorted(history: History, lags: LagTable, time: Time) {
  claim every early: Time {
    every late: Time {
      if early <= late and is_tracked(history, early, time) and is_tracked(history, late, time) {
        due_at(history, lags, early) <= due_at(history, lags, late)
      }
    }
  } by {
    later_cut_is_due_later(history, lags, early, late, time)
  }
}

// The frames around a moment have the same `since` just when there's no reset between them.
pub proof fn reset_in_span(history: History, time: Time) {
  (start, end) = (row_before(history.strokes, time), row_after(history.strokes, time))
  claim if covers(history.strokes, time) {
    (history.counting_since(start) == history.counting_since(end))
      == is_counted(history, time, time)
  }

  if history.counting_since(end) <= start <= end { same_run(history, start, end) }
}
