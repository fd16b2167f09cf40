// Lemmas that connect the walk over the depth frames with a count of milliseconds.
part of drilling

spec fn ms_on_bottom(history: History, start: Int, end: Int) -> Int {
  decreases end - start

  if end <= start { return 0 }
  ms_on_bottom(history, start, end - 1) + Int(is_on_bottom(history, end - 1))
}

proof fn ms_add_up(history: History, start: Int, middle: Int, end: Int) {
  require start <= middle <= end
  decreases end - middle

  claim ms_on_bottom(history, start, end)
    == ms_on_bottom(history, start, middle) + ms_on_bottom(history, middle, end)

  if middle < end { ms_add_up(history, start, middle, end - 1) }
}

// If the bit is on bottom just from `from` until `to`, that's the time that counts.
proof fn one_stretch(history: History, start: Int, end: Int, from: Int, to: Int) {
  require start <= from <= to
  require every time in start..end { is_on_bottom(history, time) == (from <= time < to) }
  decreases end - start

  claim ms_on_bottom(history, start, end) == max(min(to, end) - from, 0)

  if start < end { one_stretch(history, start, end - 1, from, to) }
}

// If the hole is in the interval just from `entered` until `left`, no other time counts.
proof fn one_visit(history: History, top: Int, bottom: Int, entered: Int, left: Int, end: Int) {
  require 0 <= entered <= left
  require every time in 0..end {
    is_inside(history, top, bottom, time) == (entered <= time < left)
  }

  claim ms_drilling(history, top, bottom, end) == ms_on_bottom(history, entered, min(left, end))

  if end > 0 { one_visit(history, top, bottom, entered, left, end - 1) }
}

// Whether the span's ends are depth frames, with no other between them.
spec fn are_neighbours(history: History, depths: Span<Position>) -> Bool {
  history.depths.row(depths.start) == some(depths.first)
    and history.depths.row(depths.end) == some(depths.last)
    and every time: Time {
      if depths.start < time < depths.end { history.depths.row(time) is none }
    }
}

spec fn bit_in(depths: Span<Position>, time: Int) -> Int {
  on_line(depths.start, depths.first.bit, depths.end, depths.last.bit, time)
}

proof fn moment_in_span(history: History, depths: Span<Position>, time: Time) {
  require history.is_valid()
    and are_neighbours(history, depths)
    and depths.start <= time < depths.end

  claim is_on_bottom(history, time)
    == (bit_in(depths, time) >= depths.first.hole - history.tolerance_at(time))

  silence_changes_nothing(history, time)
}

// Between two frames the bit moves one way.
proof fn bit_moves_one_way(depths: Span<Position>, early: Int, late: Int) {
  (first, last) = (depths.first.bit, depths.last.bit)
  claim if depths.start <= early <= late <= depths.end {
    first <= bit_in(depths, early) <= bit_in(depths, late) <= last
      or last <= bit_in(depths, late) <= bit_in(depths, early) <= first
  }
}
