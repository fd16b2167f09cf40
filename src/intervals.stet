// Answers INTERVALS. Readings surface in order of depth, so one pass over them serves all the
// intervals, and the reading that ends an interval also shows that it's done.
part proofs/intervals

import ./drilling { Drilling }
import ./figures { counts_in, is_logged }
import ./grid { Grid, Interval }
import ./history { History }
import ./logged { Logged }
import ./meaning
import ./merge { Settings }
import ./moments { hole_at }
import ./tally { Tally }
import ./units { Time, Word, metres }

// Calls `visit` with each row, and with none for each step that makes no row.
pub fn scan<E>(history: History, settings: Settings, grid: Grid, visit: fn(Text?) fails E) {
  // **The same readings count, whatever the step.**
  claim every key: (Time, Word) {
    if history.is_valid() and succeeds {
      (count(key: key) called) == counts_in(history, settings, grid.top, grid.bottom, key)
    }
  }

  claim before count(_, key, _) { not history.is_valid() or count(key: key) never called }

  claim before drilled_row(interval, _, is_done) {
    if history.is_valid() {
      is_done == figures.is_done(history, settings, interval.bottom)
    }
  }

  (start, _) = merge.surfacing_times(history, settings.lags, grid.top, grid.bottom)
  var next = logged.first_from(history, settings, start, () => visit(none))
  for at in 0..grid.count() {
    invariant if history.is_valid() {
      is_frontier(history, settings, next, grid.top + at * grid.step)
    }

    invariant every key: (Time, Word) {
      if history.is_valid() {
        (count(key: key) called) == counts_in(
          history,
          settings,
          grid.top,
          min(grid.top + at * grid.step, grid.bottom),
          key,
        )
      }
    }

    interval = grid.interval(at)
    proof figures.intervals_add_up(history, settings, grid.top, interval.top, interval.bottom)
    readings = count_readings(history, settings, interval, edit next, () => visit(none))
    drilled = drilling.measure(history, settings, interval, () => visit(none))
    visit(drilled_row(interval, drilled, is_done: next is not none))
    readings.list(label(interval), visit)
  }
}

// Moves `next` on to the first reading that's logged at or below the interval's bottom.
fn count_readings<E>(
  history: History,
  settings: Settings,
  interval: Interval,
  edit next: Logged?,
  pause: fn() fails E,
) -> Tally {
  spec is_valid = history.is_valid()
  proved require if is_valid { is_frontier(history, settings, next, interval.top) }

  // **Just the right readings count,** each of them once.
  claim every key: (Time, Word) {
    if is_valid and succeeds {
      (count(key: key) called) == counts_in(history, settings, interval.top, interval.bottom, key)
    }
  }

  claim before count(_, key, value) {
    history.readings.row(key) == some(value)
      and (not is_valid
        or (count(key: key) never called
          and counts_in(history, settings, interval.top, interval.bottom, key)))
  }

  claim if is_valid and succeeds {
    is_frontier(history, settings, next, interval.bottom)
      and (next is not none) == figures.is_done(history, settings, interval.bottom)
  }

  var readings = Tally(), latest_cuts = Map<Word, Time>()
  while next is some(found) and found.cut.depth < interval.bottom {
    invariant every key: (Time, Word) {
      if is_valid {
        (count(key: key) called)
          == (is_behind(key, next)
            and counts_in(history, settings, interval.top, interval.bottom, key))
      }
    }

    invariant if is_valid {
      are_latest(history, settings, latest_cuts, next, interval.top)
    }

    proof if is_valid { cuts_are_sorted(history, settings, found) }
    proof if is_valid {
      repeats_are_known(history, settings, latest_cuts, found, interval)
    }

    if found.cut.depth >= interval.top {
      count_unless_repeated(history, found, edit latest_cuts, edit readings, pause)
    }

    pause()
    next = logged.first_from(history, settings, found.time + 1, pause)
  }

  proof if is_valid and next is some(found) { cuts_are_sorted(history, settings, found) }
  readings
}

// Counts the readings that were taken at one time, but for those with their channel's latest cut.
// While the pumps are stopped, a sensor measures the same mud over and over.
fn count_unless_repeated<E>(
  history: History,
  found: Logged,
  edit latest_cuts: Map<Word, Time>,
  edit readings: Tally,
  pause: fn() fails E,
) {
  claim every key: (Time, Word) {
    if succeeds {
      (count(key: key) called) == is_fresh(history, found, old latest_cuts, key)
    }
  }

  claim before count(_, key, value) {
    is_fresh(history, found, old latest_cuts, key)
      and history.readings.row(key) == some(value)
      and count(key: key) never called
  }

  claim every name: Word {
    if succeeds {
      latest_cuts.get(name)
        == if history.readings.row((found.time, name)) is none {
          (old latest_cuts).get(name)
        } else {
          some(found.cut.time)
        }
    }
  }

  for reading in history.readings.all().from(found.time).through(found.time) {
    invariant every key: (Time, Word) {
      (count(key: key) called)
        == (is_fresh(history, found, old latest_cuts, key) and not _rest.rows_left().has(key))
    }

    invariant every name: Word {
      latest_cuts.get(name)
        == if history.readings.row((found.time, name)) is none
            or _rest.rows_left().has((found.time, name)) {
              (old latest_cuts).get(name)
            } else {
              some(found.cut.time)
            }
    }

    if latest_cuts.put(reading.key().1, found.cut.time) != found.cut.time {
      count(edit readings, reading.key(), reading.value())
    }

    pause()
  }
}

// A tally isn't told a reading's time, so claims name this instead.
fn count(edit readings: Tally, key: (Time, Word), value: Word) { readings.add(key.1, value) }

fn drilled_row(interval: Interval, drilled: Drilling, is_done: Bool) -> Text {
  ms = drilled.ms?.text() else "-"
  rate = drilled.rate()?.text() else "-"
  state = if is_done { "done" } else { "open" }
  "{label(interval)} DRILLED {metres(drilled.millimetres)} {ms} {rate} {state}\n"
}

fn label(interval: Interval) -> Text { "{metres(interval.top)} {metres(interval.bottom)}" }
