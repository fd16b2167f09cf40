// Answers INTERVALS. Readings surface in order of depth, so one pass over them serves all the
// intervals, and the reading that ends an interval also shows that it's done.
part proofs/intervals

import ./drilling { Drilling }
import ./figures { counts_in, is_logged }
import ./grid { Grid, Interval }
import ./history { History }
import ./logged { Logged }
import ./meaning
import ./merge { Settings }
import ./moments { hole_at }
import ./surfacing
import ./tally { Tally }
import ./units { Time, Word, metres }

// This is one of the rules in NOTES.md: readings that share a cut count for this many milliseconds
// from their channel's earliest. That covers the wait between slow strokes, and leaves out a pump
// stop, in which a sensor measures the same mud over and over.
const max_stroke_wait = 10_000

// Calls `visit` with each row, and with none for each step that makes no row.
pub fn scan<E>(history: History, settings: Settings, grid: Grid, visit: fn(Text?) fails E) {
  // **The same readings count, whatever the step.**
  claim every key: (Time, Word) {
    if history.is_valid() and succeeds {
      (count(key: key) called) == counts_in(history, settings, grid.top, grid.bottom, key)
    }
  }

  claim before count(_, key, _) { not history.is_valid() or count(key: key) never called }

  claim before drilled_row(interval, _, is_done) {
    if history.is_valid() {
      is_done == figures.is_done(history, settings, interval.bottom)
    }
  }

  (start, _) = surfacing.times_between(history, settings.lags, grid.top, grid.bottom)
  var next = logged.first_from(history, settings, start, () => visit(none))
  for at in 0..grid.count() {
    invariant if history.is_valid() {
      is_frontier(history, settings, next, grid.top + at * grid.step)
    }

    invariant every key: (Time, Word) {
      if history.is_valid() {
        (count(key: key) called) == counts_in(
          history,
          settings,
          grid.top,
          min(grid.top + at * grid.step, grid.bottom),
          key,
        )
      }
    }

    interval = grid.interval(at)
    proof figures.intervals_add_up(history, settings, grid.top, interval.top, interval.bottom)
    readings = count_readings(history, settings, interval, edit next, () => visit(none))
    drilled = drilling.measure(history, settings, interval, () => visit(none))
    visit(drilled_row(interval, drilled, is_done: next is not none))
    readings.list(label(interval), visit)
  }
}

// Moves `next` on to the first reading that's logged at or below the interval's bottom.
fn count_readings<E>(
  history: History,
  settings: Settings,
  interval: Interval,
  edit next: Logged?,
  pause: fn() fails E,
) -> Tally {
  spec is_valid = history.is_valid()
  proved require if is_valid { is_frontier(history, settings, next, interval.top) }

  // **Just the right readings count,** each of them once.
  claim every key: (Time, Word) {
    if is_valid and succeeds {
      (count(key: key) called) == counts_in(history, settings, interval.top, interval.bottom, key)
    }
  }

  claim before count(_, key, value) {
    history.readings.row(key) == some(value)
      and (not is_valid
        or (count(key: key) never called
          and counts_in(history, settings, interval.top, interval.bottom, key)))
  }

  claim if is_valid and succeeds {
    is_frontier(history, settings, next, interval.bottom)
      and (next is not none) == figures.is_done(history, settings, interval.bottom)
  }

  var readings = Tally(), earliest = Map<Word, Logged>()
  while next is some(found) and found.cut.depth < interval.bottom {
    invariant every key: (Time, Word) {
      if is_valid {
        (count(key: key) called)
          == (is_behind(key, next)
            and counts_in(history, settings, interval.top, interval.bottom, key))
      }
    }

    invariant if is_valid {
      are_earliest(history, settings, earliest, next, interval.top)
    }

    proof if is_valid { cuts_are_sorted(history, settings, found) }
    proof if is_valid {
      repeats_are_known(history, settings, earliest, found, interval)
    }

    if found.cut.depth >= interval.top {
      count_unless_repeated(history, found, edit earliest, edit readings, pause)
    }

    pause()
    next = logged.first_from(history, settings, found.time + 1, pause)
  }

  proof if is_valid and next is some(found) { cuts_are_sorted(history, settings, found) }
  readings
}

// Counts the readings that were taken at one time, but for the repeats of a pump stop.
// `earliest` has each channel's first reading with its latest cut.
fn count_unless_repeated<E>(
  history: History,
  found: Logged,
  edit earliest: Map<Word, Logged>,
  edit readings: Tally,
  pause: fn() fails E,
) {
  claim every key: (Time, Word) {
    if succeeds {
      (count(key: key) called) == is_fresh(history, found, old earliest, key)
    }
  }

  claim before count(_, key, value) {
    is_fresh(history, found, old earliest, key)
      and history.readings.row(key) == some(value)
      and count(key: key) never called
  }

  claim every name: Word {
    if succeeds {
      earliest.get(name)
        == if history.readings.row((found.time, name)) is none {
          (old earliest).get(name)
        } else {
          some(first_with_cut(old earliest, name, found))
        }
    }
  }

  for reading in history.readings.all().from(found.time).through(found.time) {
    invariant every key: (Time, Word) {
      (count(key: key) called)
        == (is_fresh(history, found, old earliest, key) and not _rest.rows_left().has(key))
    }

    invariant every name: Word {
      earliest.get(name)
        == if history.readings.row((found.time, name)) is none
            or _rest.rows_left().has((found.time, name)) {
              (old earliest).get(name)
            } else {
              some(first_with_cut(old earliest, name, found))
            }
    }

    edit first = earliest.get_or_insert(reading.key().1, found)
    if first.cut.time != found.cut.time { first = found }
    if found.time - first.time <= max_stroke_wait {
      count(edit readings, reading.key(), reading.value())
    }

    pause()
  }
}

// A tally isn't told a reading's time, so claims name this instead.
fn count(edit readings: Tally, key: (Time, Word), value: Word) { readings.add(key.1, value) }

fn drilled_row(interval: Interval, drilled: Drilling, is_done: Bool) -> Text {
  ms = drilled.ms?.text() else "-"
  rate = drilled.rate()?.text() else "-"
  state = if is_done { "done" } else { "open" }
  "{label(interval)} DRILLED {metres(drilled.millimetres)} {ms} {rate} {state}\n"
}

fn label(interval: Interval) -> Text { "{metres(interval.top)} {metres(interval.bottom)}" }
