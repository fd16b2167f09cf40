// Answers LOG and UNASSIGNED, which have a row for each reading.
import ./history { History }
import ./meaning { is_established }
import ./merge { Cut, Settings, Unassigned }
import ./moments { hole_at }
import ./protocol { Selection }
import ./surfacing
import ./units { Time, Word, metres }

// What becomes of all the readings that are taken at one time.
type Fate = logged(Cut) | unassigned(Unassigned)

// Calls `visit` for each small step of the listing, with its row if it makes one. Readings come in
// order of time, which for the log is also the order of depth.
pub fn scan<E>(
  history: History,
  settings: Settings,
  selection: Selection,
  visit: fn(Text?) fails E,
) {
  // Every reading that belongs in the listing is given a row, and nothing else is.
  claim every key: (Time, Word) {
    if succeeds
        and history.is_valid()
        and history.readings.row(key) is not none
        and belongs(history, settings, selection, key.0) {
      row(key: key) returned some(_)
    }
  }

  claim before row(listed, key, value, fate) {
    history.readings.row(key) == some(value)
      and asks_for_time(selection, key.0)
      and (not history.is_valid()
        or (is_fate(history, settings, key.0, fate)
          and asks_for_fate(listed, fate) == belongs(history, settings, selection, key.0)))
  }

  // **Channels that are read together share one search,** which is most of a row's cost.
  claim before merge.find_cut(_, _, time) { merge.find_cut(time: time) never called }

  (start, end) = match selection {
    :log(top, bottom) => surfacing.times_between(history, settings.lags, top, bottom)
    :unassigned(start, end) => (start, end)
  }

  prove every time: Time {
    if history.is_valid() and belongs(history, settings, selection, time) { start <= time <= end }
  }

  var latest: (Time, Fate)? = none
  for reading in history.readings.all().from(start).through(end) {
    invariant every key: (Time, Word) {
      if history.is_valid()
          and history.readings.row(key) is not none
          and belongs(history, settings, selection, key.0) {
        _rest.rows_left().has(key) or row(key: key) returned some(_)
      }
    }

    invariant if history.is_valid() and latest is some((time, fate)) {
      is_fate(history, settings, time, fate)
    }

    invariant every time: Time {
      if merge.find_cut(time: time) called { latest is some((searched, _)) and time <= searched }
    }

    invariant every key: (Time, Word) {
      if _rest.rows_left().has(key) and latest is some((searched, _)) { searched <= key.0 }
    }

    time = reading.key().0
    fate = match latest {
      some((searched, known)) if searched == time => known
      else => find_fate(history, settings, time)
    }

    latest = (time, fate)
    visit(row(selection, reading.key(), reading.value(), fate))
  }
}

fn find_fate(history: History, settings: Settings, time: Time) -> Fate {
  cut = merge.find_cut(history, settings, time) catch reason { return :unassigned(reason) }
  :logged(cut)
}

fn row(selection: Selection, key: (Time, Word), value: Word, fate: Fate) -> Text? {
  claim (result is not none) == asks_for_fate(selection, fate)

  (time, channel) = key
  match (selection, fate) {
    (:log(top, bottom), :logged(cut)) if top <= cut.depth <= bottom =>
      "{metres(cut.depth)} {channel} {value} {cut.time} {time}\n"
    (:unassigned(_, _), :unassigned(reason)) => "{time} {channel} {value} {reason.name}\n"
    else => none
  }
}

// ## What the history says

// Whether a reading that's taken at `time` belongs in the listing.
spec fn belongs(history: History, settings: Settings, selection: Selection, time: Time) -> Bool {
  match selection {
    :log(top, bottom) => any cut: Time {
      is_established(history, settings, cut, time) and top <= hole_at(history, cut) <= bottom
    }
    :unassigned(start, end) => start <= time <= end
      and every cut: Time { not is_established(history, settings, cut, time) }
  }
}

// Whether that's true of a reading that's taken at `time`.
spec fn is_fate(history: History, settings: Settings, time: Time, fate: Fate) -> Bool {
  match fate {
    :logged(cut) =>
      is_established(history, settings, cut.time, time) and cut.depth == hole_at(history, cut.time)
    :unassigned(reason) => meaning.is_reason(history, settings, reason, time)
      and every cut: Time { not is_established(history, settings, cut, time) }
  }
}

// ## What the query says, whatever the history

spec fn asks_for_time(selection: Selection, time: Time) -> Bool {
  match selection {
    :log(_, _) => true
    :unassigned(start, end) => start <= time <= end
  }
}

spec fn asks_for_fate(selection: Selection, fate: Fate) -> Bool {
  match selection {
    :log(top, bottom) => fate is :logged(cut) and top <= cut.depth <= bottom
    :unassigned(_, _) => fate is :unassigned(_)
  }
}
