// Terms and lemmas for the pass over the readings.
part of intervals

// Whether `next` is a logged reading or the end, and all those before it are above `depth`.
spec fn is_frontier(history: History, settings: Settings, next: Logged?, depth: Int) -> Bool {
  (if next is some(found) { found.is_true(history, settings) } else { true })
    and every key: (Time, Word) {
      every cut: Time {
        if is_behind(key, next) and is_logged(history, settings, key, cut) {
          hole_at(history, cut) < depth
        }
      }
    }
}

spec fn is_behind(key: (Time, Word), next: Logged?) -> Bool {
  if next is some(found) { key.0 < found.time } else { true }
}

// Earlier readings were cut no later than `found` and no deeper, and later ones the other way
// round.
proof fn cuts_are_sorted(history: History, settings: Settings, found: Logged) {
  require found.is_true(history, settings)

  claim every key: (Time, Word) {
    every cut: Time {
      if is_logged(history, settings, key, cut) {
        (key.0 > found.time or (cut <= found.cut.time and hole_at(history, cut) <= found.cut.depth))
          and (key.0 < found.time
            or (cut >= found.cut.time and hole_at(history, cut) >= found.cut.depth))
      }
    }
  } by {
    if key.0 <= found.time {
      meaning.log_is_in_order(history, settings.lags, cut, key.0, found.cut.time, found.time)
    }

    if key.0 >= found.time {
      meaning.log_is_in_order(history, settings.lags, found.cut.time, found.time, cut, key.0)
    }
  }
}

// Whether `earliest` has each channel's first reading with its latest cut, of the readings from
// `top` until `next`.
spec fn are_earliest(
  history: History,
  settings: Settings,
  earliest: Map<Word, Logged>,
  next: Logged?,
  top: Int,
) -> Bool {
  are_real = every name: Word {
    if earliest.get(name) is some(first) {
      is_behind((first.time, name), next)
        and is_logged(history, settings, (first.time, name), first.cut.time)
    }
  }

  are_real and every key: (Time, Word) {
    every cut: Time {
      if is_behind(key, next)
          and is_logged(history, settings, key, cut)
          and hole_at(history, cut) >= top {
        earliest.get(key.1) is some(first)
          and (first.cut.time > cut or (first.cut.time == cut and first.time <= key.0))
      }
    }
  }
}

// The channel's first reading that has the cut of `found`.
spec fn first_with_cut(earliest: Map<Word, Logged>, name: Word, found: Logged) -> Logged {
  if earliest.get(name) is some(first) and first.cut.time == found.cut.time { first } else { found }
}

// Whether `key` is one of the readings that were found, and soon enough after its channel's first.
spec fn is_fresh(
  history: History,
  found: Logged,
  earliest: Map<Word, Logged>,
  key: (Time, Word),
) -> Bool {
  key.0 == found.time
    and history.readings.row(key) is not none
    and found.time - first_with_cut(earliest, key.1, found).time <= max_stroke_wait
}

// Cuts come in order, so a repeat can only be of its channel's latest.
proof fn repeats_are_known(
  history: History,
  settings: Settings,
  earliest: Map<Word, Logged>,
  found: Logged,
  interval: Interval,
) {
  require found.is_true(history, settings) and found.cut.depth < interval.bottom
  require are_earliest(history, settings, earliest, found, interval.top)

  claim every key: (Time, Word) {
    if key.0 == found.time {
      counts_in(history, settings, interval.top, interval.bottom, key)
        == (found.cut.depth >= interval.top and is_fresh(history, found, earliest, key))
    }
  }

  cuts_are_sorted(history, settings, found)
}
