// Answers a geologist's queries.
import ./history { History }
import ./merge { Settings }
import ./protocol { Listing }
import ./units { Time, metres }

pub fn status(history: History) -> Text {
  var reply = "STATUS hole={metres(history.hole_depth())} readings={history.readings.size()}"
  if history.latest_position() is some((time, position)) {
    reply.add(" bit={metres(position.bit)} depth_time={time}")
  }

  if history.latest_counter() is some((time, counter)) {
    reply.add(" strokes={counter.strokes} strokes_time={time}")
  }

  reply + "\n"
}

// Calls `visit` for each reading that might be in the listing, with its row if it is. The rows come
// in order of time, which for the log is also the order of depth.
pub fn scan<E>(history: History, settings: Settings, listing: Listing, visit: fn(Text?) fails E) {
  (start, end) = match listing {
    :log(top, bottom) => merge.surfacing_times(history, settings.lags, top, bottom)
    :unassigned(start, end) => (start, end)
  }

  for reading in history.readings.all().from(start).through(end) {
    (time, channel) = reading.key()
    visit(row(history, settings, listing, time, "{channel} {reading.value()}"))
  }
}

fn row(history: History, settings: Settings, listing: Listing, time: Time, reading: Str) -> Text? {
  cut = merge.find_cut(history, settings, time) catch reason {
    return if listing is :unassigned(_, _) { "{time} {reading} {reason.name}\n" } else { none }
  }

  if listing is :log(top, bottom) and top <= cut.depth <= bottom {
    "{metres(cut.depth)} {reading} {cut.time} {time}\n"
  } else {
    none
  }
}
