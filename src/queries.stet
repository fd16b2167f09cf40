// Answers a geologist's queries.
import ./history { History }
import ./intervals
import ./merge { Settings }
import ./protocol { Listing }
import ./readings
import ./units { metres }

pub fn status(history: History) -> Text {
  var reply = "STATUS hole={metres(history.hole_depth())} readings={history.readings.size()}"
  if history.latest_position() is some((time, position)) {
    reply.add(" bit={metres(position.bit)} depth_time={time}")
  }

  if history.latest_counter() is some((time, counter)) {
    reply.add(" strokes={counter.strokes} strokes_time={time}")
  }

  reply + "\n"
}

// Calls `visit` for each small step of the listing, with its row if it makes one.
pub fn scan<E>(history: History, settings: Settings, listing: Listing, visit: fn(Text?) fails E) {
  // Each listing is made by the scan whose claims say what it has.
  claim if succeeds {
    match listing {
      :readings(selection) => readings.scan(history, settings, selection, _) returned _
      :intervals(grid) => intervals.scan(history, settings, grid, _) returned _
    }
  }

  match listing {
    :readings(selection) => readings.scan(history, settings, selection, visit)
    :intervals(grid) => intervals.scan(history, settings, grid, visit)
  }
}
