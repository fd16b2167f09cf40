// Answers a geologist's queries.
import ./history { History }
import ./units { metres }

pub fn status(history: History) -> Text {
  var reply = "STATUS hole={metres(history.hole_depth())} readings={history.readings.size()}"
  if history.latest_position() is some((time, position)) {
    reply.add(" bit={metres(position.bit)} depth_time={time}")
  }

  if history.latest_counter() is some((time, counter)) {
    reply.add(" strokes={counter.strokes} strokes_time={time}")
  }

  reply + "\n"
}
