// Parses a line into a request. README.md describes the protocol.
import ./checksum
import ./units { Depth, Strokes, Time, Word, parse_depth, parse_strokes, parse_time }

pub type Measurement = depth(Depth) | strokes(Strokes) | cuttings(channel: Word, value: Word)
pub data Frame { time: Time, measurement: Measurement }

pub type Request =
  | frame(Frame)
  | status
  | garbled  // It's neither a query nor a frame with the right checksum.
  | invalid  // It arrived intact, but a field is missing, malformed or out of range.

pub fn parse(line: [u8]) -> Request {
  if line.trim() == "STATUS" { return :status }
  body = checksum.verified_body(line) else return :garbled
  :frame(parse_frame(body) else return :invalid)
}

fn parse_frame(body: [u8]) -> Frame? {
  match (try body.utf8()).words().list() {
    ["DEPTH", time, bit] => Frame {
      time: try parse_time(time),
      measurement: :depth(try parse_depth(bit)),
    }
    ["STROKES", time, count] => Frame {
      time: try parse_time(time),
      measurement: :strokes(try parse_strokes(count)),
    }
    ["CUTTINGS", time, channel, value] => Frame {
      time: try parse_time(time),
      measurement: :cuttings(try Word.of(channel), try Word.of(value)),
    }
    else => none
  }
}

// A reply names its frame, because a damaged line ending makes counting replies unreliable.
pub fn Frame.label(self) -> Text {
  match @measurement {
    :depth(_) => "DEPTH {@time}"
    :strokes(_) => "STROKES {@time}"
    :cuttings(channel, _) => "CUTTINGS {@time} {channel}"
  }
}
