// Parses a line into a request. README.md describes the protocol.
import ./checksum
import ./units { Depth, Strokes, Time, Word, parse_depth, parse_strokes, parse_time }

pub type Measurement = depth(Depth) | strokes(Strokes) | cuttings(channel: Word, value: Word)
pub data Frame { time: Time, measurement: Measurement }

// Both ends of a range are included.
pub type Listing = log(top: Depth, bottom: Depth) | unassigned(start: Time, end: Time)

pub type Request =
  | frame(Frame)
  | status
  | list(Listing)
  | garbled  // It's neither a query nor a frame with the right checksum.
  | invalid  // It's a query or an intact frame, but a field is missing, malformed or out of range.

pub fn parse(line: [u8]) -> Request {
  if checksum.verified_body(line) is some(body) {
    return :frame(parse_frame(body) else return :invalid)
  }

  // A query changes nothing, so it needs no checksum, and can be typed by hand.
  words = (line.utf8() else return :garbled).words().list()
  match words {
    ["STATUS"] => :status
    ["LOG" | "UNASSIGNED", ..] => :list(parse_listing(words) else return :invalid)
    else => :garbled
  }
}

fn parse_listing(words: [Str]) -> Listing? {
  match words {
    ["LOG", from, to] => {
      (top, bottom) = (try parse_depth(from), try parse_depth(to))
      if top <= bottom { :log(top, bottom) } else { none }
    }
    ["UNASSIGNED"] => :unassigned(0, units.max_time)
    ["UNASSIGNED", from, to] => {
      (start, end) = (try parse_time(from), try parse_time(to))
      if start <= end { :unassigned(start, end) } else { none }
    }
    else => none
  }
}

fn parse_frame(body: [u8]) -> Frame? {
  match (try body.utf8()).words().list() {
    ["DEPTH", time, bit] => Frame {
      time: try parse_time(time),
      measurement: :depth(try parse_depth(bit)),
    }
    ["STROKES", time, count] => Frame {
      time: try parse_time(time),
      measurement: :strokes(try parse_strokes(count)),
    }
    ["CUTTINGS", time, channel, value] => Frame {
      time: try parse_time(time),
      measurement: :cuttings(try Word.of(channel), try Word.of(value)),
    }
    else => none
  }
}

// A reply names its frame, because a damaged line ending makes counting replies unreliable.
pub fn Frame.label(self) -> Text {
  match @measurement {
    :depth(_) => "DEPTH {@time}"
    :strokes(_) => "STROKES {@time}"
    :cuttings(channel, _) => "CUTTINGS {@time} {channel}"
  }
}
