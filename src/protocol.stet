// Parses a line into a request. README.md describes the protocol.
import ./checksum
import ./grid { Grid }
import ./units { Depth, Strokes, Time, Word, parse_depth, parse_strokes, parse_time }

const max_intervals = 100_000

pub type Measurement = depth(Depth) | strokes(Strokes) | cuttings(channel: Word, value: Word)
pub data Frame { time: Time, measurement: Measurement }

// The readings that a LOG or an UNASSIGNED asks for. A range includes both ends.
pub type Selection = log(top: Depth, bottom: Depth) | unassigned(start: Time, end: Time)

pub type Listing = readings(Selection) | intervals(Grid)

pub type Request =
  | frame(Frame)
  | status
  | list(Listing)
  | garbled  // It's neither a query nor a frame with the right checksum.
  | invalid  // It's a query or an intact frame, but a field is missing, malformed or out of range.

pub fn parse(line: [u8]) -> Request {
  // A line is a frame just when its checksum is right and what that covers spells the frame.
  claim every frame: Frame {
    (result == :frame(frame)) == (checksum.is_intact(line) and spells(line[..line.size - 9], frame))
  }

  // **A query can't hide a frame** that ran into it when a line ending was damaged.
  claim if line.has('*') and not checksum.is_intact(line) { result is :garbled }

  if checksum.verified_body(line) is some(body) {
    return :frame(parse_frame(body) else return :invalid)
  }

  if line.has('*') { return :garbled }

  // A query changes nothing, so it needs no checksum, and can be typed by hand.
  words = (line.utf8() else return :garbled).words().list()
  match words {
    ["STATUS"] => :status
    ["LOG" | "UNASSIGNED" | "INTERVALS", ..] => :list(parse_listing(words) else return :invalid)
    else => :garbled
  }
}

// Whether each word of `body` gives the field of `frame` that README.md says it does.
spec fn spells(body: [u8], frame: Frame) -> Bool {
  if body.utf8() is none { return false }
  words = body.word_list()
  words.size >= 3 and words[1].parse_digits(10) == frame.time and match frame.measurement {
    :depth(bit) => words.size == 3
      and words[0] == "DEPTH"
      and words[2].utf8() is some(text)
      and units.Metres.read(text) is some(metres)
      and metres.units == bit
    :strokes(count) =>
      words.size == 3 and words[0] == "STROKES" and words[2].parse_digits(10) == count
    :cuttings(channel, value) =>
      words.size == 4 and words[0] == "CUTTINGS" and words[2] == channel and words[3] == value
  }
}

fn parse_listing(words: [Str]) -> Listing? {
  match words {
    ["LOG", from, to] => {
      (top, bottom) = (try parse_depth(from), try parse_depth(to))
      if top <= bottom { :readings(:log(top, bottom)) } else { none }
    }
    ["UNASSIGNED"] => :readings(:unassigned(0, units.max_time))
    ["UNASSIGNED", from, to] => {
      (start, end) = (try parse_time(from), try parse_time(to))
      if start <= end { :readings(:unassigned(start, end)) } else { none }
    }
    ["INTERVALS", from, to, length] => {
      (top, bottom, step) = (try parse_depth(from), try parse_depth(to), try parse_depth(length))
      if top >= bottom or step == 0 { return none }
      grid = Grid { top, bottom, step }
      if grid.count() <= max_intervals { :intervals(grid) } else { none }
    }
    else => none
  }
}

fn parse_frame(body: [u8]) -> Frame? {
  claim if result is some(frame) { spells(body, frame) }
  claim every frame: Frame {
    if spells(body, frame) { result == some(frame) }
  }

  match (try body.utf8()).words().list() {
    ["DEPTH", time, bit] => Frame {
      time: try parse_time(time),
      measurement: :depth(try parse_depth(bit)),
    }
    ["STROKES", time, count] => Frame {
      time: try parse_time(time),
      measurement: :strokes(try parse_strokes(count)),
    }
    ["CUTTINGS", time, channel, value] => Frame {
      time: try parse_time(time),
      measurement: :cuttings(try Word.of(channel), try Word.of(value)),
    }
    else => none
  }
}

// A reply names its frame, because a damaged line ending makes counting replies unreliable.
pub fn Frame.label(self) -> Text {
  match @measurement {
    :depth(_) => "DEPTH {@time}"
    :strokes(_) => "STROKES {@time}"
    :cuttings(channel, _) => "CUTTINGS {@time} {channel}"
  }
}
