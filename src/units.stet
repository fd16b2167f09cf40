// The quantities that sensors report. Each range is far beyond any real rig, and is checked once,
// where the number comes in.

pub const max_time = 100_000_000_000_000

// Milliseconds since 1970, by the sensor's clock.
pub type Time = Int where 0 <= it <= max_time

// Millimetres below the rig floor.
pub type Depth = Int where 0 <= it <= 100_000_000

// How many millimetres above the hole's depth the bit may be, and still be on bottom.
pub type Tolerance = Int where 0 <= it <= 2_000

pub type Strokes = Int where 0 <= it <= 1_000_000_000_000

// Between two frames, or two rows of the lag table, strokes are counted in thousandths.
pub type Millistrokes = Int where 0 <= it <= 1_000_000_000_000_000

// What a cuttings reading measures, such as `gas`, and what it found, such as `12.5` or `shale`.
pub type Word = Text where 1 <= it.size <= 64 and it.bytes.all(c => c is '!'..='~' and c != '*')

pub type Metres = Decimal(3)

pub fn parse_time(text: Str) -> Time? { Time.of(try text.parse_digits(10)) }

pub fn parse_strokes(text: Str) -> Strokes? { Strokes.of(try text.parse_digits(10)) }

// Reads metres, with up to three decimal places.
pub fn parse_depth(text: Str) -> Depth? { Depth.of((try Metres.read(text)).units) }

pub fn millistrokes(strokes: Strokes) -> Millistrokes { strokes * 1_000 }

pub fn metres(depth: Depth) -> Metres { Metres.units(depth) }

expect parse_depth(each("1250.5", "1.2505e3")) == 1_250_500
expect parse_depth(each("-0.001", "100000.001", "1.0005", "deep", "")) is none
expect parse_time(each("-1", "1.5", "100000000000001", "99999999999999999999", "")) is none
