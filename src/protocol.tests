import crc

fn framed(body: [u8]) -> List<u8> { concat([body, "*{Int(crc.crc32(0, body)).hex(8)}"]) }

const bodies: List<Text> = ["DEPTH 1700 1250.5", "STROKES 1700 42", "CUTTINGS 1700 gas 1.5"]

test "each kind of frame is read" {
  measurements: List<Measurement> = [:depth(1_250_500), :strokes(42), :cuttings("gas", "1.5")]
  at = each(0..3)
  expect parse(framed(bodies[at])) == :frame(Frame { time: 1700, measurement: measurements[at] })
}

test "an intact frame with a bad field is invalid" {
  body = each(
    "",
    "DEPTH 1",
    "DEPTH 1 2 3",
    "DEPTH -1 2",
    "STROKES 1 1.5",
    "STROKES 1 1000000000001",
    "CUTTINGS 1 gas {"9".repeat(65)}",
    "CUTTINGS 1 gas \u{1b}[2J",
    "TORQUE 1 2",
  )
  expect parse(framed(body)) == :invalid
}

test "no byte that's changed, added or lost makes a different frame, and nor does a split" {
  line = framed(bodies[each(0..3)])
  for at in 0..line.size {
    (before, after) = (line[..at], line[at..])
    var damaged: List<List<u8>> = [copy before, copy after, concat([before, after[1..]])]
    for byte in 0..256 {
      damaged.push(concat([before, [u8(byte)], after]))
      damaged.push(concat([before, [u8(byte)], after[1..]]))
    }

    for bytes in damaged {
      expect parse(bytes) == :garbled or parse(bytes) == parse(line)
    }
  }
}

test "a query with a * is garbled, unless its checksum is right" {
  query = each("STATUS", "LOG", "LOG 1 2", "UNASSIGNED", "UNASSIGNED 1 2", "INTERVALS 1 2 1")
  expect parse(query + each("*", " *", " * 3", "*00000000")) == :garbled
  expect parse(framed(query)) == :invalid
}

test "noise is never a frame" (noise: List<u8>) { expect parse(noise) is not :frame(_) }
