// A frame ends with `*` and the CRC-32 of all that came before, as eight hex digits.
import crc

const trailer_size = 9

// Returns the frame without its checksum, or none if that's missing or wrong.
pub fn verified_body(line: [u8]) -> [u8]? {
  if line.size < trailer_size { return none }
  end = line.size - trailer_size
  if line[end] != '*' { return none }
  stated = try line[end + 1..].parse_digits(16)
  if stated == u64(crc.crc32(0, line[..end])) { line[..end] } else { none }
}

// This is the CRC-32's published check value.
expect verified_body(each("123456789*cbf43926", "123456789*CBF43926")) == some("123456789".bytes)
expect verified_body(each("123456780*cbf43926", "123456789 cbf43926", "123456789", "")) is none
