// A frame ends with `*` and the CRC-32 of all that came before, as eight hex digits.
import crc

const trailer_size = 9

pub spec fn is_intact(line: [u8]) -> Bool {
  line.size >= 9
    and line[line.size - 9] == '*'
    and line[line.size - 8..].parse_digits(16) is some(stated)
    and stated == crc.crc32_of(0, line[..line.size - 9])
}

// Returns the frame without its checksum, or none if that's missing or wrong.
pub fn verified_body(line: [u8]) -> [u8]? {
  claim (result is not none) == is_intact(line)
  claim if result is some(body) { body == line[..line.size - 9] }

  if line.size < trailer_size { return none }
  end = line.size - trailer_size
  if line[end] != '*' { return none }
  stated = try line[end + 1..].parse_digits(16)
  if stated == u64(crc.crc32(0, line[..end])) { line[..end] } else { none }
}

// A frame with any one byte of its body changed is always refused.
pub proof fn damage_is_caught(line: [u8], damaged: [u8], at: Size, byte: u8) {
  require at < line.size - trailer_size and byte != line[at]
  require damaged == line.with_item_at(at, byte)

  claim if verified_body(line) is not none { verified_body(damaged) is none }

  end = line.size - trailer_size
  crc.crc32_shows_change(0, line[..end], at, byte)
}

// This is the CRC-32's published check value.
expect verified_body(each("123456789*cbf43926", "123456789*CBF43926")) == some("123456789".bytes)
expect verified_body(each("123456780*cbf43926", "123456789 cbf43926", "123456789", "")) is none
