// How the bit's movements make the hole.
import ./units { Depth }

// Where the bit and the bottom of the hole were at one moment.
pub data Position { bit: Depth, hole: Depth } where bit <= hole

// The position after the bit moves to `bit`, in a hole that was `bottom` deep.
pub fn move_bit(bottom: Depth, bit: Depth) -> Position {
  // **Tripping** leaves the hole as it was, and **drilling** takes it as far as the bit.
  claim result.bit == bit
  claim result.hole == if bit > bottom { bit } else { bottom }

  Position { bit, hole: max(bottom, bit) }
}
