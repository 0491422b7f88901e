// Moves a signal into and out of a frame one bit at a time. This defines what packing means.

import ./placement { Placement }

must not panic

pub fn is_set(frame: [u8], bit: Int) -> Bool {
  require 0 <= bit < 8 * frame.size

  (frame[bit / 8] >> (bit % 8)) & 1 == 1
}

// Stores the low `placement.length` bits of `bits`.
pub fn store(placement: Placement, bits: u64, edit frame: [u8]) {
  require placement.end() <= frame.size
  claim every index in 0..placement.length {
    is_set(frame, placement.position(index)) == has_bit(bits, index)
  }

  claim every bit in 0..8 * frame.size {
    placement.covers(bit) or is_set(frame, bit) == is_set(old frame, bit)
  }

  for index in 0..placement.length {
    set_bit(edit frame, placement.position(index), (bits >> index) & 1 == 1)
  }
}

pub fn load(placement: Placement, frame: [u8]) -> u64 {
  require placement.end() <= frame.size
  claim every index in 0..64 {
    has_bit(result, index)
      == (index < placement.length and is_set(frame, placement.position(index)))
  }

  var bits = u64(0)
  for index in 0..placement.length {
    if is_set(frame, placement.position(index)) { bits |= u64(1) << index }
  }

  bits
}

fn set_bit(edit frame: [u8], bit: Int, is_one: Bool) {
  require 0 <= bit < 8 * frame.size
  claim every other in 0..8 * frame.size {
    is_set(frame, other) == if other == bit { is_one } else { is_set(old frame, other) }
  }

  mask = u8(1) << (bit % 8)
  if is_one { frame[bit / 8] |= mask } else { frame[bit / 8] &= ~mask }
}
