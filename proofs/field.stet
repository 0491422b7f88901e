// Why a raw value comes back from the low bits of its two's complement.

part of field

spec fn low_bits(bits: u64, length: Int) -> u64 {
  require 1 <= length <= 64

  bits & (u64.max_value() >> (64 - length))
}

proof fn keeps_low_bits(loaded: u64, bits: u64, length: Int) {
  require 1 <= length <= 64
  require every index in 0..64 {
    has_bit(loaded, index) == (index < length and has_bit(bits, index))
  }

  claim loaded == low_bits(bits, length) by bits
}

proof fn low_bits_are_enough(field: Field, raw: i128) {
  require field.width().fits(raw)
  claim field.from_bits(low_bits(u64.wrap(raw), field.placement.length)) == raw
}

proof fn loads_fit(field: Field, loaded: u64) {
  require every index in 0..64 { index < field.placement.length or not has_bit(loaded, index) }
  claim field.width().fits(field.from_bits(loaded))

  keeps_low_bits(loaded, loaded, field.placement.length)
}

pub proof fn ignores_other_bits(field: Field, before: [u8], after: [u8]) {
  spec placement = field.placement

  require before.size == field.frame_size, after.size == field.frame_size
  require every index in 0..placement.length {
    plain.is_set(before, placement.position(index))
      == plain.is_set(after, placement.position(index))
  }

  claim field.load(before) == field.load(after)

  // Without this step, the proof takes a long search.
  same_bits_are_equal(plain.load(placement, before), plain.load(placement, after))
}

proof fn same_bits_are_equal(a: u64, b: u64) {
  require every index in 0..64 { has_bit(a, index) == has_bit(b, index) }
  claim a == b by bits
}

// A bit of the frame is outside the window, or is one of its word's bits, and then it's the
// signal's if it's under the mask.
proof fn locates_bit(window: Window, placement: Placement, bit: Int) {
  spec byte = bit / 8 - window.at
  spec k = 8 * (if window.is_big { window.size - 1 - byte } else { byte }) + bit % 8

  require window.shows(placement), bit >= 0

  claim if 0 <= byte < window.size {
    0 <= k < 8 * window.size
      and window.frame_bit(k) == bit
      and (placement.covers(bit) or not has_bit(window.mask, k - window.shift))
  }

  prove if 0 <= byte < window.size and 0 <= k - window.shift < placement.length {
    placement.position(k - window.shift) == bit
  }
}
