// Why a raw value comes back from the low bits of its two's complement.

part of field

spec fn low_bits(bits: u64, length: Int) -> u64 {
  require 1 <= length <= 64

  bits & (u64.max_value() >> (64 - length))
}

proof fn keeps_low_bits(loaded: u64, bits: u64, length: Int) {
  require 1 <= length <= 64
  require every index in 0..64 {
    has_bit(loaded, index) == (index < length and has_bit(bits, index))
  }

  claim loaded == low_bits(bits, length) by bits
}

proof fn low_bits_are_enough(field: Field, raw: i128) {
  require field.width().fits(raw)
  claim field.from_bits(low_bits(u64.wrap(raw), field.placement.length)) == raw
}

proof fn loads_fit(field: Field, loaded: u64) {
  require every index in 0..64 { index < field.placement.length or not has_bit(loaded, index) }
  claim field.width().fits(field.from_bits(loaded))

  keeps_low_bits(loaded, loaded, field.placement.length)
}

pub proof fn ignores_other_bits(field: Field, before: [u8], after: [u8]) {
  spec placement = field.placement

  require placement.end() <= before.size, placement.end() <= after.size
  require every index in 0..placement.length {
    plain.is_set(before, placement.position(index))
      == plain.is_set(after, placement.position(index))
  }

  claim field.load(before) == field.load(after)

  keeps_low_bits(plain.load(placement, before), plain.load(placement, after), placement.length)
  keeps_low_bits(plain.load(placement, after), plain.load(placement, after), placement.length)
}
