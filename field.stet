// A signal's raw value: a whole number, in two's complement if it's signed.

part proofs/field

import ./bytewise
import ./placement { Length, Placement }
import ./plain

must not panic

pub data Width { length: Length, is_signed: Bool }

// Raw values are i128s, since no narrower type holds both a signed and an unsigned 64-bit one.
pub fn Width.lowest(self) -> i128 {
  if @is_signed { -i128(u64(1) << (@length - 1)) } else { 0 }
}

pub fn Width.highest(self) -> i128 {
  all_ones = u64.max_value() >> (64 - @length)
  if @is_signed { all_ones >> 1 } else { all_ones }
}

pub fn Width.fits(self, raw: i128) -> Bool {
  spec half_span = 1 << (@length - 1)

  claim result == if @is_signed { -half_span <= raw < half_span } else { 0 <= raw < 2 * half_span }

  @lowest() <= raw <= @highest()
}

pub data Field { placement: Placement, is_signed: Bool }

pub fn Field.width(self) -> Width { Width { length: @placement.length, is_signed: @is_signed } }

pub fn Field.store(self, raw: i128, edit frame: [u8]) {
  proved require @width().fits(raw), @placement.end() <= frame.size
  claim @load(frame) == raw
  claim every bit in 0..8 * frame.size {
    @placement.covers(bit) or plain.is_set(frame, bit) == plain.is_set(old frame, bit)
  }

  bytewise.store(@placement, u64.wrap(raw), edit frame)
  proof keeps_low_bits(plain.load(@placement, frame), u64.wrap(raw), @placement.length)
  proof low_bits_are_enough(self, raw)
}

pub fn Field.load(self, frame: [u8]) -> i128 {
  proved require @placement.end() <= frame.size
  claim @width().fits(result)

  proof loads_fit(self, plain.load(@placement, frame))
  @from_bits(bytewise.load(@placement, frame))
}

inline fn Field.from_bits(self, bits: u64) -> i128 {
  if not @is_signed { return bits }
  spare = 64 - @placement.length
  Int.wrap(bits <<% spare) >> spare
}
