// A signal's raw value: a whole number, in two's complement if it's signed.

part proofs/field

import ./bytewise
import ./placement { Length, Placement }
import ./plain
import ./window { Window }

must not panic

pub data Width { length: Length, is_signed: Bool }

// Raw values are i128s, since no narrower type holds both a signed and an unsigned 64-bit one.
pub fn Width.lowest(self) -> i128 {
  claim result == if @is_signed { -(1 << (@length - 1)) } else { 0 }

  if @is_signed { -i128(u64(1) << (@length - 1)) } else { 0 }
}

pub fn Width.highest(self) -> i128 {
  claim result == (1 << if @is_signed { @length - 1 } else { @length }) - 1

  all_ones = u64.max_value() >> (64 - @length)
  if @is_signed { all_ones >> 1 } else { all_ones }
}

pub fn Width.fits(self, raw: i128) -> Bool {
  spec half_span = 1 << (@length - 1)

  claim result == if @is_signed { -half_span <= raw < half_span } else { 0 <= raw < 2 * half_span }

  @lowest() <= raw <= @highest()
}

// Returns the raw value that has these bits, if there aren't too many of them.
pub fn Width.raw_of(self, pattern: u64) -> i128? {
  claim (result is not none) == (pattern < 1 << @length)
  claim if result is some(raw) {
    @fits(raw) and (raw == pattern or raw == pattern - (1 << @length))
  }

  count = @highest() - @lowest() + 1
  if pattern >= count { return none }
  if pattern > @highest() { pattern - count } else { i128(pattern) }
}

// Returns a raw value's bits, which undoes `raw_of`.
pub fn Width.pattern_of(self, raw: i128) -> u64 {
  u64.wrap(raw) & (u64.max_value() >> (64 - @length))
}

// The window is the fast way to the signal's bits. Without one, they're moved a byte at a time.
pub type Field {
  pub readonly placement: Placement,
  pub readonly is_signed: Bool,
  pub readonly frame_size: Size,
  window: Window?,
}
  claim @placement.end() <= @frame_size
  claim if @window is some(window) {
    window.shows(@placement) and window.at + window.size <= @frame_size
  }

pub fn Field.new(placement: Placement, is_signed: Bool, frame_size: Size) -> Field {
  proved require placement.end() <= frame_size

  Field { placement, is_signed, frame_size, window: Window.around(placement, frame_size) }
}

pub fn Field.width(self) -> Width { Width { length: @placement.length, is_signed: @is_signed } }

pub inline fn Field.store(self, raw: i128, edit frame: [u8]) {
  proved require @width().fits(raw), frame.size == @frame_size
  claim @load(frame) == raw
  claim every bit in 0..8 * frame.size {
    @placement.covers(bit) or plain.is_set(frame, bit) == plain.is_set(old frame, bit)
  }

  @store_bits(u64.wrap(raw), edit frame)
  proof keeps_low_bits(plain.load(@placement, frame), u64.wrap(raw), @placement.length)
  proof low_bits_are_enough(self, raw)
}

pub inline fn Field.load(self, frame: [u8]) -> i128 {
  // The plain `require` tells tests that damage their inputs that no caller passes another size.
  require frame.size == @frame_size
  proved require frame.size == @frame_size
  claim result == @from_bits(plain.load(@placement, frame))
  claim @width().fits(result)

  proof loads_fit(self, plain.load(@placement, frame))
  @from_bits(@load_bits(frame))
}

inline fn Field.store_bits(self, bits: u64, edit frame: [u8]) {
  proved require frame.size == @frame_size
  claim every index in 0..@placement.length {
    plain.is_set(frame, @placement.position(index)) == has_bit(bits, index)
  }

  claim every bit in 0..8 * frame.size {
    @placement.covers(bit) or plain.is_set(frame, bit) == plain.is_set(old frame, bit)
  }

  match @window {
    some(window) => {
      window.store(bits, edit frame)
      prove every bit in 0..8 * frame.size {
        @placement.covers(bit) or plain.is_set(frame, bit) == plain.is_set(old frame, bit)
      } by {
        locates_bit(window, @placement, bit)
      }
    }
    none => bytewise.store(@placement, bits, edit frame)
  }
}

inline fn Field.load_bits(self, frame: [u8]) -> u64 {
  proved require frame.size == @frame_size
  claim result == plain.load(@placement, frame)

  match @window {
    some(window) => window.load(frame)
    none => bytewise.load(@placement, frame)
  }
}

inline fn Field.from_bits(self, bits: u64) -> i128 {
  if not @is_signed { return bits }
  spare = 64 - @placement.length
  extended: Int = Int.wrap(bits <<% spare) >> spare
  extended
}
