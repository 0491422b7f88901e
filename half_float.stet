// Converts between a half-float signal's physical values and its bit patterns.

import half { F16 }

must not panic

pub const length = 16
pub const largest = 65_504.0

// Each finite half is a whole count of 1 / `unit`.
pub const unit = 1 << 24

// The rounded ends are what `min` and `max` unpack as, which may be just outside the range.
pub type HalfFloat {
  pub readonly min: F64,
  pub readonly max: F64,
  rounded_min: F64,
  rounded_max: F64,
}
  claim is_within_halves(@min) and is_within_halves(@max)
  claim identical(@rounded_min, rounded(@min)) and identical(@rounded_max, rounded(@max))

// This is false of NaN and the infinities.
pub spec fn is_within_halves(value: F64) -> Bool { -65_504.0 <= value <= 65_504.0 }

pub spec fn rounded(value: F64) -> F64 { F16.from_bits(F16.from_f64(value).bits()).to_f32() }

pub spec fn HalfFloat.follows(self, low: F64, high: F64) -> Bool {
  identical((@min, @max), (low, high))
}

// Returns none if an end of the range is beyond the largest half.
pub fn HalfFloat.of(low: F64, high: F64) -> HalfFloat? {
  claim (result is not none) == (is_within_halves(low) and is_within_halves(high))
  claim if result is some(halves) { halves.follows(low, high) }

  if not (low.abs() <= largest and high.abs() <= largest) { return none }
  HalfFloat {
    min: low,
    max: high,
    rounded_min: to_physical(to_raw(low)),
    rounded_max: to_physical(to_raw(high)),
  }
}

// Whether both ends round to the same half. As floats, 0 and -0 are the same.
pub fn HalfFloat.has_one_value(self) -> Bool {
  claim result == (rounded(@min) == rounded(@max))

  @rounded_min == @rounded_max
}

// The rounded ends are accepted too, so that whatever was packed can be unpacked and packed again.
pub inline fn HalfFloat.accepts(self, value: F64) -> Bool {
  claim result == (@min <= value <= @max or value == rounded(@min) or value == rounded(@max))

  // Nothing that's accepted is packed as an infinity or a NaN.
  claim if result { is_within_halves(value) and is_within_halves(rounded(value)) }

  proof rounds_within_halves(@min)
  proof rounds_within_halves(@max)
  @min <= value <= @max or value == @rounded_min or value == @rounded_max
}

// Going through an F32 would round twice, and sometimes land on the wrong neighbor.
pub inline fn to_raw(value: F64) -> u16 { F16.from_f64(value).bits() }

pub inline fn to_physical(raw: u16) -> F64 { F16.from_bits(raw).to_f32() }

// A pattern stands for what IEEE 754 says. The `half` library gives its value as an F32.
pub proof fn patterns_follow_ieee(raw: u16) {
  spec value = F16.from_bits(raw).to_f32()
  spec sign = u32(raw >> 15)
  spec exponent = u32(raw >> 10) & 31
  spec fraction = u32(raw & 1023)

  // A normal half has the sign, the power of two and the fraction of its F32. The biases are 15
  // and 127.
  claim if 0 < exponent < 31 {
    value.bits() == (sign << 31) | ((exponent + 127 - 15) << 23) | (fraction << 13)
  }

  // A smaller one counts steps of 2^-24.
  claim if raw < 0x400 { value == F32(raw) / 16_777_216.0 }
  claim if 0x8000 <= raw < 0x8400 { value == -(F32(raw & 1023) / 16_777_216.0) }
  claim if raw == 0x7c00 { value == F32.infinity() }
  claim if raw == 0xfc00 { value == -F32.infinity() }
  claim if exponent == 31 and fraction != 0 { value.is_nan() }
}

pub proof fn rounds_within_halves(value: F64) {
  claim if is_within_halves(value) { is_within_halves(rounded(value)) } by {
    unfold F16.from_f64
    half.f16_is_near(F32(value))
  }
}
