// Converts between a half-float signal's physical values and its bit patterns.

import half { F16 }
import ./number { Range }

must not panic

pub const length = 16
pub const largest = 65_504.0

// The rounded ends are what `min` and `max` unpack as, which may be just outside the range.
pub type HalfFloat {
  pub readonly min: F64,
  pub readonly max: F64,
  rounded_min: F64,
  rounded_max: F64,
}

// Returns none if an end of the range is beyond the largest half.
pub fn HalfFloat.of(range: Range) -> HalfFloat? {
  (low, high) = (range.min.float, range.max.float)
  if low.abs() > largest or high.abs() > largest { return none }
  HalfFloat {
    min: low,
    max: high,
    rounded_min: to_physical(to_raw(low)),
    rounded_max: to_physical(to_raw(high)),
  }
}

// The rounded ends are accepted too, so that whatever was packed can be unpacked and packed again.
pub inline fn HalfFloat.accepts(self, value: F64) -> Bool {
  @min <= value <= @max or value == @rounded_min or value == @rounded_max
}

// Going through an F32 would round twice, and sometimes land on the wrong neighbor.
pub inline fn to_raw(value: F64) -> u16 { F16.from_f64(value).bits() }

pub inline fn to_physical(raw: u16) -> F64 { F16.from_bits(raw).to_f32() }
