// A decimal number from a file, kept exactly. In floats, 3 steps of 0.3 would fall short of 0.9,
// and a sound signal would be rejected.

import big { Integer }
import ./fraction { Fraction, counts_compare }

must only panic explicitly

// The number is `units` / 10^`places`, with as few places as it needs, and `float` is nearest to
// it.
pub type Number { units: Integer, pub readonly places: Size, pub readonly float: F64 }
  claim @float.is_finite()

pub spec fn Number.exact(self) -> Fraction {
  claim (result.bottom == 1) == (@places == 0)

  Fraction { top: @units.value(), bottom: big.power(10, @places) }
}

pub type Scale = Number where not it.is_zero()

// A signal's declared physical range, with both ends included.
pub data Range { min: Number, max: Number }

Number is Shown {
  fn text(self) -> Text { decimal_text(@units, @places) }
}

// Reads forms such as 12, -0.5 and 1e-3. Returns none for anything else, and for a number that's
// too large or too small for an F64 to hold at full precision.
pub fn Number.parse(text: Str) -> Number? {
  float = try text.to_float()
  lowered = text.lower_ascii()
  (mantissa, exponent_text) = lowered.cut('e')
  (whole, after_point) = mantissa.cut('.')
  fraction = after_point else ""
  written = whole + fraction
  if not written.bytes.any(digit => digit is '1'..='9') { return Number.zero() }
  if float.abs() < F64.smallest_normal() { return none }

  // The float is normal, so the power of ten is within a few hundred of the count of digits.
  digits = written.trim_end_chars("0")
  exponent = try (exponent_text else "0").to_int()
  power = try exponent.checked_add(written.size - digits.size - fraction.size)
  shift = try Size.of(try power.checked_mul(power.sign()))
  units = try Integer.parse_decimal(digits, max_digits: digits.size)
  if power < 0 { return Number { units, places: shift, float } }
  Number { units: units.mul(power_of_ten(shift)), places: 0, float }
}

pub fn Number.zero() -> Number { Number { units: Integer.from_int(0), places: 0, float: 0.0 } }

pub fn Number.is_zero(self) -> Bool { @units.is_zero() }

pub fn Number.is_above(self, other: Number) -> Bool {
  claim result == not @exact().is_at_most(other.exact())

  places = max(@places, other.places)
  (own, others) = (@in_units(places), other.in_units(places))
  spec unit = big.power(10, places)
  proof counts_compare(@exact(), own.value(), other.exact(), others.value(), unit)
  own.compare(others) > 0
}

// Returns the number as a count of 10^-places.
pub fn Number.in_units(self, places: Size) -> Integer {
  require places >= @places
  claim (result.value() == 0) == @is_zero()
  claim @exact().equals(result.value(), big.power(10, places))

  proof big.exponents_add(10, @places, places - @places)
  @units.mul(power_of_ten(places - @places))
}

// Writes `units` / 10^`places` in full, without trailing zeros.
pub fn decimal_text(units: Integer, places: Size) -> Text {
  sign = if units.negative { "-" } else { "" }
  (whole, fraction) = split_at_point(units, places)
  if fraction.is_empty() { "{sign}{whole}" } else { "{sign}{whole}.{fraction}" }
}

fn split_at_point(units: Integer, places: Size) -> (Text, Text) {
  parts = units.abs().div_rem_floor(power_of_ten(places)) else panic("a power of ten isn't zero")
  fraction = parts.remainder.decimal().pad_start(places, '0')
  (parts.quotient.decimal(), fraction.trim_end_chars("0"))
}

pub fn power_of_ten(power: Size) -> Integer {
  claim result.value() > 0
  claim result.value() == big.power(10, power)

  Integer.from_int(10).pow(power)
}
