// Reads a decimal exactly. It's apart from number.stet so that it can be proved never to crash,
// since reducing a fraction relies on a gcd that's only tested.

import big { Integer }

must not panic

pub type Denominator = Integer where it.sign() > 0

// The number is `top` / `bottom`, and `float` is nearest to it. The bottom is the smallest power of
// ten that will do.
pub data Decimal { top: Integer, bottom: Denominator, float: F64 }

// Reads forms such as 12, -0.5 and 1e-3. Returns none for anything else, and for a number that's
// too large or too small for an F64 to hold at full precision.
pub fn parse(text: Str) -> Decimal? {
  claim if result is some(found) { found.float.is_finite() }

  float = try text.to_float()
  lowered = text.lower_ascii()
  (mantissa, exponent_text) = lowered.cut('e')
  (whole, after_point) = mantissa.cut('.')
  fraction = after_point else ""
  written = whole + fraction
  if not written.bytes.any(digit => digit is '1'..='9') {
    return Decimal { top: Integer.from_int(0), bottom: Integer.from_int(1), float: 0.0 }
  }

  if float.abs() < F64.smallest_normal() { return none }

  // The float is normal, so the power of ten is within a few hundred of the count of digits.
  digits = written.trim_end_chars("0")
  exponent = try (exponent_text else "0").to_int()
  power = try exponent.checked_add(written.size - digits.size - fraction.size)
  shift = try Size.of(try power.checked_mul(power.sign()))
  units = try Integer.parse_decimal(digits, max_digits: digits.size)
  if power < 0 {
    return Decimal { top: units, bottom: power_of_ten(shift), float }
  }

  Decimal { top: units.mul(power_of_ten(shift)), bottom: Integer.from_int(1), float }
}

pub fn power_of_ten(power: Size) -> Denominator {
  claim result.value() == big.power(10, power)

  Integer.from_int(10).pow(power)
}
