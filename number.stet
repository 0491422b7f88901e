// A number from a file, kept exactly. In floats, 3 steps of 0.3 would fall short of 0.9, and a
// sound signal would be rejected.

import big { Integer }
import ./decimal { Decimal, power_of_ten }
import ./fraction { Fraction }

must only panic explicitly

// The number is `top` / `bottom`, and `float` is nearest to it. The bottom is the smallest power of
// ten that will do, and if none will, the fraction is in lowest terms. So a number has one form,
// and nothing that's worked out from it can depend on how it was written.
pub type Number { top: Integer, pub readonly bottom: Denominator, pub readonly float: F64 }
  claim @float.is_finite()

pub type Denominator = decimal.Denominator

const one = Integer.from_int(1)

// A decimal of up to this many digits is always printed by its float as the same number.
const float_digits = 15

pub spec fn Number.exact(self) -> Fraction {
  Fraction { top: @top.value(), bottom: @bottom.value() }
}

pub type Scale = Number where not it.is_zero()

// A signal's declared physical range, with both ends included.
pub data Range { min: Number, max: Number }

pub spec fn Range.includes(self, count: Int) -> Bool {
  @min.exact().is_at_most(Fraction.whole(count)) and Fraction.whole(count).is_at_most(@max.exact())
}

pub proof fn has_no_gaps(range: Range, low: Int, middle: Int, high: Int) {
  require range.includes(low), range.includes(high), low <= middle <= high
  claim range.includes(middle)
}

pub fn Range.has(self, count: u64) -> Bool {
  claim result == @includes(count)

  @has_quotient(Integer.from_i128(count), one)
}

pub fn Range.has_quotient(self, top: Integer, bottom: Denominator) -> Bool {
  spec value = Fraction { top: top.value(), bottom: bottom.value() }

  claim result == (@min.exact().is_at_most(value) and value.is_at_most(@max.exact()))

  @min.top.mul(bottom).compare(top.mul(@min.bottom)) <= 0
    and top.mul(@max.bottom).compare(@max.top.mul(bottom)) <= 0
}

Number is Shown {
  fn text(self) -> Text { exact_text(@top, @bottom) }
}

// Reads forms such as 12, -0.5, 1e-3 and 3.3/4095. Returns none for anything else, and for a number
// that's too large or too small for an F64 to hold at full precision.
pub fn Number.parse(text: Str) -> Number? {
  // The two functions assume that `Nat.gcd` is right, which is only tested, and `big` recurses.
  claim never panics except [greatest_common_divisor, exact_quotient, "deep recursion"]

  // A decimal reaches neither, and decimal.stet rules out running out of stack as well.
  claim if not text.has('/') { greatest_common_divisor never called }
  claim if not text.has('/') { exact_quotient never called }

  (before_slash, after_slash) = text.cut('/')
  dividend = try parse_decimal(before_slash)
  divisor = try parse_decimal(after_slash else return dividend)
  quotient(dividend.top.mul(divisor.bottom), try Denominator.of(divisor.top.mul(dividend.bottom)))
}

// Whether `text` is a number whose float would be printed as a different one.
pub fn is_misprinted(text: Str) -> Bool {
  // Printing and reading every number again would slow compiling down.
  if text.size <= float_digits { return false }
  written = Number.parse(text) else return false
  Number.parse("{written.float}") != written
}

fn quotient(top: Integer, bottom: Denominator) -> Number? {
  if decimal_text(top, bottom) is some(text) { return parse_decimal(text) }
  float = try top.divide_to_float(bottom)
  if not float.is_finite() or float.abs() < F64.smallest_normal() { return none }
  (least_top, least_bottom) = lowest_terms(top, bottom)
  Number { top: least_top, bottom: least_bottom, float }
}

fn parse_decimal(text: Str) -> Number? {
  Decimal { top, bottom, float } = try decimal.parse(text)
  Number { top, bottom, float }
}

pub fn Number.zero() -> Number { Number { top: Integer.from_int(0), bottom: one, float: 0.0 } }

pub fn Number.is_zero(self) -> Bool { @top.is_zero() }

pub fn Number.is_one(self) -> Bool {
  claim result == (@exact().top == @exact().bottom)

  @top.compare(@bottom) == 0
}

pub fn Number.is_whole(self) -> Bool {
  claim result == @exact().is_whole()

  @bottom == one or divided(@top, @bottom).remainder.is_zero()
}

pub fn Number.is_above(self, other: Number) -> Bool {
  claim result == not @exact().is_at_most(other.exact())

  @top.mul(other.bottom).compare(other.top.mul(@bottom)) > 0
}

// Returns the number as a count of 1 / `unit`, which has to be a multiple of its bottom.
pub fn Number.in_units(self, unit: Denominator) -> Integer {
  claim (result.value() == 0) == @is_zero()
  claim @exact().equals(result.value(), unit.value())

  if @bottom == one { @top.mul(unit) } else { @top.mul(exact_quotient(unit, @bottom)) }
}

pub fn least_common_multiple(a: Denominator, b: Denominator) -> Denominator {
  // Most of a file's numbers are whole, or have as many places as the next, and dividing is slow.
  if a == b or b == one { return a }
  if a == one { return b }
  a.mul(exact_quotient(b, greatest_common_divisor(a, b)))
}

fn lowest_terms(top: Integer, bottom: Denominator) -> (Integer, Denominator) {
  common = greatest_common_divisor(top, bottom)
  (exact_quotient(top, common), exact_quotient(bottom, common))
}

fn greatest_common_divisor(a: Integer, b: Denominator) -> Denominator {
  Denominator.of(a.magnitude.gcd(b.magnitude).to_integer()) else panic("zero doesn't divide b")
}

fn exact_quotient(multiple: Integer, factor: Denominator) -> Integer {
  claim result.value() * factor.value() == multiple.value()

  division = divided(multiple, factor)
  if not division.remainder.is_zero() { panic("a factor leaves no remainder") }
  division.quotient
}

fn divided(top: Integer, bottom: Denominator) -> big.Division {
  top.div_rem_floor(bottom) else panic("a denominator isn't zero")
}

// Writes `top` / `bottom` as a decimal if one will do, and otherwise in lowest terms.
pub fn exact_text(top: Integer, bottom: Denominator) -> Text {
  if decimal_text(top, bottom) is some(text) { return text }
  (least_top, least_bottom) = lowest_terms(top, bottom)
  "{least_top}/{least_bottom}"
}

// Writes `top` / `bottom` as a decimal without trailing zeros, unless it would never end.
fn decimal_text(top: Integer, bottom: Denominator) -> Text? {
  // A place is needed for each 2 or each 5 in the bottom, and a 5 takes up more than two bits.
  twos = bottom.magnitude.trailing_zeros() else panic("a denominator isn't zero")
  places = Size(max(twos, (bottom.magnitude.bit_length() - twos) / 2))
  units = divided(top.mul(power_of_ten(places)), bottom)
  if not units.remainder.is_zero() { return none }

  sign = if top.negative { "-" } else { "" }
  (whole, fraction) = split_at_point(units.quotient, places)
  if fraction.is_empty() { "{sign}{whole}" } else { "{sign}{whole}.{fraction}" }
}

fn split_at_point(units: Integer, places: Size) -> (Text, Text) {
  parts = divided(units.abs(), power_of_ten(places))
  fraction = parts.remainder.decimal().pad_start(places, '0')
  (parts.quotient.decimal(), fraction.trim_end_chars("0"))
}
