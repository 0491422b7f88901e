// Exact fractions, for claims to say what a file's numbers mean. None of this is ever run.

pub spec data Fraction { top: Int, bottom: Int } where bottom > 0

pub spec fn Fraction.whole(count: Int) -> Fraction { Fraction { top: count, bottom: 1 } }

pub spec fn Fraction.is_whole(self) -> Bool { @top % @bottom == 0 }

pub spec fn Fraction.abs(self) -> Fraction { Fraction { top: max(@top, -@top), bottom: @bottom } }

pub spec fn Fraction.plus(self, other: Fraction) -> Fraction {
  Fraction { top: @top * other.bottom + other.top * @bottom, bottom: @bottom * other.bottom }
}

pub spec fn Fraction.times(self, count: Int) -> Fraction {
  Fraction { top: @top * count, bottom: @bottom }
}

pub spec fn Fraction.is_at_most(self, other: Fraction) -> Bool {
  opaque

  @top * other.bottom <= other.top * @bottom
}

// Whether the fraction is `count` / `unit`.
pub spec fn Fraction.equals(self, count: Int, unit: Int) -> Bool {
  opaque

  unit > 0 and @top * unit == count * @bottom
}

// Fractions that share a unit add, multiply and compare as their counts do.

pub proof fn count_of_whole(count: Int, unit: Int) {
  require unit > 0
  claim Fraction.whole(count).equals(count * unit, unit)
}

pub proof fn count_of_abs(a: Fraction, count: Int, unit: Int) {
  require a.equals(count, unit)
  claim a.abs().equals(max(count, -count), unit)
}

pub proof fn counts_add(a: Fraction, a_count: Int, b: Fraction, b_count: Int, unit: Int) {
  require a.equals(a_count, unit), b.equals(b_count, unit)
  claim a.plus(b).equals(a_count + b_count, unit)
}

pub proof fn count_multiplies(a: Fraction, count: Int, factor: Int, unit: Int) {
  require a.equals(count, unit)
  claim a.times(factor).equals(factor * count, unit)
}

pub proof fn counts_compare(a: Fraction, a_count: Int, b: Fraction, b_count: Int, unit: Int) {
  require a.equals(a_count, unit), b.equals(b_count, unit)
  claim a.is_at_most(b) == (a_count <= b_count)
}
