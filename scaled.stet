// Converts between a scaled signal's physical and raw values.

part proofs/scaled

import big { Integer }
import ./field { Width }
import ./fraction { Fraction }
import ./grid { Grid, Numbers, judges_alike, size, spans_alike }
import ./number { Number, Range }
import ./problem { Fault }
import ./scaling { Scaling }

must only panic explicitly

// An F64 holds every whole number up to this.
const exact_float_limit = 1 << 53

// A trip from raw to physical and back rounds at most 8 times, each by at most 2^-53 of the span.
// With a span of this many steps, that comes to a quarter of a step.
const max_rounded_steps = 1 << 48

// A raw value stands for `(raw * step + base) / divisor`.
data Formula { step: F64, base: F64, divisor: F64 }

// The raw values from `first` to `last` are those that stand for a value from `min` to `max`.
pub type Scaled {
  formula: Formula,
  pub readonly scale: F64,
  pub readonly offset: F64,
  pub readonly min: F64,
  pub readonly max: F64,
  pub readonly first: Int,
  pub readonly last: Int,
  // The raw value that means no reading.
  pub readonly absent: i128?,
} where first <= last
  claim @min.is_finite() and @max.is_finite()
  claim if @absent is some(raw) { not (@first <= raw <= @last) }

pub fn Scaled.new(width: Width, grid: Grid, absent: i128? = none) -> Scaled fails Fault {
  spec exact = grid.numbers.exact()

  claim succeeds == exact.is_sound(width, absent)
  claim (fails :out_of_reach(_, _)) == not exact.is_reached(width)
  claim (fails :no_step_in_range) == (exact.is_reached(width) and not exact.has_step())
  claim (fails :absent_in_range(_)) == (exact.has_usable_step(width) and exact.clashes_with(absent))
  claim (fails :one_step_in_range)
    == (exact.has_usable_step(width) and not exact.clashes_with(absent) and exact.is_stuck())
  claim if fails fault {
    fault is :out_of_reach(_, _)
      | :no_step_in_range
      | :too_many_steps
      | :absent_in_range(_)
      | :one_step_in_range
  }

  claim if succeeds {
    result.follows(grid.numbers.scale, grid.numbers.offset, grid.numbers.range)
      and result.absent == absent
  }

  claim if succeeds { width.fits(result.first) and width.fits(result.last) }

  Numbers { scale, offset, range } = grid.numbers
  proof judges_alike(grid, exact, width)
  if not grid.is_reached(width) {
    (low, high) = grid.reach(width)
    fail :out_of_reach(number.exact_text(low, grid.unit), number.exact_text(high, grid.unit))
  }

  (first, last) = grid.steps_in_range(width) else fail :no_step_in_range
  prove exact.is_in_range(first) and exact.is_in_range(last)
  if not fits_floats(grid) { fail :too_many_steps }

  // That step's value would be packed as a reading, and come back as none.
  if absent is some(raw) and first <= raw <= last {
    fail :absent_in_range(number.exact_text(grid.step_at(raw), grid.unit))
  }

  if first == last and range.max.is_above(range.min) { fail :one_step_in_range }
  Scaled {
    formula: formula_of(scale, offset),
    scale: scale.float,
    offset: offset.float,
    min: range.min.float,
    max: range.max.float,
    first: Int.of(first) else panic("a span that fits floats has at most 2^53 steps"),
    last: Int.of(last) else panic("a span that fits floats has at most 2^53 steps"),
    absent,
  }
}

// Whether it has these numbers, and packing chooses among exactly the steps in their range.
pub spec fn Scaled.follows(self, scale: Number, offset: Number, range: Range) -> Bool {
  opaque

  identical((@scale, @offset), (scale.float, offset.float))
    and identical((@min, @max), (range.min.float, range.max.float))
    and every raw: i128 {
      Scaling.of(scale, offset, range).is_in_range(raw) == (@first <= raw <= @last)
    }
}

// Whether each raw value that packing can choose fits the width.
pub spec fn Scaled.fits(self, width: Width) -> Bool {
  width.fits(@first)
    and width.fits(@last)
    and if @absent is some(raw) { width.fits(raw) } else { true }
}

pub inline fn Scaled.accepts(self, value: F64) -> Bool {
  @min <= value <= @max or (value.is_nan() and @absent is not none)
}

// Returns the raw value of the nearest step in the range. If an end of the range lies between two
// steps, the one outside is never chosen, even where it's nearer.
pub inline fn Scaled.to_raw(self, value: F64) -> i128 {
  claim if value.is_nan() and @absent is some(raw) {
    result == raw
  } else {
    @first <= result <= @last
  }

  if value.is_nan() and @absent is some(raw) { return raw }
  steps = (value * @formula.divisor - @formula.base) / @formula.step
  steps.round_half_even().to_int_clamped(@first, @last)
}

pub inline fn Scaled.to_physical(self, raw: i128) -> F64 {
  // A value in the range can be packed again, so it has to come from a step that packing can pick.
  claim if @min <= result <= @max { @first <= raw <= @last }
  claim if @absent == raw { result.is_nan() }

  // Converting and comparing an i128 is slow, and only the top half of a u64 needs one.
  steps = Int.of(raw) else return @outside_range(raw, @formula.apply(F64(raw)))
  value = @formula.apply(F64(steps))

  // Rounding mustn't push a step out of the range, or it couldn't be packed again.
  if @first <= steps <= @last { value.clamp(@min, @max) } else { @outside_range(raw, value) }
}

inline fn Scaled.outside_range(self, raw: i128, value: F64) -> F64 {
  // This pattern is never in the range, so an ordinary reading needn't be compared with it.
  if @absent == raw { return F64.nan() }

  // Rounding mustn't pull a step into the range, or it would be packed again as another one.
  is_above = (raw > @last) == (@scale > 0.0)
  if is_above {
    max(value, @max.nextafter(F64.infinity()))
  } else {
    min(value, @min.nextafter(-F64.infinity()))
  }
}

inline fn Formula.apply(self, steps: F64) -> F64 { (steps * @step + @base) / @divisor }

// Whether floats carry each step in the range to its physical value and back.
fn fits_floats(grid: Grid) -> Bool {
  claim result == grid.numbers.exact().fits_floats()

  proof limits_alike(grid, grid.numbers.exact())
  is_whole = grid.numbers.scale.is_whole() and grid.numbers.offset.is_whole()
  span = grid.span()
  if is_whole and span.compare(grid.unit.mul_int(exact_float_limit)) <= 0 { return true }
  half_largest_float = grid.unit.mul_int(exact_float_limit - 1).shl(970)
  has_headroom = span.compare(half_largest_float) < 0
  has_headroom and span.compare(grid.scale.abs().mul_int(max_rounded_steps)) <= 0
}

// Prefers whole numbers over a common denominator, so that only the division rounds. Then 3 steps
// of 0.1 are 0.3, and not 0.30000000000000004.
fn formula_of(scale: Number, offset: Number) -> Formula {
  whole_formula(scale, offset) else Formula { step: scale.float, base: offset.float, divisor: 1.0 }
}

fn whole_formula(scale: Number, offset: Number) -> Formula? {
  unit = number.least_common_multiple(scale.bottom, offset.bottom)
  Formula {
    step: try exact_float(scale.in_units(unit)),
    base: try exact_float(offset.in_units(unit)),
    divisor: try exact_float(unit),
  }
}

fn exact_float(whole: Integer) -> F64? {
  small = try whole.to_int()
  if -exact_float_limit <= small <= exact_float_limit { F64(small) } else { none }
}
