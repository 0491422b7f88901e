// Exact arithmetic on a scaled signal's steps, which decides whether the signal is sound.

part proofs/grid

import big { Integer }
import ./field { Width }
import ./fraction
import ./number { Denominator, Number, Range, Scale, least_common_multiple }
import ./scaling { Scaling }

must only panic explicitly

// A scaled signal's numbers, borrowed from its line.
pub data Numbers { scale: read Scale, offset: read Number, range: read Range }

pub spec fn Numbers.exact(self) -> Scaling { Scaling.of(@scale, @offset, @range) }

// A raw value stands for `raw * scale + offset`. All four are `numbers` as counts of 1 / `unit`.
// Finding that unit can be slow, so one grid serves both to judge a signal and to find its
// warnings.
pub type Grid {
  pub readonly numbers: Numbers,
  pub readonly scale: Integer,
  pub readonly offset: Integer,
  pub readonly min: Integer,
  pub readonly max: Integer,
  pub readonly unit: Denominator,
}
  claim @scale.value() != 0
  claim @stands_for(@numbers.exact())

pub fn Grid.new(scale: Scale, offset: Number, range: Range) -> Grid {
  claim identical(result.numbers, Numbers { scale, offset, range })

  unit = least_common_multiple(
    least_common_multiple(scale.bottom, offset.bottom),
    least_common_multiple(range.min.bottom, range.max.bottom),
  )
  Grid {
    numbers: Numbers { scale, offset, range },
    scale: scale.in_units(unit),
    offset: offset.in_units(unit),
    min: range.min.in_units(unit),
    max: range.max.in_units(unit),
    unit,
  }
}

pub spec fn Grid.stands_for(self, scaling: Scaling) -> Bool {
  scaling.scale.equals(@scale.value(), @unit.value())
    and scaling.offset.equals(@offset.value(), @unit.value())
    and scaling.min.equals(@min.value(), @unit.value())
    and scaling.max.equals(@max.value(), @unit.value())
}

pub spec fn Grid.physical(self, raw: Int) -> Int { raw * @scale.value() + @offset.value() }

pub spec fn Grid.is_in_range(self, raw: Int) -> Bool {
  @min.value() <= @physical(raw) <= @max.value()
}

pub fn Grid.step_at(self, raw: i128) -> Integer {
  claim result.value() == @physical(raw)

  Integer.from_i128(raw).mul(@scale).add(@offset)
}

// Returns the smallest and the largest physical value that a raw value of this width stands for.
pub fn Grid.reach(self, width: Width) -> (Integer, Integer) {
  claim result.0.value() == min(@physical(width.lowest()), @physical(width.highest()))
  claim result.1.value() == max(@physical(width.lowest()), @physical(width.highest()))

  (first, last) = (@step_at(width.lowest()), @step_at(width.highest()))
  if first.compare(last) <= 0 { (first, last) } else { (last, first) }
}

pub fn Grid.is_reached(self, width: Width) -> Bool {
  spec first = @physical(width.lowest())
  spec last = @physical(width.highest())

  claim result == (min(first, last) <= @min.value() and @max.value() <= max(first, last))

  (low, high) = @reach(width)
  low.compare(@min) <= 0 and @max.compare(high) <= 0
}

// Returns the first and the last raw value that stand for a value from min to max, if any does.
pub fn Grid.steps_in_range(self, width: Width) -> (i128, i128)? {
  proved require @scale.value() != 0, @is_reached(width)
  claim if result is some((first, last)) {
    first <= last and width.fits(first) and width.fits(last)
  }

  claim every raw: i128 {
    @is_in_range(raw) == (result is some((first, last)) and first <= raw <= last)
  }

  (near, far) = if @scale.negative { (@max, @min) } else { (@min, @max) }
  first = floor_div(@offset.sub(near), @scale).neg()
  last = floor_div(far.sub(@offset), @scale)
  prove every raw: i128 { @is_in_range(raw) == (first.value() <= raw <= last.value()) } by {
    lies_between(self, raw, first.value(), last.value())
  }

  if first.compare(last) > 0 { return none }

  proof lies_between(self, first.value(), first.value(), last.value())
  proof lies_between(self, last.value(), first.value(), last.value())
  proof reached_steps_fit(self, first.value(), width.lowest(), width.highest())
  proof reached_steps_fit(self, last.value(), width.lowest(), width.highest())
  (first.to_i128() else panic("it fits the width"), last.to_i128() else panic("it fits the width"))
}

fn floor_div(dividend: Integer, divisor: Integer) -> Integer {
  proved require divisor.value() != 0
  claim is_floor(result.value(), dividend.value(), divisor.value())

  division = dividend.div_rem_floor(divisor) else panic("the divisor isn't zero")
  division.quotient
}

// Bounds the size of each number that converting a value in the range passes through.
pub fn Grid.span(self) -> Integer {
  claim result.value() == max(size(@min), size(@max)) + size(@offset)

  larger = if @min.abs().compare(@max.abs()) > 0 { @min } else { @max }
  larger.abs().add(@offset.abs())
}

pub spec fn size(count: Integer) -> Int { max(count.value(), -count.value()) }
