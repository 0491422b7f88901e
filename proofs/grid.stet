// Why dividing finds the steps in a range, and why those fit a width that reaches the range.

part of grid

spec fn is_floor(quotient: Int, dividend: Int, divisor: Int) -> Bool {
  remainder = dividend - quotient * divisor
  0 <= remainder < divisor or divisor < remainder <= 0
}

proof fn lies_between(grid: Grid, raw: Int, first: Int, last: Int) {
  spec scale = grid.scale.value()
  spec near = if scale < 0 { grid.max.value() } else { grid.min.value() }
  spec far = if scale < 0 { grid.min.value() } else { grid.max.value() }

  require is_floor(-first, grid.offset.value() - near, scale)
  require is_floor(last, far - grid.offset.value(), scale)

  claim grid.is_in_range(raw) == (first <= raw <= last)
}

proof fn reached_steps_fit(grid: Grid, raw: Int, lowest: Int, highest: Int) {
  require grid.scale.value() != 0, lowest <= highest, grid.is_in_range(raw)
  require min(grid.physical(lowest), grid.physical(highest)) <= grid.min.value()
  require grid.max.value() <= max(grid.physical(lowest), grid.physical(highest))
  claim lowest <= raw <= highest
}

// A grid puts each step on the same side of each end as the numbers that it stands for do.
pub proof fn compares_alike(grid: Grid, scaling: Scaling, raw: Int) {
  spec step = scaling.physical(raw)
  spec count = grid.physical(raw)

  require grid.stands_for(scaling)

  claim step.is_at_most(scaling.min) == (count <= grid.min.value())
  claim step.is_at_most(scaling.max) == (count <= grid.max.value())
  claim scaling.min.is_at_most(step) == (grid.min.value() <= count)
  claim scaling.max.is_at_most(step) == (grid.max.value() <= count)

  (scale, offset, unit) = (grid.scale.value(), grid.offset.value(), grid.unit.value())

  // The step is `count` of the grid's units,
  fraction.count_multiplies(scaling.scale, scale, raw, unit)
  fraction.counts_add(scaling.scale.times(raw), raw * scale, scaling.offset, offset, unit)

  // so it compares with each end as that count does.
  fraction.counts_compare(step, count, scaling.min, grid.min.value(), unit)
  fraction.counts_compare(step, count, scaling.max, grid.max.value(), unit)
  fraction.counts_compare(scaling.min, grid.min.value(), step, count, unit)
  fraction.counts_compare(scaling.max, grid.max.value(), step, count, unit)
}

pub proof fn judges_alike(grid: Grid, scaling: Scaling, width: Width) {
  require grid.stands_for(scaling)
  claim grid.is_reached(width) == scaling.is_reached(width) by {
    compares_alike(grid, scaling, width.lowest())
    compares_alike(grid, scaling, width.highest())
  }

  claim every raw: i128 { grid.is_in_range(raw) == scaling.is_in_range(raw) } by {
    compares_alike(grid, scaling, raw)
  }
}

pub proof fn spans_alike(grid: Grid, scaling: Scaling) {
  spec low = size(grid.min)
  spec high = size(grid.max)

  require grid.stands_for(scaling)

  claim scaling.span().equals(max(low, high) + size(grid.offset), grid.unit.value())

  unit = grid.unit.value()

  // Dropping the signs, choosing the larger end and adding the offset each carry over to counts.
  fraction.count_of_abs(scaling.min, grid.min.value(), unit)
  fraction.count_of_abs(scaling.max, grid.max.value(), unit)
  fraction.count_of_abs(scaling.offset, grid.offset.value(), unit)
  fraction.counts_compare(scaling.min.abs(), low, scaling.max.abs(), high, unit)
  fraction.counts_add(scaling.min.abs(), low, scaling.offset.abs(), size(grid.offset), unit)
  fraction.counts_add(scaling.max.abs(), high, scaling.offset.abs(), size(grid.offset), unit)
}
