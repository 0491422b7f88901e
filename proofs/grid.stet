// Why dividing finds the steps in a range, and why those fit a width that reaches the range.

part of grid

spec fn is_floor(quotient: Int, dividend: Int, divisor: Int) -> Bool {
  remainder = dividend - quotient * divisor
  0 <= remainder < divisor or divisor < remainder <= 0
}

proof fn lies_between(grid: Grid, raw: Int, first: Int, last: Int) {
  spec scale = grid.scale.value()
  spec near = if scale < 0 { grid.max.value() } else { grid.min.value() }
  spec far = if scale < 0 { grid.min.value() } else { grid.max.value() }

  require is_floor(-first, grid.offset.value() - near, scale)
  require is_floor(last, far - grid.offset.value(), scale)

  claim grid.is_in_range(raw) == (first <= raw <= last)
}

proof fn reached_steps_fit(grid: Grid, raw: Int, lowest: Int, highest: Int) {
  require grid.scale.value() != 0, lowest <= highest, grid.is_in_range(raw)
  require min(grid.physical(lowest), grid.physical(highest)) <= grid.min.value()
  require grid.max.value() <= max(grid.physical(lowest), grid.physical(highest))
  claim lowest <= raw <= highest
}
