// Why comparing a grid's counts tells whether its numbers are within the limits of floats.

part of scaled

proof fn limits_alike(grid: Grid, scaling: Scaling) {
  spec span = max(size(grid.min), size(grid.max)) + size(grid.offset)
  spec unit = grid.unit.value()
  spec steps = scaling.scale.abs().times(1 << 48)
  spec limit = ((1 << 53) - 1) * big.power(2, 970)

  require grid.stands_for(scaling)

  claim scaling.span().is_at_most(Fraction.whole(1 << 53)) == (span <= (1 << 53) * unit)
  claim scaling.span().is_at_most(steps) == (span <= (1 << 48) * size(grid.scale))
  claim Fraction.whole(limit).is_at_most(scaling.span()) == (limit * unit <= span)

  spans_alike(grid, scaling)

  // The limit for whole numbers.
  fraction.count_of_whole(1 << 53, unit)
  fraction.counts_compare(scaling.span(), span, Fraction.whole(1 << 53), (1 << 53) * unit, unit)

  // The limit on steps.
  fraction.count_of_abs(scaling.scale, grid.scale.value(), unit)
  fraction.count_multiplies(scaling.scale.abs(), size(grid.scale), 1 << 48, unit)
  fraction.counts_compare(scaling.span(), span, steps, (1 << 48) * size(grid.scale), unit)

  // Half the largest float.
  fraction.count_of_whole(limit, unit)
  fraction.counts_compare(Fraction.whole(limit), limit * unit, scaling.span(), span, unit)
}
