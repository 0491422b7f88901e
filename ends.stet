// Finds the ends of a signal's range that the summary warns of. A scale that was rounded on a data
// sheet can cost a range its end, and a half can round past one. The table shows neither.

import big { Integer }
import ./grid { Grid }
import ./half_float
import ./number { Range }
import ./scaled { Scaled }
import ./setting { Setting }

must only panic explicitly

// An end, and what it's packed as, written out exactly.
pub data EndWarning { end: Setting, packed_as: Text }

// Warns of each end that's packed more than half a step away. `steps` has to come from `grid`.
pub fn of_scaled(grid: Grid, steps: Scaled) -> List<EndWarning> {
  (lowest, highest) = if grid.scale.negative {
    (steps.last, steps.first)
  } else {
    (steps.first, steps.last)
  }

  warnings(far_step(grid, grid.min, lowest), far_step(grid, grid.max, highest))
}

// Warns of each end that's packed as a value outside the range, which has to be within halves.
pub fn of_half(range: Range) -> List<EndWarning> {
  warnings(half_outside(range, range.min.float), half_outside(range, range.max.float))
}

fn warnings(take for_min: Text?, take for_max: Text?) -> List<EndWarning> {
  var found = List<EndWarning>()
  if take for_min is some(packed_as) { found.push(EndWarning { end: :min, packed_as }) }
  if take for_max is some(packed_as) { found.push(EndWarning { end: :max, packed_as }) }
  found
}

// Returns the value of a raw value's step, if that's more than half a step from `end`.
fn far_step(grid: Grid, end: Integer, raw: i128) -> Text? {
  step = grid.step_at(raw)
  is_far = step.sub(end).magnitude.shl(1).compare(grid.scale.magnitude) > 0
  if is_far { number.exact_text(step, grid.unit) } else { none }
}

// Returns the value of the half that an end is packed as, if that's outside the range.
fn half_outside(range: Range, end: F64) -> Text? {
  packed = half_float.to_physical(half_float.to_raw(end))
  count = Integer.from_float(packed * F64(half_float.unit)) else panic("the end is within halves")
  unit = Integer.from_int(half_float.unit)
  if range.has_quotient(count, unit) { none } else { number.exact_text(count, unit) }
}
