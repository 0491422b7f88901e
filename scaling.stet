// The rules for a scaled signal, in terms of the four numbers that its line gives. Only claims use
// these, and they share no arithmetic with the code that they judge.

import big
import ./field { Width }
import ./fraction { Fraction }
import ./number { Number, Range }

pub spec data Scaling { scale: Fraction, offset: Fraction, min: Fraction, max: Fraction }

pub spec fn Scaling.of(scale: Number, offset: Number, range: Range) -> Scaling {
  Scaling {
    scale: scale.exact(),
    offset: offset.exact(),
    min: range.min.exact(),
    max: range.max.exact(),
  }
}

pub spec fn Scaling.physical(self, raw: Int) -> Fraction { @scale.times(raw).plus(@offset) }

pub spec fn Scaling.is_in_range(self, raw: Int) -> Bool {
  @min.is_at_most(@physical(raw)) and @physical(raw).is_at_most(@max)
}

// Whether the raw range reaches both ends of the physical one. A negative scale swaps the ends.
pub spec fn Scaling.is_reached(self, width: Width) -> Bool {
  (first, last) = (@physical(width.lowest()), @physical(width.highest()))
  (first.is_at_most(@min) or last.is_at_most(@min))
    and (@max.is_at_most(first) or @max.is_at_most(last))
}

// An i128 holds the raw values of every width.
pub spec fn Scaling.has_step(self) -> Bool {
  any raw: i128 { @is_in_range(raw) }
}

// Whether `min` is below `max`, and yet no two steps are in the range.
pub spec fn Scaling.is_stuck(self) -> Bool {
  not @max.is_at_most(@min) and not any one: i128 {
    any other: i128 { one != other and @is_in_range(one) and @is_in_range(other) }
  }
}

// The larger end of the range plus the offset, both without their signs.
pub spec fn Scaling.span(self) -> Fraction {
  larger = if @min.abs().is_at_most(@max.abs()) { @max } else { @min }
  larger.abs().plus(@offset.abs())
}

// Whether the span is within the limits that NOTES.md gives for floats to follow a range.
pub spec fn Scaling.fits_floats(self) -> Bool {
  is_whole = @scale.is_whole() and @offset.is_whole()
  half_largest_float = Fraction.whole(((1 << 53) - 1) * big.power(2, 970))
  if is_whole and @span().is_at_most(Fraction.whole(1 << 53)) { return true }
  @span().is_at_most(@scale.abs().times(1 << 48)) and not half_largest_float.is_at_most(@span())
}

// Whether the range is reached, has a step, and is within the limits of floats.
pub spec fn Scaling.has_usable_step(self, width: Width) -> Bool {
  @is_reached(width) and @has_step() and @fits_floats()
}

// Whether the raw value that means no reading is also a step in the range.
pub spec fn Scaling.clashes_with(self, absent: i128?) -> Bool {
  absent is some(raw) and @is_in_range(raw)
}

// Whether it breaks none of the rules for a scaling.
pub spec fn Scaling.is_sound(self, width: Width, absent: i128?) -> Bool {
  @has_usable_step(width) and not @clashes_with(absent) and not @is_stuck()
}
