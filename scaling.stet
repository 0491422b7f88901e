// The rules for a scaled signal, in terms of the four numbers that its line gives. Only claims use
// these, and they share no arithmetic with the code that they judge.

import ./field { Width }
import ./fraction { Fraction }
import ./number { Number, Range }

pub spec data Scaling { scale: Fraction, offset: Fraction, min: Fraction, max: Fraction }

pub spec fn Scaling.of(scale: Number, offset: Number, range: Range) -> Scaling {
  Scaling {
    scale: scale.exact(),
    offset: offset.exact(),
    min: range.min.exact(),
    max: range.max.exact(),
  }
}

pub spec fn Scaling.physical(self, raw: Int) -> Fraction { @scale.times(raw).plus(@offset) }

pub spec fn Scaling.is_in_range(self, raw: Int) -> Bool {
  @min.is_at_most(@physical(raw)) and @physical(raw).is_at_most(@max)
}

// Whether the raw range reaches both ends of the physical one. A negative scale swaps the ends.
pub spec fn Scaling.is_reached(self, width: Width) -> Bool {
  (first, last) = (@physical(width.lowest()), @physical(width.highest()))
  (first.is_at_most(@min) or last.is_at_most(@min))
    and (@max.is_at_most(first) or @max.is_at_most(last))
}
