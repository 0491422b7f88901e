// Judges one signal's line without regard to the others, and makes a Signal of it.

import ./ends { EndWarning }
import ./field { Field, Width }
import ./grid { Grid }
import ./half_float { HalfFloat }
import ./placement { Placement }
import ./problem { Fault }
import ./rules { Rule, mentions }
import ./scaled { Scaled }
import ./signal { Encoding, Remarks, Signal }
import ./syntax { SignalLine }

must only panic explicitly

// An encoding that can carry its signal's range, and the ends that the summary warns of.
pub data Encoded { encoding: Encoding, end_warnings: List<EndWarning> }

// Returns none if the signal couldn't carry its range, or there isn't enough to tell.
pub fn compile_encoding(declared: SignalLine, edit faults: List<Fault>) -> Encoded? {
  claim if result is some(found) { is_made_for(found.encoding, declared) }
  claim if result is some(found) { rules.is_encoding_of(found.encoding, declared) }
  claim if faults.is_empty() and declared.is_complete() { result is not none }
  claim faults.size >= old faults.size
  claim every rule: Rule {
    mentions(faults, rule) == (mentions(old faults, rule) or rules.encoding_breaks(declared, rule))
  }

  if declared.absent is some(pattern)
      and declared.length is some(length)
      and not Width { length, is_signed: false }.fits(pattern) {
    faults.push(:absent_too_wide(length))
  }

  match try declared.kind {
    :half => {
      halves = try check_half(declared, edit faults)
      Encoded { encoding: :half(halves), end_warnings: ends.of_half(try declared.range) }
    }
    :scaled(scale, offset) => {
      width = Width { length: try declared.length, is_signed: try declared.is_signed }
      absent = if declared.absent is some(pattern) { width.raw_of(pattern) } else { none }
      grid = Grid(scale, offset, try declared.range)
      steps = Scaled(width, grid, absent) catch fault {
        faults.push(fault)
        return none
      }

      Encoded { encoding: :scaled(steps), end_warnings: ends.of_scaled(grid, steps) }
    }
  }
}

fn check_half(declared: SignalLine, edit faults: List<Fault>) -> HalfFloat? {
  if declared.length is some(length) and length != half_float.length { faults.push(:half_length) }
  range = try declared.range
  if declared.is_signed == false and range.min.float < 0.0 { faults.push(:negative_unsigned_half) }
  halves = HalfFloat.of(range.min.float, range.max.float) else {
    faults.push(:half_range)
    return none
  }

  if halves.has_one_value() and range.max.is_above(range.min) { faults.push(:half_too_narrow) }
  if declared.length == half_float.length { halves } else { none }
}

pub spec fn is_made_for(encoding: Encoding, declared: SignalLine) -> Bool {
  match encoding {
    :half(_) => declared.length == half_float.length
    :scaled(steps) => {
      length = declared.length else return false
      is_signed = declared.is_signed else return false
      steps.fits(Width { length, is_signed })
    }
  }
}

// Whether a signal's physical value is its raw value and never negative, as far as it could be
// read.
pub fn may_select(declared: SignalLine) -> Bool {
  declared.is_signed != true and match declared.kind {
    some(:scaled(scale, offset)) => scale.is_one() and offset.is_zero()
    some(:half) => false
    none => true
  }
}

pub fn placement_of(declared: SignalLine) -> Placement? {
  Placement { start: try declared.start, length: try declared.length, order: try declared.order }
}

pub fn signal_of(
  declared: SignalLine,
  placement: Placement,
  take encoded: Encoded?,
  frame_size: Size,
) -> Signal? {
  proved require declared.length == placement.length
  proved require if encoded is some(found) { is_made_for(found.encoding, declared) }
  claim if result is some(signal) {
    signal.field.placement == placement
      and signal.field.frame_size == frame_size
      and signal.condition is none
  }

  claim if declared.is_complete()
      and rules.place_of(declared) == placement
      and placement.end() <= frame_size
      and old encoded is some(found)
      and rules.is_encoding_of(found.encoding, declared) {
    result is some(signal) and rules.is_signal_of(signal, declared)
  }

  if placement.end() > frame_size { return none }
  Encoded { encoding, end_warnings } = try take encoded

  // A half's sign is inside its bit pattern, so its raw value is never negative.
  field = Field(placement, try declared.is_signed and encoding is :scaled(_), frame_size)
  remarks = Remarks { verbatim: declared.verbatim, end_warnings }
  Signal(try declared.name, field, encoding, remarks, declared.is_selector)
}
