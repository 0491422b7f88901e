// An accepted signal whose `min` is below its `max` carries at least two values. Lines count
// from 0.

part of proved

// It accepts two different halves. `compile` gives each line a signal that `is_signal_of` it.
pub proof fn sound_half_carries_two_values(lines: [Str], at: Int, signal: Signal) {
  require 0 <= at < lines.size, rules.is_sound(lines), signal.encoding is :half(_)
  require signal_on(lines[at]) is some(declared)
    and rules.is_signal_of(signal, declared)
    and declared.range is some(range)
    and not range.max.exact().is_at_most(range.min.exact())

  claim any one: F64 {
    any other: F64 {
      rounded(one) != rounded(other)
        and signal.accepts(rounded(one))
        and signal.accepts(rounded(other))
    }
  }

  // The two are its rounded ends.
  (low, high) = signal.range()
  prove not rules.line_breaks(lines, at + 1, :half_has_two_values)
  half_float.rounds_within_halves(low)
  half_float.rounds_within_halves(high)
  prove signal.accepts(rounded(low)) and signal.accepts(rounded(high))
}

// Its range has at least two steps for packing to choose among.
pub proof fn sound_scaling_carries_two_values(lines: [Str], at: Int, signal: Signal) {
  require 0 <= at < lines.size, rules.is_sound(lines)
  require signal_on(lines[at]) is some(declared)
    and rules.is_signal_of(signal, declared)
    and declared.range is some(range)
    and not range.max.exact().is_at_most(range.min.exact())

  claim if signal.encoding is :scaled(steps) { steps.first < steps.last }
}
