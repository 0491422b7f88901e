// The files that must never be accepted, described without the help of rules.stet, so that a rule
// which is misstated there is caught. `compile` fails unless a file `is_sound`. Lines count from 0.

import ./field { Width }
import ./half_float { rounded }
import ./placement { Placement }
import ./rules
import ./scaling { Scaling }
import ./signal { Signal }
import ./syntax { SignalLine }

pub proof fn overlap_is_unsound(lines: [Str], first: Int, second: Int, bit: Int) {
  require share_a_frame(lines, first, second), uses(lines[first], bit), uses(lines[second], bit)
  claim not rules.is_sound(lines)

  stays_open(lines, first, second, bit)
  prove rules.line_breaks(lines, second + 1, :no_overlap)
}

pub proof fn bit_outside_its_frame_is_unsound(lines: [Str], header: Int, at: Int, bit: Int) {
  require share_a_frame(lines, header, at), ends_before(lines[header], bit), uses(lines[at], bit)
  claim not rules.is_sound(lines)

  stays_open(lines, header, at, bit)
  prove rules.line_breaks(lines, at + 1, :inside_frame)
}

pub proof fn short_reach_is_unsound(lines: [Str], at: Int) {
  require 0 <= at < lines.size, falls_short(lines[at])
  claim not rules.is_sound(lines)
}

// It accepts two different halves. `compile` gives each line a signal that `is_signal_of` it.
pub proof fn sound_half_carries_two_values(lines: [Str], at: Int, signal: Signal) {
  require 0 <= at < lines.size, rules.is_sound(lines), signal.encoding is :half(_)
  require signal_on(lines[at]) is some(declared)
    and rules.is_signal_of(signal, declared)
    and declared.range is some(range)
    and not range.max.exact().is_at_most(range.min.exact())

  claim any one: F64 {
    any other: F64 {
      rounded(one) != rounded(other)
        and signal.accepts(rounded(one))
        and signal.accepts(rounded(other))
    }
  }

  // The two are its rounded ends.
  (low, high) = signal.range()
  prove not rules.line_breaks(lines, at + 1, :half_has_two_values)
  half_float.rounds_within_halves(low)
  half_float.rounds_within_halves(high)
  prove signal.accepts(rounded(low)) and signal.accepts(rounded(high))
}

// `compile` reports each rule that a line breaks, so no such signal waits for a second run.
pub proof fn signal_without_a_frame_is_reported(lines: [Str], at: Int) {
  require 0 <= at < lines.size, signal_on(lines[at]) is not none
  require not has_a_frame(lines[..at])
  claim rules.line_breaks(lines, at + 1, :in_a_frame)

  stays_stray(lines[..at])
}

spec fn has_a_frame(lines: [Str]) -> Bool {
  any content in lines {
    syntax.read_line(content) is some(line) and line.statement is :frame(_) | :misspelled_frame
  }
}

// Whether only signals and blank lines come between the two.
spec fn share_a_frame(lines: [Str], first: Int, second: Int) -> Bool {
  0 <= first < second < lines.size and every at in first + 1..second {
    syntax.read_line(lines[at]) is none or signal_on(lines[at]) is not none
  }
}

spec fn signal_on(content: Str) -> SignalLine? {
  line = try syntax.read_line(content)
  if line.statement is :signal(declared) { declared } else { none }
}

spec fn uses(content: Str, bit: Int) -> Bool {
  signal_on(content)
      is some(SignalLine { start: some(start), length: some(length), order: some(order), .. })
    and Placement { start, length, order }.covers(bit)
}

spec fn ends_before(content: Str, bit: Int) -> Bool {
  line = syntax.read_line(content) else return false
  line.statement is :frame(header) and header.size is some(size) and 8 * size <= bit
}

// Whether every raw value stands for more than `min`, or every one for less than `max`.
spec fn falls_short(content: Str) -> Bool {
  declared = signal_on(content) else return false
  some(:scaled(scale, offset)) = declared.kind else return false
  length = declared.length else return false
  is_signed = declared.is_signed else return false
  range = declared.range else return false
  (width, scaling) = (Width { length, is_signed }, Scaling.of(scale, offset, range))
  (every raw: i128 {
    not (width.fits(raw) and scaling.physical(raw).is_at_most(scaling.min))
  })
    or (every raw: i128 {
      not (width.fits(raw) and scaling.max.is_at_most(scaling.physical(raw)))
    })
}

// The open section keeps its header and its bits until the next frame.
proof fn stays_open(lines: [Str], first: Int, second: Int, bit: Int) {
  spec above = rules.sections_of(lines[..second])

  require share_a_frame(lines, first, second)
  decreases second

  claim if uses(lines[first], bit) {
    above.last() is some(open) and rules.uses(open.layout(), bit)
  }

  claim if ends_before(lines[first], bit) {
    above.last() is some(open) and open.header.size is some(size) and 8 * size <= bit
  }

  if second > first + 1 { stays_open(lines, first, second - 1, bit) }
}

// Only a frame's line, even a misspelled one, ends the stray section.
proof fn stays_stray(lines: [Str]) {
  decreases lines.size

  claim rules.has_frame(rules.sections_of(lines)) == has_a_frame(lines)

  if not lines.is_empty() { stays_stray(lines[..lines.size - 1]) }
}
