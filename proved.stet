// The files that must never be accepted, described without the help of rules.stet, so that a rule
// which is misstated there is caught. `compile` fails unless a file `is_sound`. Lines count from 0.
// Then come the things that a compiled page must never do, and last, that packing never takes a
// reading and the lack of one for each other.

import ./field { Width }
import ./frame { Frame }
import ./half_float { rounded }
import ./page { Page }
import ./placement { Placement }
import ./rules
import ./scaling { Scaling }
import ./signal { Refusal, Signal }
import ./syntax { SignalLine }

pub proof fn overlap_is_unsound(lines: [Str], first: Int, second: Int, bit: Int) {
  require share_a_page(lines, first, second), uses(lines[first], bit), uses(lines[second], bit)
  claim not rules.is_sound(lines)

  stays_open(lines, first, second, bit)
  prove rules.line_breaks(lines, second + 1, :no_overlap)
}

// The first signal is shared, and the second may be in any page.
pub proof fn overlap_with_a_shared_signal_is_unsound(
  lines: [Str],
  header: Int,
  first: Int,
  second: Int,
  bit: Int,
) {
  require share_a_page(lines, header, first), begins_a_frame(lines[header])
  require share_a_frame(lines, first, second), uses(lines[first], bit), uses(lines[second], bit)
  claim not rules.is_sound(lines)

  has_no_pages_yet(lines, header, first)
  stays_in_frame(lines, first, second, bit)
  prove rules.line_breaks(lines, second + 1, :no_overlap)
}

pub proof fn value_of_two_pages_is_unsound(lines: [Str], first: Int, second: Int, value: i128) {
  require share_a_frame(lines, first, second),
    chooses(lines[first], value),
    chooses(lines[second], value)
  claim not rules.is_sound(lines)

  stays_taken(lines, first, second, value)
  prove rules.line_breaks(lines, second + 1, :unique_value)
}

pub proof fn bit_outside_its_frame_is_unsound(lines: [Str], header: Int, at: Int, bit: Int) {
  require share_a_frame(lines, header, at), ends_before(lines[header], bit), uses(lines[at], bit)
  claim not rules.is_sound(lines)

  stays_in_frame(lines, header, at, bit)
  prove rules.line_breaks(lines, at + 1, :inside_frame)
}

pub proof fn short_reach_is_unsound(lines: [Str], at: Int) {
  require 0 <= at < lines.size, falls_short(lines[at])
  claim not rules.is_sound(lines)
}

// It accepts two different halves. `compile` gives each line a signal that `is_signal_of` it.
pub proof fn sound_half_carries_two_values(lines: [Str], at: Int, signal: Signal) {
  require 0 <= at < lines.size, rules.is_sound(lines), signal.encoding is :half(_)
  require signal_on(lines[at]) is some(declared)
    and rules.is_signal_of(signal, declared)
    and declared.range is some(range)
    and not range.max.exact().is_at_most(range.min.exact())

  claim any one: F64 {
    any other: F64 {
      rounded(one) != rounded(other)
        and signal.accepts(rounded(one))
        and signal.accepts(rounded(other))
    }
  }

  // The two are its rounded ends.
  (low, high) = signal.range()
  prove not rules.line_breaks(lines, at + 1, :half_has_two_values)
  half_float.rounds_within_halves(low)
  half_float.rounds_within_halves(high)
  prove signal.accepts(rounded(low)) and signal.accepts(rounded(high))
}

// Its range has at least two steps for packing to choose among.
pub proof fn sound_scaling_carries_two_values(lines: [Str], at: Int, signal: Signal) {
  require 0 <= at < lines.size, rules.is_sound(lines)
  require signal_on(lines[at]) is some(declared)
    and rules.is_signal_of(signal, declared)
    and declared.range is some(range)
    and not range.max.exact().is_at_most(range.min.exact())

  claim if signal.encoding is :scaled(steps) { steps.first < steps.last }
}

// `compile` reports each rule that a line breaks, so no such signal waits for a second run.
pub proof fn signal_without_a_frame_is_reported(lines: [Str], at: Int) {
  require 0 <= at < lines.size, signal_on(lines[at]) is not none
  require not has_a_frame(lines[..at])
  claim rules.line_breaks(lines, at + 1, :in_a_frame)

  stays_stray(lines[..at])
}

pub proof fn bytes_hold_one_page_at_most(frame: Frame, bytes: [u8], one: Int, other: Int) {
  require 0 <= one < frame.pages.size, 0 <= other < frame.pages.size
  require frame.pages[one].is_in(bytes), frame.pages[other].is_in(bytes)
  claim one == other

  // Both pages read the same selector. Without these steps, the proof takes a long search.
  (first, second) = (frame.pages[one], frame.pages[other])
  prove first.selector().field == second.selector().field
  value = first.selector().field.load(bytes)
  prove first.values.has(value) and second.values.has(value)
}

pub proof fn packed_bytes_hold_their_page(frame: Frame, at: Int, values: [F64]) {
  require 0 <= at < frame.pages.size
  claim if frame.pages[at].pack(values) returns bytes {
    frame.page_in(bytes) is some(found) and identical(found, frame.pages[at])
  }
}

// A signal's `pack` and `unpack` both claim to refuse bytes that it isn't in.
pub proof fn own_signals_are_only_in_their_page(page: Page, bytes: [u8]) {
  claim every signal in page.own_signals { signal.is_in(bytes) == page.is_in(bytes) }
  claim every signal in page.shared_signals() { signal.is_in(bytes) == (bytes.size == page.size) }
}

pub fn signal_keeps_nan_apart(signal: Signal, value: F64, edit bytes: [u8]) -> ProofOnly<Bool>
    fails Refusal {
  proved require avoids_its_selector(signal)
  claim succeeds == (signal.is_in(old bytes) and signal.accepts(value))
  claim if succeeds { result }

  spec before = bytes
  signal.pack(value, edit bytes)
  if signal.condition is some(condition) {
    proof field.ignores_other_bits(condition.value.selector, before, bytes)
  }

  found = signal.unpack(bytes)
  proof_only(keeps_nan_apart(signal, value, bytes, found))
}

// So the rule above covers a page's own signals. No other signal has a condition.
pub proof fn own_signals_avoid_their_selector(page: Page, at: Int) {
  require 0 <= at < page.own_signals.size
  claim avoids_its_selector(page.own_signals[at])
}

pub proof fn frame_keeps_nan_apart(frame: Frame, values: [F64]) {
  claim if frame.pack(values) returns bytes {
    frame.unpack(bytes) returns found
      and every i, signal in frame.signals { keeps_nan_apart(signal, values[i], bytes, found[i]) }
  }
}

pub proof fn page_keeps_nan_apart(page: Page, values: [F64]) {
  claim if page.pack(values) returns bytes {
    page.unpack(bytes) returns found and every i, signal in page.all_signals() {
      keeps_nan_apart(signal, values[i], bytes, found[i])
    }
  }
}

// Whether a NaN that was packed is found as NaN, and a number didn't become the `absent` pattern.
spec fn keeps_nan_apart(signal: Signal, packed: F64, bytes: [u8], found: F64) -> Bool {
  signal.unpack_raw(bytes) returns raw
    and (signal.absent() == raw) == packed.is_nan()
    and (found.is_nan() or not packed.is_nan())
}

spec fn avoids_its_selector(signal: Signal) -> Bool {
  condition = signal.condition else return true
  signal.field.placement.avoids(condition.selector.placement)
}

spec fn has_a_frame(lines: [Str]) -> Bool {
  any content in lines { begins_a_frame(content) }
}

spec fn begins_a_frame(content: Str) -> Bool {
  syntax.read_line(content) is some(line) and line.statement is :frame(_) | :misspelled_frame
}

spec fn share_a_frame(lines: [Str], first: Int, second: Int) -> Bool {
  0 <= first < second < lines.size
    and every at in first + 1..second { not begins_a_frame(lines[at]) }
}

spec fn chooses(content: Str, value: Int) -> Bool {
  syntax.read_line(content) is some(line) and line.statement is :page(header) and header.has(value)
}

// Whether only signals and blank lines come between the two.
spec fn share_a_page(lines: [Str], first: Int, second: Int) -> Bool {
  0 <= first < second < lines.size and every at in first + 1..second {
    syntax.read_line(lines[at]) is none or signal_on(lines[at]) is not none
  }
}

spec fn signal_on(content: Str) -> SignalLine? {
  line = try syntax.read_line(content)
  if line.statement is :signal(declared) { declared } else { none }
}

spec fn uses(content: Str, bit: Int) -> Bool {
  signal_on(content)
      is some(SignalLine { start: some(start), length: some(length), order: some(order), .. })
    and Placement { start, length, order }.covers(bit)
}

spec fn ends_before(content: Str, bit: Int) -> Bool {
  line = syntax.read_line(content) else return false
  line.statement is :frame(header) and header.size is some(size) and 8 * size <= bit
}

// Whether every raw value stands for more than `min`, or every one for less than `max`.
spec fn falls_short(content: Str) -> Bool {
  declared = signal_on(content) else return false
  some(:scaled(scale, offset)) = declared.kind else return false
  length = declared.length else return false
  is_signed = declared.is_signed else return false
  range = declared.range else return false
  (width, scaling) = (Width { length, is_signed }, Scaling.of(scale, offset, range))
  (every raw: i128 {
    not (width.fits(raw) and scaling.physical(raw).is_at_most(scaling.min))
  })
    or (every raw: i128 {
      not (width.fits(raw) and scaling.max.is_at_most(scaling.physical(raw)))
    })
}

// A signal keeps its bits until the next page or frame.
proof fn stays_open(lines: [Str], first: Int, second: Int, bit: Int) {
  require share_a_page(lines, first, second), uses(lines[first], bit)
  decreases second

  claim rules.uses(open_at(lines, second).signals_in_scope(), bit)

  if second > first + 1 { stays_open(lines, first, second - 1, bit) }
}

// The open section keeps its header and its shared bits until the next frame.
proof fn stays_in_frame(lines: [Str], first: Int, second: Int, bit: Int) {
  spec open = open_at(lines, second)

  require share_a_frame(lines, first, second)
  decreases second

  claim if uses(lines[first], bit) and open_at(lines, first).pages.is_empty() {
    rules.uses(open.signals, bit)
  }

  claim if ends_before(lines[first], bit) { open.header.size is some(size) and 8 * size <= bit }

  if second > first + 1 { stays_in_frame(lines, first, second - 1, bit) }
}

proof fn stays_taken(lines: [Str], first: Int, second: Int, value: i128) {
  require share_a_frame(lines, first, second), chooses(lines[first], value)
  decreases second

  claim open_at(lines, second).has_value(value)

  if second > first + 1 { stays_taken(lines, first, second - 1, value) }
}

proof fn has_no_pages_yet(lines: [Str], header: Int, at: Int) {
  require share_a_page(lines, header, at), begins_a_frame(lines[header])
  decreases at

  claim open_at(lines, at).pages.is_empty()

  if at > header + 1 { has_no_pages_yet(lines, header, at - 1) }
}

spec fn open_at(lines: [Str], at: Int) -> rules.Section {
  require 0 <= at <= lines.size

  rules.open_of(rules.sections_of(lines[..at]))
}

// Only a frame's line, even a misspelled one, ends the stray section.
proof fn stays_stray(lines: [Str]) {
  decreases lines.size

  claim rules.has_frame(rules.sections_of(lines)) == has_a_frame(lines)

  if not lines.is_empty() { stays_stray(lines[..lines.size - 1]) }
}
