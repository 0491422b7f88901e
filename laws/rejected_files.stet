// The files that must never be accepted, described without the help of rules.stet, so that a rule
// which is misstated there is caught. `compile` fails unless a file `is_sound`. Lines count from 0.

part of proved

pub proof fn overlap_is_unsound(lines: [Str], first: Int, second: Int, bit: Int) {
  require share_a_page(lines, first, second), uses(lines[first], bit), uses(lines[second], bit)
  claim not rules.is_sound(lines)

  stays_open(lines, first, second, bit)
  prove rules.line_breaks(lines, second + 1, :no_overlap)
}

// The first signal is shared, and the second may be in any page.
pub proof fn overlap_with_a_shared_signal_is_unsound(
  lines: [Str],
  header: Int,
  first: Int,
  second: Int,
  bit: Int,
) {
  require share_a_page(lines, header, first), begins_a_frame(lines[header])
  require share_a_frame(lines, first, second), uses(lines[first], bit), uses(lines[second], bit)
  claim not rules.is_sound(lines)

  has_no_pages_yet(lines, header, first)
  stays_in_frame(lines, first, second, bit)
  prove rules.line_breaks(lines, second + 1, :no_overlap)
}

pub proof fn value_of_two_pages_is_unsound(lines: [Str], first: Int, second: Int, value: i128) {
  require share_a_frame(lines, first, second),
    chooses(lines[first], value),
    chooses(lines[second], value)
  claim not rules.is_sound(lines)

  stays_taken(lines, first, second, value)
  prove rules.line_breaks(lines, second + 1, :unique_value)
}

pub proof fn bit_outside_its_frame_is_unsound(lines: [Str], header: Int, at: Int, bit: Int) {
  require share_a_frame(lines, header, at), ends_before(lines[header], bit), uses(lines[at], bit)
  claim not rules.is_sound(lines)

  stays_in_frame(lines, header, at, bit)
  prove rules.line_breaks(lines, at + 1, :inside_frame)
}

pub proof fn short_reach_is_unsound(lines: [Str], at: Int) {
  require 0 <= at < lines.size, falls_short(lines[at])
  claim not rules.is_sound(lines)
}

// `compile` reports each rule that a line breaks, so no such signal waits for a second run.
pub proof fn signal_without_a_frame_is_reported(lines: [Str], at: Int) {
  require 0 <= at < lines.size, signal_on(lines[at]) is not none
  require not has_a_frame(lines[..at])
  claim rules.line_breaks(lines, at + 1, :in_a_frame)

  stays_stray(lines[..at])
}

spec fn has_a_frame(lines: [Str]) -> Bool {
  any content in lines { begins_a_frame(content) }
}

spec fn begins_a_frame(content: Str) -> Bool {
  syntax.read_line(content) is some(line) and line.statement is :frame(_) | :misspelled_frame
}

spec fn share_a_frame(lines: [Str], first: Int, second: Int) -> Bool {
  0 <= first < second < lines.size
    and every at in first + 1..second { not begins_a_frame(lines[at]) }
}

spec fn chooses(content: Str, value: Int) -> Bool {
  syntax.read_line(content) is some(line) and line.statement is :page(header) and header.has(value)
}

// Whether only signals and blank lines come between the two.
spec fn share_a_page(lines: [Str], first: Int, second: Int) -> Bool {
  0 <= first < second < lines.size and every at in first + 1..second {
    syntax.read_line(lines[at]) is none or signal_on(lines[at]) is not none
  }
}

spec fn signal_on(content: Str) -> SignalLine? {
  line = try syntax.read_line(content)
  if line.statement is :signal(declared) { declared } else { none }
}

spec fn uses(content: Str, bit: Int) -> Bool {
  signal_on(content)
      is some(SignalLine { start: some(start), length: some(length), order: some(order), .. })
    and Placement { start, length, order }.covers(bit)
}

spec fn ends_before(content: Str, bit: Int) -> Bool {
  line = syntax.read_line(content) else return false
  line.statement is :frame(header) and header.size is some(size) and 8 * size <= bit
}

// Whether every raw value stands for more than `min`, or every one for less than `max`.
spec fn falls_short(content: Str) -> Bool {
  declared = signal_on(content) else return false
  some(:scaled(scale, offset)) = declared.kind else return false
  length = declared.length else return false
  is_signed = declared.is_signed else return false
  range = declared.range else return false
  (width, scaling) = (Width { length, is_signed }, Scaling.of(scale, offset, range))
  (every raw: i128 {
    not (width.fits(raw) and scaling.physical(raw).is_at_most(scaling.min))
  })
    or (every raw: i128 {
      not (width.fits(raw) and scaling.max.is_at_most(scaling.physical(raw)))
    })
}

// A signal keeps its bits until the next page or frame.
proof fn stays_open(lines: [Str], first: Int, second: Int, bit: Int) {
  require share_a_page(lines, first, second), uses(lines[first], bit)
  decreases second

  claim rules.uses(open_at(lines, second).signals_in_scope(), bit)

  if second > first + 1 { stays_open(lines, first, second - 1, bit) }
}

// The open section keeps its header and its shared bits until the next frame.
proof fn stays_in_frame(lines: [Str], first: Int, second: Int, bit: Int) {
  spec open = open_at(lines, second)

  require share_a_frame(lines, first, second)
  decreases second

  claim if uses(lines[first], bit) and open_at(lines, first).pages.is_empty() {
    rules.uses(open.signals, bit)
  }

  claim if ends_before(lines[first], bit) { open.header.size is some(size) and 8 * size <= bit }

  if second > first + 1 { stays_in_frame(lines, first, second - 1, bit) }
}

proof fn stays_taken(lines: [Str], first: Int, second: Int, value: i128) {
  require share_a_frame(lines, first, second), chooses(lines[first], value)
  decreases second

  claim open_at(lines, second).has_value(value)

  if second > first + 1 { stays_taken(lines, first, second - 1, value) }
}

proof fn has_no_pages_yet(lines: [Str], header: Int, at: Int) {
  require share_a_page(lines, header, at), begins_a_frame(lines[header])
  decreases at

  claim open_at(lines, at).pages.is_empty()

  if at > header + 1 { has_no_pages_yet(lines, header, at - 1) }
}

spec fn open_at(lines: [Str], at: Int) -> rules.Section {
  require 0 <= at <= lines.size

  rules.open_of(rules.sections_of(lines[..at]))
}

// Only a frame's line, even a misspelled one, ends the stray section.
proof fn stays_stray(lines: [Str]) {
  decreases lines.size

  claim rules.has_frame(rules.sections_of(lines)) == has_a_frame(lines)

  if not lines.is_empty() { stays_stray(lines[..lines.size - 1]) }
}
