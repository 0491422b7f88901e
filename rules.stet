// What a file declares, and which of its lines break which rules. Only claims use this. It starts
// from each line as `syntax.read_line` reads it, and keeps none of the compiler's state.

import ./field { Width }
import ./frame { Frame }
import ./half_float { is_within_halves, rounded }
import ./placement { Placement }
import ./problem { Fault, Problem }
import ./scaling { Scaling }
import ./signal { Encoding, Signal }
import ./syntax { FrameLine, SignalLine, Statement }

// A frame's line, and the lines of its signals. Those above the first frame are a stray section.
pub spec data Section { header: FrameLine, signals: List<SignalLine>, is_stray: Bool = false }

pub spec fn sections_of(lines: [Str]) -> List<Section> {
  last = lines.last() else return []
  above = sections_of(lines[..lines.size - 1])
  if syntax.read_line(last) is some(line) { extended(above, line.statement) } else { above }
}

pub spec fn extended(above: [Section], statement: Statement) -> List<Section> {
  unknown = FrameLine { name: none, id: none, size: none }
  match statement {
    :frame(header) => above + [Section { header, signals: [] }]
    :misspelled_frame => above + [Section { header: unknown, signals: [] }]
    :signal(declared) => {
      open =
        above.last() else return [Section { header: unknown, signals: [declared], is_stray: true }]

      above[..above.size - 1] + [open.with_signal(declared)]
    }
    :page(_) | :misspelled_page | :unknown => above
  }
}

pub spec fn Section.with_signal(self, declared: SignalLine) -> Section {
  Section { ..self, signals: @signals + [declared] }
}

pub spec type Rule =
  | readable
  | in_a_frame
  | unique_name
  | unique_id
  | inside_frame
  | no_overlap
  | reach
  | has_step
  | fits_floats
  | half_length
  | half_range
  | half_has_two_values
  | half_sign

pub spec fn rule_of(fault: Fault) -> Rule {
  match fault {
    :outside_any_frame => :in_a_frame
    :name_in_use(_) => :unique_name
    :id_in_use(_) => :unique_id
    :outside_frame(_) => :inside_frame
    :overlap(_) => :no_overlap
    :out_of_reach(_, _) => :reach
    :no_step_in_range => :has_step
    :too_many_steps => :fits_floats
    :half_length => :half_length
    :half_range => :half_range
    :half_too_narrow => :half_has_two_values
    :negative_unsigned_half => :half_sign
    else => :readable
  }
}

pub spec fn mentions(faults: [Fault], rule: Rule) -> Bool {
  any fault in faults { rule_of(fault) == rule }
}

// Whether `problems` has one for each rule that each line breaks, and no others.
pub spec fn is_full_report(problems: [Problem], lines: [Str]) -> Bool {
  every line: Int {
    every rule: Rule {
      is_reported(problems, line, rule) == line_breaks(lines, line, rule)
    }
  }
}

pub spec fn is_reported(problems: [Problem], line: Int, rule: Rule) -> Bool {
  any problem in problems { problem.line == line and rule_of(problem.fault) == rule }
}

pub spec fn is_sound(lines: [Str]) -> Bool {
  every line in 1..=lines.size {
    every rule: Rule { not line_breaks(lines, line, rule) }
  }
}

// Lines count from 1.
pub spec fn line_breaks(lines: [Str], line: Int, rule: Rule) -> Bool {
  opaque

  1 <= line <= lines.size
    and syntax.read_line(lines[line - 1]) is some(found)
    and (mentions(found.faults, rule)
      or breaks(sections_of(lines[..line - 1]), found.statement, rule))
}

// A rule that needs a setting which couldn't be read isn't broken, here or below.
pub spec fn breaks(above: [Section], statement: Statement, rule: Rule) -> Bool {
  match statement {
    :frame(header) => frame_breaks(above, header, rule)
    :signal(declared) => {
      if rule is :in_a_frame { return not has_frame(above) }
      open = above.last() else return encoding_breaks(declared, rule)
      signal_breaks(open, declared, rule)
    }
    :page(_) | :misspelled_frame | :misspelled_page | :unknown => false
  }
}

pub spec fn has_frame(above: [Section]) -> Bool { above.last() is some(open) and not open.is_stray }

pub spec fn frame_breaks(above: [Section], header: FrameLine, rule: Rule) -> Bool {
  match rule {
    :unique_name => header.name is some(name) and has_name(above, name)
    :unique_id => header.id is some(id) and has_id(above, id)
    else => false
  }
}

pub spec fn has_name(sections: [Section], name: Str) -> Bool {
  any section in sections { section.header.name == name }
}

pub spec fn has_id(sections: [Section], id: u64) -> Bool {
  any section in sections { section.header.id == id }
}

pub spec fn signal_breaks(open: Section, declared: SignalLine, rule: Rule) -> Bool {
  match rule {
    :unique_name => declared.name is some(name) and open.has_signal(name)
    :inside_frame => place_of(declared) is some(place)
      and open.header.size is some(size)
      and not place.is_inside(size)
    :no_overlap => place_of(declared) is some(place)
      and any index in 0..place.length { open.uses(place.position(index)) }
    else => encoding_breaks(declared, rule)
  }
}

pub spec fn Section.has_signal(self, name: Str) -> Bool {
  any declared in @signals { declared.name == name }
}

pub spec fn Section.uses(self, bit: Int) -> Bool {
  any declared in @signals { place_of(declared) is some(place) and place.covers(bit) }
}

pub spec fn place_of(declared: SignalLine) -> Placement? {
  Placement { start: try declared.start, length: try declared.length, order: try declared.order }
}

pub spec fn encoding_breaks(declared: SignalLine, rule: Rule) -> Bool {
  match declared.kind {
    some(:half) => half_breaks(declared, rule)
    some(:scaled(scale, offset)) => {
      length = declared.length else return false
      is_signed = declared.is_signed else return false
      range = declared.range else return false
      scaling_breaks(Scaling.of(scale, offset, range), Width { length, is_signed }, rule)
    }
    none => false
  }
}

// Only the first of these that applies counts as broken.
pub spec fn scaling_breaks(scaling: Scaling, width: Width, rule: Rule) -> Bool {
  if not scaling.is_reached(width) { return rule is :reach }
  if not scaling.has_step() { return rule is :has_step }
  rule is :fits_floats and not scaling.fits_floats()
}

pub spec fn half_breaks(declared: SignalLine, rule: Rule) -> Bool {
  if rule is :half_length { return declared.length is some(length) and length != 16 }
  range = declared.range else return false
  is_reached = is_within_halves(range.min.float) and is_within_halves(range.max.float)
  match rule {
    :half_range => not is_reached
    :half_has_two_values => is_reached
      and not range.max.exact().is_at_most(range.min.exact())
      and rounded(range.min.float) == rounded(range.max.float)
    :half_sign => declared.is_signed == false and range.min.float < 0.0
    else => false
  }
}

// Whether the frames are those that the sections declare, in their order and with none left out.
pub spec fn are_frames_of(frames: [Frame], sections: [Section]) -> Bool {
  frames.size == sections.size and every i in 0..frames.size { is_frame_of(frames[i], sections[i]) }
}

pub spec fn is_frame_of(frame: Frame, section: Section) -> Bool {
  section.header.name == frame.name
    and section.header.id == frame.id
    and section.header.size == frame.size
    and are_signals_of(frame.signals, section.signals)
}

pub spec fn are_signals_of(signals: [Signal], lines: [SignalLine]) -> Bool {
  signals.size == lines.size and every i in 0..signals.size { is_signal_of(signals[i], lines[i]) }
}

pub spec fn is_signal_of(signal: Signal, declared: SignalLine) -> Bool {
  opaque

  declared.name == signal.name
    and place_of(declared) == signal.field.placement
    and is_encoding_of(signal.encoding, declared)
    // A half's raw value is its bit pattern, which Signal's own claim keeps unsigned.
    and (signal.encoding is :half(_) or declared.is_signed == signal.field.is_signed)
}

pub spec fn is_encoding_of(encoding: Encoding, declared: SignalLine) -> Bool {
  range = declared.range else return false
  match encoding {
    :half(halves) =>
      declared.kind is some(:half) and halves.follows(range.min.float, range.max.float)
    :scaled(steps) =>
      declared.kind is some(:scaled(scale, offset)) and steps.follows(scale, offset, range)
  }
}
