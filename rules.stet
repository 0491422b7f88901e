// What a file declares, and which of its lines break which rules. Only claims use this. It starts
// from each line as `syntax.read_line` reads it, and keeps none of the compiler's state.

import ./field { Width }
import ./frame { Frame }
import ./half_float { is_within_halves, rounded }
import ./page { Page }
import ./placement { Placement }
import ./problem { Fault, Problem }
import ./scaling { Scaling }
import ./signal { Encoding, Signal }
import ./syntax { FrameLine, PageLine, SignalLine, Statement }

// A frame's line, and those of its shared signals and its pages. The lines above the first frame
// are a stray section.
pub spec data Section {
  header: FrameLine,
  signals: List<SignalLine> = [],
  pages: List<PageSection> = [],
  // The first signal that says `selector`, wherever it is.
  selector: SignalLine? = none,
  is_stray: Bool = false,
}

// A page's line, and those of its own signals.
pub spec data PageSection { header: PageLine, signals: List<SignalLine> = [] }

pub spec fn sections_of(lines: [Str]) -> List<Section> {
  last = lines.last() else return []
  above = sections_of(lines[..lines.size - 1])
  if syntax.read_line(last) is some(line) { extended(above, line.statement) } else { above }
}

pub spec fn extended(above: [Section], statement: Statement) -> List<Section> {
  match statement {
    :frame(header) => above + [Section { header }]
    :misspelled_frame => above + [Section { header: unknown_frame() }]
    :page(header) => with_open(above, open_of(above).with_page(header))
    :misspelled_page => with_open(above, open_of(above).with_page(unknown_page()))
    :signal(declared) => with_open(above, open_of(above).with_signal(declared))
    :unknown => above
  }
}

pub spec fn unknown_frame() -> FrameLine { FrameLine { name: none, id: none, size: none } }

pub spec fn unknown_page() -> PageLine { PageLine { name: none, values: none } }

// The section that the next page or signal belongs to.
pub spec fn open_of(above: [Section]) -> Section {
  above.last() else Section { header: unknown_frame(), is_stray: true }
}

pub spec fn with_open(above: [Section], open: Section) -> List<Section> {
  if above.is_empty() { [open] } else { above[..above.size - 1] + [open] }
}

pub spec fn Section.with_page(self, header: PageLine) -> Section {
  Section { ..self, pages: @pages + [PageSection { header }] }
}

pub spec fn Section.with_signal(self, declared: SignalLine) -> Section {
  claim identical(result.signals_in_scope(), @signals_in_scope() + [declared])
  claim every name: Text { result.has_page(name) == @has_page(name) }
  claim every value: i128 { result.has_value(value) == @has_value(value) }

  selector = if @selector is none and declared.is_selector { some(declared) } else { @selector }
  open = @pages.last() else return Section { ..self, signals: @signals + [declared], selector }
  pages = @pages[..@pages.size - 1] + [PageSection { ..open, signals: open.signals + [declared] }]
  Section { ..self, pages, selector }
}

// The signals that the next one is checked against: the shared ones, and then the last page's own.
pub spec fn Section.signals_in_scope(self) -> List<SignalLine> {
  if @pages.last() is some(open) { @signals + open.signals } else { @signals }
}

pub spec type Rule =
  | readable
  | in_a_frame
  | unique_name
  | unique_id
  | inside_frame
  | no_overlap
  | reach
  | has_step
  | has_two_steps
  | fits_floats
  | absent_fits
  | absent_out_of_range
  | half_length
  | half_range
  | half_has_two_values
  | half_sign
  | plain_selector
  | one_selector
  | selector_above_pages
  | has_selector
  | value_in_range
  | unique_value

pub spec fn rule_of(fault: Fault) -> Rule {
  match fault {
    :outside_any_frame | :page_outside_any_frame => :in_a_frame
    :name_in_use(_) => :unique_name
    :id_in_use(_) => :unique_id
    :outside_frame(_) => :inside_frame
    :overlap(_) => :no_overlap
    :out_of_reach(_, _) => :reach
    :no_step_in_range => :has_step
    :one_step_in_range => :has_two_steps
    :too_many_steps => :fits_floats
    :absent_too_wide(_) => :absent_fits
    :absent_in_range(_) => :absent_out_of_range
    :half_length => :half_length
    :half_range => :half_range
    :half_too_narrow => :half_has_two_values
    :negative_unsigned_half => :half_sign
    :bad_selector => :plain_selector
    :second_selector(_) => :one_selector
    :selector_in_page => :selector_above_pages
    :no_selector => :has_selector
    :value_out_of_range(_) => :value_in_range
    :value_in_use(_) => :unique_value
    else => :readable
  }
}

pub spec fn mentions(faults: [Fault], rule: Rule) -> Bool {
  any fault in faults { rule_of(fault) == rule }
}

// Whether `problems` has one for each rule that each line breaks, and no others.
pub spec fn is_full_report(problems: [Problem], lines: [Str]) -> Bool {
  every line: Int {
    every rule: Rule {
      is_reported(problems, line, rule) == line_breaks(lines, line, rule)
    }
  }
}

pub spec fn are_distinct(problems: [Problem]) -> Bool {
  every later in 0..problems.size {
    every earlier in 0..later { problems[earlier] != problems[later] }
  }
}

pub spec fn is_reported(problems: [Problem], line: Int, rule: Rule) -> Bool {
  any problem in problems { problem.line == line and rule_of(problem.fault) == rule }
}

pub spec fn is_sound(lines: [Str]) -> Bool {
  every line in 1..=lines.size {
    every rule: Rule { not line_breaks(lines, line, rule) }
  }
}

// Lines count from 1.
pub spec fn line_breaks(lines: [Str], line: Int, rule: Rule) -> Bool {
  opaque

  1 <= line <= lines.size
    and syntax.read_line(lines[line - 1]) is some(found)
    and (mentions(found.faults, rule)
      or breaks(sections_of(lines[..line - 1]), found.statement, rule))
}

// A rule that needs a setting which couldn't be read isn't broken, here or below.
pub spec fn breaks(above: [Section], statement: Statement, rule: Rule) -> Bool {
  match statement {
    :frame(header) => frame_breaks(above, header, rule)
    :page(header) => {
      if rule is :in_a_frame { return not has_frame(above) }
      if rule is :has_selector { return has_frame(above) and open_of(above).selector is none }
      page_breaks(open_of(above), header, rule)
    }
    :signal(declared) => {
      if rule is :in_a_frame { return not has_frame(above) }
      signal_breaks(open_of(above), declared, rule)
        or selector_breaks(open_of(above), declared, rule)
    }
    :misspelled_frame | :misspelled_page | :unknown => false
  }
}

pub spec fn has_frame(above: [Section]) -> Bool { above.last() is some(open) and not open.is_stray }

pub spec fn frame_breaks(above: [Section], header: FrameLine, rule: Rule) -> Bool {
  match rule {
    :unique_name => header.name is some(name) and has_name(above, name)
    :unique_id => header.id is some(id) and has_id(above, id)
    else => false
  }
}

pub spec fn has_name(sections: [Section], name: Str) -> Bool {
  any section in sections { section.header.name == name }
}

pub spec fn has_id(sections: [Section], id: u64) -> Bool {
  any section in sections { section.header.id == id }
}

pub spec fn page_breaks(open: Section, header: PageLine, rule: Rule) -> Bool {
  match rule {
    :unique_name => header.name is some(name) and open.has_page(name)
    :value_in_range => open.selector?.range is some(range)
      and any value: i128 { header.has(value) and not range.includes(value) }
    :unique_value => any value: i128 { header.has(value) and open.has_value(value) }
    else => false
  }
}

pub spec fn Section.has_page(self, name: Str) -> Bool {
  any page in @pages { page.header.name == name }
}

pub spec fn Section.has_value(self, value: Int) -> Bool {
  any page in @pages { page.header.has(value) }
}

pub spec fn selector_breaks(open: Section, declared: SignalLine, rule: Rule) -> Bool {
  declared.is_selector and match rule {
    :plain_selector => declared.is_signed == true
      or declared.kind is some(:half)
      or (declared.kind is some(:scaled(scale, offset))
        and (scale.exact().top != scale.exact().bottom or offset.exact().top != 0))
    :one_selector => open.selector is not none
    :selector_above_pages => open.selector is none and not open.pages.is_empty()
    else => false
  }
}

pub spec fn signal_breaks(open: Section, declared: SignalLine, rule: Rule) -> Bool {
  match rule {
    :unique_name => declared.name is some(name) and has_signal(open.signals_in_scope(), name)
    :inside_frame => place_of(declared) is some(place)
      and open.header.size is some(size)
      and not place.is_inside(size)
    :no_overlap => place_of(declared) is some(place)
      and any index in 0..place.length { uses(open.signals_in_scope(), place.position(index)) }
    else => encoding_breaks(declared, rule)
  }
}

pub spec fn has_signal(signals: [SignalLine], name: Str) -> Bool {
  any declared in signals { declared.name == name }
}

pub spec fn uses(signals: [SignalLine], bit: Int) -> Bool {
  any declared in signals { place_of(declared) is some(place) and place.covers(bit) }
}

pub spec fn place_of(declared: SignalLine) -> Placement? {
  Placement { start: try declared.start, length: try declared.length, order: try declared.order }
}

pub spec fn encoding_breaks(declared: SignalLine, rule: Rule) -> Bool {
  if rule is :absent_fits {
    return declared.absent is some(pattern)
      and declared.length is some(length)
      and pattern >= 1 << length
  }

  match declared.kind {
    some(:half) => half_breaks(declared, rule)
    some(:scaled(scale, offset)) => {
      length = declared.length else return false
      is_signed = declared.is_signed else return false
      range = declared.range else return false
      width = Width { length, is_signed }
      scaling_breaks(Scaling.of(scale, offset, range), width, absent_of(declared), rule)
    }
    none => false
  }
}

// The raw value whose bits are the line's `absent` pattern, in two's complement if it's signed.
pub spec fn absent_of(declared: SignalLine) -> Int? {
  (pattern, length) = (try declared.absent, try declared.length)
  if pattern >= 1 << length { return none }
  is_negative = try declared.is_signed and pattern >= 1 << (length - 1)
  if is_negative { Int(pattern) - (1 << length) } else { Int(pattern) }
}

// Only the first of these that applies counts as broken.
pub spec fn scaling_breaks(scaling: Scaling, width: Width, absent: Int?, rule: Rule) -> Bool {
  if not scaling.is_reached(width) { return rule is :reach }
  if not scaling.has_step() { return rule is :has_step }
  if not scaling.fits_floats() { return rule is :fits_floats }
  if absent is some(raw) and scaling.is_in_range(raw) { return rule is :absent_out_of_range }
  rule is :has_two_steps and scaling.is_stuck()
}

pub spec fn half_breaks(declared: SignalLine, rule: Rule) -> Bool {
  if rule is :half_length { return declared.length is some(length) and length != 16 }
  range = declared.range else return false
  is_reached = is_within_halves(range.min.float) and is_within_halves(range.max.float)
  match rule {
    :half_range => not is_reached
    :half_has_two_values => is_reached
      and not range.max.exact().is_at_most(range.min.exact())
      and rounded(range.min.float) == rounded(range.max.float)
    :half_sign => declared.is_signed == false and range.min.float < 0.0
    else => false
  }
}

// Whether the frames are those that the sections declare, in their order and with none left out.
pub spec fn are_frames_of(frames: [Frame], sections: [Section]) -> Bool {
  frames.size == sections.size and every i in 0..frames.size { is_frame_of(frames[i], sections[i]) }
}

pub spec fn is_frame_of(frame: Frame, section: Section) -> Bool {
  section.header.name == frame.name
    and section.header.id == frame.id
    and section.header.size == frame.size
    and are_signals_of(frame.signals, section.signals)
    and are_pages_of(frame.pages, section.pages)
}

// That each page has its frame's shared signals is Frame's own claim.
pub spec fn are_pages_of(pages: [Page], sections: [PageSection]) -> Bool {
  pages.size == sections.size and every i in 0..pages.size { is_page_of(pages[i], sections[i]) }
}

pub spec fn is_page_of(page: Page, section: PageSection) -> Bool {
  section.header.name == page.name
    and section.header.values == page.values
    and are_signals_of(page.own_signals, section.signals)
}

pub spec fn are_signals_of(signals: [Signal], lines: [SignalLine]) -> Bool {
  signals.size == lines.size and every i in 0..signals.size { is_signal_of(signals[i], lines[i]) }
}

pub spec fn is_signal_of(signal: Signal, declared: SignalLine) -> Bool {
  opaque

  declared.name == signal.name
    and declared.is_selector == signal.is_selector
    and place_of(declared) == signal.field.placement
    and is_encoding_of(signal.encoding, declared)
    // A half's raw value is its bit pattern, which Signal's own claim keeps unsigned.
    and (signal.encoding is :half(_) or declared.is_signed == signal.field.is_signed)
}

pub spec fn is_encoding_of(encoding: Encoding, declared: SignalLine) -> Bool {
  range = declared.range else return false
  match encoding {
    :half(halves) =>
      declared.kind is some(:half) and halves.follows(range.min.float, range.max.float)
    :scaled(steps) => declared.kind is some(:scaled(scale, offset))
      and steps.follows(scale, offset, range)
      and steps.absent == absent_of(declared)
  }
}
