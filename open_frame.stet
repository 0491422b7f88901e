// Follows one frame and its pages, and checks each of their lines against those above it.

part proofs/open_frame

import ./first_use { earlier_use }
import ./frame { Frame }
import ./layout { Layout }
import ./number { Range }
import ./paging { Paging }
import ./placement { ends_inside }
import ./problem { Fault }
import ./rules { Rule, Section, mentions }
import ./signal_line { Encoded }
import ./syntax { FrameLine, PageLine, SignalLine }
import ./values { Values, covers }

must only panic explicitly

// The frame that signals are being added to. If its size couldn't be read, its layout's is 0.
pub type OpenFrame {
  pub readonly header: FrameLine,
  layout: Layout,
  signal_names: Map<Text, Int> = Map(),
  // In a page, the shared signals' names are here instead.
  shared_names: Map<Text, Int> = Map(),
  selector: Selector? = none,
  paging: Paging? = none,
  page_names: Map<Text, Int> = Map(),
}
  claim if @paging is some(paging) { paging.is_for(@layout) }

// A frame's first signal that says `selector`, however faulty it is.
type Selector { line: Int, range: Range? }

pub fn OpenFrame.new(header: FrameLine) -> OpenFrame {
  OpenFrame { header, layout: Layout(header.size else 0) }
}

pub fn OpenFrame.unknown() -> OpenFrame {
  OpenFrame(FrameLine { name: none, id: none, size: none })
}

pub fn OpenFrame.has_selector(self) -> Bool { @selector is not none }

// Returns the compiled frame, or none if it has no name.
pub inline fn OpenFrame.finish(take self, section: ProofOnly<Section>) -> Frame? {
  claim if (old self).holds(section) { result is some(frame) and rules.is_frame_of(frame, section) }

  @close_page(section)
  OpenFrame { header, layout, paging, .. } = take self
  pages = if take paging is some(done) { done.pages } else { [] }
  Frame(try header.name, header.id, layout, pages)
}

pub fn OpenFrame.open_page(
  edit self,
  header: PageLine,
  line: Int,
  edit faults: List<Fault>,
  section: ProofOnly<Section>,
) {
  proved require @tracks(section, line)
  claim @tracks(section.with_page(header), line + 1)
  claim faults.size >= old faults.size
  claim if faults.is_empty()
      and header.is_complete()
      and section.selector is not none
      and (old self).holds(section) {
    @holds(section.with_page(header))
  }

  claim every rule: Rule {
    mentions(faults, rule)
      == (mentions(old faults, rule) or rules.page_breaks(section, header, rule))
  }

  @close_page(section)
  if @paging is none {
    @paging = Paging(@layout.signals)
    @layout.share()
    @shared_names = replace(edit @signal_names, Map())
  }

  if header.name is some(name) and earlier_use(edit @page_names, name, line) is some(first) {
    faults.push(:name_in_use(first))
  }

  if header.values is some(values)
      and @selector?.range is some(range)
      and value_outside(values, range) is some(value) {
    faults.push(:value_out_of_range(value))
  }

  if edit @paging is some(paging) and paging.open_page(header, line) is some(repeat) {
    faults.push(:value_in_use(repeat))
  }
}

// Ends the open page, if there is one, which leaves just the shared signals.
fn OpenFrame.close_page(edit self, section: ProofOnly<Section>) {
  claim @layout.shares_like(old @layout)
  claim if old @paging is some(before) {
    @paging is some(paging)
      and @signal_names.is_empty()
      and identical(@layout.signals, paging.shared.value)
      and (every bit: Int { @layout.uses(bit) == @layout.shares(bit) })
      and every value: i128 { paging.has(value) == before.has(value) }
  } else {
    identical(self, old self)
  }

  claim if (old self).holds(section) {
    rules.are_signals_of(@layout.signals, section.signals)
      and rules.are_pages_of(@paging?.pages else [], section.pages)
  }

  edit paging = @paging else return
  paging.close_page(edit @layout)
  @signal_names = Map()
}

// Returns the least or the greatest of the values, if that's outside the range.
fn value_outside(values: Values, range: Range) -> u64? {
  claim if result is some(value) { covers(values.spans, value) and not range.includes(value) }
  claim if result is none {
    every value: i128 { not covers(values.spans, value) or range.includes(value) }
  }

  (least, greatest) = ((try values.spans.first()).first, (try values.spans.last()).last)
  if not range.has(least) { return least }
  if not range.has(greatest) { return greatest }
  prove every value: i128 {
    if covers(values.spans, value) { range.includes(value) }
  } by {
    number.has_no_gaps(range, least, value, greatest)
  }

  none
}

// Checks a signal, in the order that its faults are reported, and keeps it if it can be packed.
pub fn OpenFrame.add_signal(
  edit self,
  declared: SignalLine,
  line: Int,
  edit faults: List<Fault>,
  section: ProofOnly<Section>,
) {
  proved require @tracks(section, line)
  claim @tracks(section.with_signal(declared), line + 1)
  claim faults.size >= old faults.size
  claim if faults.is_empty() and declared.is_complete() and (old self).holds(section) {
    @holds(section.with_signal(declared))
  }

  claim every rule: Rule {
    mentions(faults, rule)
      == (mentions(old faults, rule)
        or rules.signal_breaks(section, declared, rule)
        or rules.selector_breaks(section, declared, rule))
  }

  @take_name(declared, line, edit faults, section)
  encoded = signal_line.compile_encoding(declared, edit faults)
  @take_bits(declared, encoded, line, edit faults, section)
  if declared.is_selector { @take_selector(declared, line, edit faults, section) }
}

fn OpenFrame.take_name(
  edit self,
  declared: SignalLine,
  line: Int,
  edit faults: List<Fault>,
  section: ProofOnly<Section>,
) {
  proved require @tracks_names(section.signals_in_scope(), line)
  claim @tracks_names(section.signals_in_scope() + [declared], line + 1)
  claim faults.size >= old faults.size
  claim every rule: Rule {
    mentions(faults, rule)
      == (mentions(old faults, rule)
        or (rule is :unique_name and rules.signal_breaks(section, declared, rule)))
  }

  if declared.name is some(name)
      and (@shared_names.get(name) else earlier_use(edit @signal_names, name, line))
        is some(first) {
    faults.push(:name_in_use(first))
  }
}

// Takes the signal's bits, however faulty it is, and keeps the signal if it has all that it needs.
fn OpenFrame.take_bits(
  edit self,
  declared: SignalLine,
  take encoded: Encoded?,
  line: Int,
  edit faults: List<Fault>,
  section: ProofOnly<Section>,
) {
  proved require @header == section.header, @layout.size == (@header.size else 0)
  proved require @tracks_bits(section.signals_in_scope())
  proved require if encoded is some(found) { signal_line.is_made_for(found.encoding, declared) }
  claim @tracks_bits(section.signals_in_scope() + [declared]) and @layout.shares_like(old @layout)
  claim faults.size >= old faults.size
  claim if faults.is_empty()
      and declared.is_complete()
      and old encoded is some(found)
      and rules.is_encoding_of(found.encoding, declared)
      and @header.size is not none
      and rules.are_signals_of(old @layout.signals, section.signals_in_scope()) {
    rules.are_signals_of(@layout.signals, section.signals_in_scope() + [declared])
  }

  claim every rule: Rule {
    mentions(faults, rule)
      == (mentions(old faults, rule)
        or (rule is :inside_frame | :no_overlap and rules.signal_breaks(section, declared, rule)))
  }

  placement = signal_line.placement_of(declared) else return
  proof ends_inside(placement, @layout.size)
  if @header.size is some(size) and placement.end() > size {
    faults.push(:outside_frame(placement.end()))
  }

  overlaps = match signal_line.signal_of(declared, placement, encoded, @layout.size) {
    some(signal) => @layout.keep_if_free(signal, line)
    none => @layout.reserve(placement, line)
  }

  spec before = faults
  for at, overlap in overlaps {
    invariant every rule: Rule {
      mentions(faults, rule) == (mentions(before, rule) or (at > 0 and rule is :no_overlap))
    }

    faults.push(:overlap(overlap))
  }
}

// Makes the signal the frame's selector, unless it has one.
fn OpenFrame.take_selector(
  edit self,
  declared: SignalLine,
  line: Int,
  edit faults: List<Fault>,
  section: ProofOnly<Section>,
) {
  proved require declared.is_selector,
    @tracks_selector(section),
    (@paging is none) == section.pages.is_empty()
  claim @tracks_selector(section.with_signal(declared))
  claim faults.size >= old faults.size
  claim if faults.is_empty() { section.pages.is_empty() }
  claim every rule: Rule {
    mentions(faults, rule)
      == (mentions(old faults, rule) or rules.selector_breaks(section, declared, rule))
  }

  if not signal_line.may_select(declared) { faults.push(:bad_selector) }
  if @selector is some(first) {
    faults.push(:second_selector(first.line))
    return
  }

  if @paging is not none { faults.push(:selector_in_page) }
  @selector = Selector { line, range: declared.range }
}
