// Turns a file's lines into frames. It carries on past each fault, and skips only the checks that
// need something which couldn't be read.

part proofs/compiler

import ./frame { Frame }
import ./layout { Layout }
import ./number { Range }
import ./paging { Paging }
import ./placement { ends_inside }
import ./problem { Fault, Problem, Rejected }
import ./rules { Rule, Section, mentions }
import ./signal_line
import ./syntax { FrameLine, Line, PageLine, SignalLine, Statement }
import ./values { Values, covers }

must only panic explicitly

// Each map gives the line that first used a name or an id.
type Compiler {
  frames: List<Frame> = [],
  open: OpenFrame? = none,
  // Lines above the first frame open a nameless one, so `open` doesn't tell this.
  has_frame: Bool = false,
  frame_names: Map<Text, Int> = Map(),
  frame_ids: Map<u64, Int> = Map(),
}

// The frame that signals are being added to. If its size couldn't be read, its layout's is 0.
type OpenFrame {
  header: FrameLine,
  layout: Layout,
  signal_names: Map<Text, Int> = Map(),
  // In a page, the shared signals' names are here instead.
  shared_names: Map<Text, Int> = Map(),
  selector: Selector? = none,
  paging: Paging? = none,
  page_names: Map<Text, Int> = Map(),
}
  claim if @paging is some(paging) { paging.is_for(@layout) }

// A frame's first signal that says `selector`, however faulty it is.
type Selector { line: Int, range: Range? }

pub fn compile_frames(text: Str) -> List<Frame> fails Rejected {
  spec lines = text.lines()

  claim succeeds == rules.is_sound(lines)
  claim if succeeds { rules.are_frames_of(result, rules.sections_of(lines)) }
  claim if fails rejected { rules.is_full_report(rejected.problems, lines) }
  claim if fails rejected { rules.are_distinct(rejected.problems) }

  var compiler = Compiler {}, problems = List<Problem>()
  spec var above = List<Section>()
  for index, content in text.lines() {
    invariant identical(above, rules.sections_of(lines[..index]))
    invariant compiler.tracks(above, index + 1)
    invariant if problems.is_empty() { compiler.holds(above) }
    invariant every number: Int {
      every rule: Rule {
        rules.is_reported(problems, number, rule)
          == (number <= index and rules.line_breaks(lines, number, rule))
      }
    }

    line = index + 1
    Line { statement, faults: found } = syntax.read_line(content) else continue
    var faults = found
    compiler.add(statement, line, edit faults, proof_only(above))
    report(faults, line, edit problems)
    spec above = rules.extended(above, statement)
  }

  prove if problems.first() is some(first) {
    rules.is_reported(problems, first.line, rules.rule_of(first.fault))
  }

  if not problems.is_empty() { fail Rejected { problems } }
  compiler.close_frame(proof_only(above))
  compiler.frames
}

// Adds a problem for each fault, unless the line has had the same one.
fn report(take faults: List<Fault>, line: Int, edit problems: List<Problem>) {
  proved require rules.are_distinct(problems), every problem in problems { problem.line < line }
  claim rules.are_distinct(problems) and every problem in problems { problem.line <= line }
  claim problems.is_empty() == ((old problems).is_empty() and (old faults).is_empty())
  claim every number: Int {
    every rule: Rule {
      rules.is_reported(problems, number, rule)
        == (rules.is_reported(old problems, number, rule)
          or (number == line and mentions(old faults, rule)))
    }
  }

  var seen = Set<Fault>()
  for at, fault in take faults {
    invariant every earlier: Fault { seen.has(earlier) == (old faults)[..at].has(earlier) }
    invariant every number: Int {
      every rule: Rule {
        rules.is_reported(problems, number, rule)
          == (rules.is_reported(old problems, number, rule)
            or (number == line and mentions((old faults)[..at], rule)))
      }
    }

    if seen.add(fault) { problems.push(Problem { line, fault }) }
  }
}

// Checks a line against those above it, and adds what's wrong to the faults that reading it found.
fn Compiler.add(
  edit self,
  statement: Statement,
  line: Int,
  edit faults: List<Fault>,
  above: ProofOnly<List<Section>>,
) {
  proved require @tracks(above, line)
  claim @tracks(rules.extended(above, statement), line + 1)
  claim faults.size >= old faults.size
  claim if faults.is_empty() and statement.is_complete() and (old self).holds(above) {
    @holds(rules.extended(above, statement))
  }

  claim every rule: Rule {
    mentions(faults, rule) == (mentions(old faults, rule) or rules.breaks(above, statement, rule))
  }

  match statement {
    :frame(header) => @open_frame(header, line, edit faults, above)
    :page(header) => {
      if not @has_frame {
        faults.insert(0, :page_outside_any_frame)
      } else if @open?.selector is none {
        faults.push(:no_selector)
      }

      @open_page(header, line, edit faults, above)
    }
    :signal(declared) => {
      if not @has_frame { faults.insert(0, :outside_any_frame) }
      @add_signal(declared, line, edit faults, above)
    }
    // The signals below it mustn't be checked against the last frame.
    :misspelled_frame => {
      @close_frame(above)
      @open = OpenFrame.unknown()
      @has_frame = true
    }
    :misspelled_page => @open_page(PageLine { name: none, values: none }, line, edit faults, above)
    :unknown => {}
  }
}

fn Compiler.open_frame(
  edit self,
  header: FrameLine,
  line: Int,
  edit faults: List<Fault>,
  above: ProofOnly<List<Section>>,
) {
  proved require @tracks(above, line)
  claim @tracks(above + [Section { header }], line + 1)
  claim faults.size >= old faults.size
  claim if Statement.frame(header).is_complete() and (old self).holds(above) {
    @holds(above + [Section { header }])
  }

  claim every rule: Rule {
    mentions(faults, rule)
      == (mentions(old faults, rule) or rules.frame_breaks(above, header, rule))
  }

  if header.name is some(name) and earlier_use(edit @frame_names, name, line) is some(first) {
    faults.push(:name_in_use(first))
  }

  if header.id is some(id) and earlier_use(edit @frame_ids, id, line) is some(first) {
    faults.push(:id_in_use(first))
  }

  @close_frame(above)
  @open = OpenFrame(header)
  @has_frame = true
}

fn Compiler.open_page(
  edit self,
  header: PageLine,
  line: Int,
  edit faults: List<Fault>,
  above: ProofOnly<List<Section>>,
) {
  spec section = rules.open_of(above)
  spec after = rules.with_open(above, section.with_page(header))

  proved require @tracks(above, line)
  claim @tracks(after, line + 1)
  claim faults.size >= old faults.size
  claim if faults.is_empty()
      and header.is_complete()
      and section.selector is not none
      and (old self).holds(above) {
    @holds(after)
  }

  claim every rule: Rule {
    mentions(faults, rule)
      == (mentions(old faults, rule) or rules.page_breaks(section, header, rule))
  }

  if @open is none { @open = OpenFrame.unknown() }
  if edit @open is some(frame) {
    frame.open_page(header, line, edit faults, proof_only(section))
  }
}

fn Compiler.add_signal(
  edit self,
  declared: SignalLine,
  line: Int,
  edit faults: List<Fault>,
  above: ProofOnly<List<Section>>,
) {
  spec section = rules.open_of(above)
  spec after = rules.with_open(above, section.with_signal(declared))

  proved require @tracks(above, line)
  claim @tracks(after, line + 1)
  claim faults.size >= old faults.size
  claim if faults.is_empty() and declared.is_complete() and @has_frame and (old self).holds(above) {
    @holds(after)
  }

  claim every rule: Rule {
    mentions(faults, rule)
      == (mentions(old faults, rule)
        or rules.signal_breaks(section, declared, rule)
        or rules.selector_breaks(section, declared, rule))
  }

  if @open is none { @open = OpenFrame.unknown() }
  if edit @open is some(frame) { frame.add(declared, line, edit faults, proof_only(section)) }
}

fn Compiler.close_frame(edit self, above: ProofOnly<List<Section>>) {
  claim if (old self).holds(above) { rules.are_frames_of(@frames, above) }

  var open = @open.take() else return
  open.close_page(proof_only(rules.open_of(above)))
  OpenFrame { header, layout, paging, .. } = take open
  name = header.name else return
  pages = if take paging is some(done) { done.pages } else { [] }
  @frames.push(Frame(name, header.id, layout, pages))
}

fn OpenFrame.new(header: FrameLine) -> OpenFrame {
  OpenFrame { header, layout: Layout(header.size else 0) }
}

fn OpenFrame.unknown() -> OpenFrame { OpenFrame(FrameLine { name: none, id: none, size: none }) }

fn OpenFrame.open_page(
  edit self,
  header: PageLine,
  line: Int,
  edit faults: List<Fault>,
  section: ProofOnly<Section>,
) {
  proved require @tracks(section, line)
  claim @tracks(section.with_page(header), line + 1)
  claim faults.size >= old faults.size
  claim if faults.is_empty()
      and header.is_complete()
      and section.selector is not none
      and (old self).holds(section) {
    @holds(section.with_page(header))
  }

  claim every rule: Rule {
    mentions(faults, rule)
      == (mentions(old faults, rule) or rules.page_breaks(section, header, rule))
  }

  @close_page(section)
  if @paging is none {
    @paging = Paging(@layout.signals)
    @layout.share()
    @shared_names = replace(edit @signal_names, Map())
  }

  if header.name is some(name) and earlier_use(edit @page_names, name, line) is some(first) {
    faults.push(:name_in_use(first))
  }

  if header.values is some(values)
      and @selector?.range is some(range)
      and value_outside(values, range) is some(value) {
    faults.push(:value_out_of_range(value))
  }

  if edit @paging is some(paging) and paging.open_page(header, line) is some(repeat) {
    faults.push(:value_in_use(repeat))
  }
}

// Ends the open page, if there is one, which leaves just the shared signals.
fn OpenFrame.close_page(edit self, section: ProofOnly<Section>) {
  claim @layout.shares_like(old @layout)
  claim if old @paging is some(before) {
    @paging is some(paging)
      and @signal_names.is_empty()
      and identical(@layout.signals, paging.shared.value)
      and (every bit: Int { @layout.uses(bit) == @layout.shares(bit) })
      and every value: i128 { paging.has(value) == before.has(value) }
  } else {
    identical(self, old self)
  }

  claim if (old self).holds(section) {
    rules.are_signals_of(@layout.signals, section.signals)
      and rules.are_pages_of(@paging?.pages else [], section.pages)
  }

  edit paging = @paging else return
  paging.close_page(edit @layout)
  @signal_names = Map()
}

// Returns the least or the greatest of the values, if that's outside the range.
fn value_outside(values: Values, range: Range) -> u64? {
  claim if result is some(value) { covers(values.spans, value) and not range.includes(value) }
  claim if result is none {
    every value: i128 { not covers(values.spans, value) or range.includes(value) }
  }

  (least, greatest) = ((try values.spans.first()).first, (try values.spans.last()).last)
  if not range.has(least) { return least }
  if not range.has(greatest) { return greatest }
  prove every value: i128 {
    if covers(values.spans, value) { range.includes(value) }
  } by {
    number.has_no_gaps(range, least, value, greatest)
  }

  none
}

fn OpenFrame.add(
  edit self,
  declared: SignalLine,
  line: Int,
  edit faults: List<Fault>,
  section: ProofOnly<Section>,
) {
  proved require @tracks(section, line)
  claim @tracks(section.with_signal(declared), line + 1)
  claim faults.size >= old faults.size
  claim if faults.is_empty() and declared.is_complete() and (old self).holds(section) {
    @holds(section.with_signal(declared))
  }

  claim every rule: Rule {
    mentions(faults, rule)
      == (mentions(old faults, rule)
        or rules.signal_breaks(section, declared, rule)
        or rules.selector_breaks(section, declared, rule))
  }

  @lay_out(declared, line, edit faults, section)
  if declared.is_selector { @add_selector(declared, line, edit faults, section) }
}

fn OpenFrame.lay_out(
  edit self,
  declared: SignalLine,
  line: Int,
  edit faults: List<Fault>,
  section: ProofOnly<Section>,
) {
  proved require @header == section.header, @layout.size == (@header.size else 0)
  proved require @tracks_signals(section.layout(), line)
  claim @tracks_signals(section.layout() + [declared], line + 1)
    and @layout.shares_like(old @layout)
  claim faults.size >= old faults.size
  claim if faults.is_empty()
      and declared.is_complete()
      and @header.size is not none
      and rules.are_signals_of(old @layout.signals, section.layout()) {
    rules.are_signals_of(@layout.signals, section.layout() + [declared])
  }

  claim every rule: Rule {
    mentions(faults, rule)
      == (mentions(old faults, rule) or rules.signal_breaks(section, declared, rule))
  }

  if declared.name is some(name)
      and (@shared_names.get(name) else earlier_use(edit @signal_names, name, line))
        is some(first) {
    faults.push(:name_in_use(first))
  }

  encoded = signal_line.compile_encoding(declared, edit faults)
  placement = signal_line.placement_of(declared) else return
  proof ends_inside(placement, @layout.size)
  if @header.size is some(size) and placement.end() > size {
    faults.push(:outside_frame(placement.end()))
  }

  overlaps = match signal_line.signal_of(declared, placement, encoded, @layout.size) {
    some(signal) => @layout.add(signal, line)
    none => @layout.reserve(placement, line)
  }

  spec before = faults
  for at, overlap in overlaps {
    invariant every rule: Rule {
      mentions(faults, rule) == (mentions(before, rule) or (at > 0 and rule is :no_overlap))
    }

    faults.push(:overlap(overlap))
  }
}

fn OpenFrame.add_selector(
  edit self,
  declared: SignalLine,
  line: Int,
  edit faults: List<Fault>,
  section: ProofOnly<Section>,
) {
  proved require declared.is_selector,
    @tracks_selector(section),
    (@paging is none) == section.pages.is_empty()
  claim @tracks_selector(section.with_signal(declared))
  claim faults.size >= old faults.size
  claim if faults.is_empty() { section.pages.is_empty() }
  claim every rule: Rule {
    mentions(faults, rule)
      == (mentions(old faults, rule) or rules.selector_breaks(section, declared, rule))
  }

  if not signal_line.may_select(declared) { faults.push(:bad_selector) }
  if @selector is some(first) {
    faults.push(:second_selector(first.line))
    return
  }

  if @paging is not none { faults.push(:selector_in_page) }
  @selector = Selector { line, range: declared.range }
}

// Records that a line uses a key, and returns the first line that did if this one wasn't it.
fn earlier_use<K: Key + Copy + Owned>(edit uses: Map<K, Int>, key: K, line: Int) -> Int? {
  first = uses.get_or_insert(key, line)
  if first == line { none } else { first }
}
