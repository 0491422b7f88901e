// Follows a file's lines from frame to frame, and collects their problems. It carries on past each
// fault, and skips only the checks that need something which couldn't be read.

part proofs/compiler

import ./first_use { earlier_use }
import ./frame { Frame }
import ./open_frame { OpenFrame }
import ./problem { Fault, Problem, Rejected }
import ./rules { Rule, Section, mentions }
import ./syntax { FrameLine, Line, PageLine, Statement }

must only panic explicitly

// Each map gives the line that first used a name or an id.
type Compiler {
  frames: List<Frame> = [],
  // The lines above the first frame go in a nameless one, and are checked against each other there.
  open: OpenFrame = OpenFrame.unknown(),
  has_frame: Bool = false,
  frame_names: Map<Text, Int> = Map(),
  frame_ids: Map<u64, Int> = Map(),
}

pub fn compile_frames(text: Str) -> List<Frame> fails Rejected {
  spec lines = text.lines()

  claim succeeds == rules.is_sound(lines)
  claim if succeeds { rules.are_frames_of(result, rules.sections_of(lines)) }
  claim if fails rejected { rules.is_full_report(rejected.problems, lines) }
  claim if fails rejected { rules.are_distinct(rejected.problems) }

  var compiler = Compiler {}, problems = List<Problem>()
  spec var above = List<Section>()
  for index, content in text.lines() {
    invariant identical(above, rules.sections_of(lines[..index]))
    invariant compiler.tracks(above, index + 1)
    invariant if problems.is_empty() { compiler.holds(above) }
    invariant every number: Int {
      every rule: Rule {
        rules.is_reported(problems, number, rule)
          == (number <= index and rules.line_breaks(lines, number, rule))
      }
    }

    line = index + 1
    Line { statement, faults: found } = syntax.read_line(content) else continue
    var faults = found
    compiler.check_line(statement, line, edit faults, proof_only(above))
    report(faults, line, edit problems)
    spec above = rules.extended(above, statement)
  }

  prove if problems.first() is some(first) {
    rules.is_reported(problems, first.line, rules.rule_of(first.fault))
  }

  if not problems.is_empty() { fail Rejected { problems } }
  compiler.close_frame(OpenFrame.unknown(), proof_only(above))
  compiler.frames
}

// Adds a problem for each fault, unless the line has had the same one.
fn report(take faults: List<Fault>, line: Int, edit problems: List<Problem>) {
  proved require rules.are_distinct(problems), every problem in problems { problem.line < line }
  claim rules.are_distinct(problems) and every problem in problems { problem.line <= line }
  claim problems.is_empty() == ((old problems).is_empty() and (old faults).is_empty())
  claim every number: Int {
    every rule: Rule {
      rules.is_reported(problems, number, rule)
        == (rules.is_reported(old problems, number, rule)
          or (number == line and mentions(old faults, rule)))
    }
  }

  var seen = Set<Fault>()
  for at, fault in take faults {
    invariant every earlier: Fault { seen.has(earlier) == (old faults)[..at].has(earlier) }
    invariant every number: Int {
      every rule: Rule {
        rules.is_reported(problems, number, rule)
          == (rules.is_reported(old problems, number, rule)
            or (number == line and mentions((old faults)[..at], rule)))
      }
    }

    if seen.add(fault) { problems.push(Problem { line, fault }) }
  }
}

// Checks a line against those above it, and adds what's wrong to the faults that reading it found.
fn Compiler.check_line(
  edit self,
  statement: Statement,
  line: Int,
  edit faults: List<Fault>,
  above: ProofOnly<List<Section>>,
) {
  spec section = rules.open_of(above)

  proved require @tracks(above, line)
  claim @tracks(rules.extended(above, statement), line + 1)
  claim faults.size >= old faults.size
  claim if faults.is_empty() and statement.is_complete() and (old self).holds(above) {
    @holds(rules.extended(above, statement))
  }

  claim every rule: Rule {
    mentions(faults, rule) == (mentions(old faults, rule) or rules.breaks(above, statement, rule))
  }

  // Having no frame is a fault of the whole line, so it goes in front of those in the line's words.
  // Every other fault comes after them.
  match statement {
    :frame(header) => @open_frame(header, line, edit faults, above)
    :page(header) => {
      if not @has_frame {
        faults.insert(0, :page_outside_any_frame)
      } else if not @open.has_selector() {
        faults.push(:no_selector)
      }

      @open.open_page(header, line, edit faults, proof_only(section))
    }
    :signal(declared) => {
      if not @has_frame { faults.insert(0, :outside_any_frame) }
      @open.add_signal(declared, line, edit faults, proof_only(section))
    }
    // The signals below it mustn't be checked against the last frame.
    :misspelled_frame => {
      @close_frame(OpenFrame.unknown(), above)
      @has_frame = true
    }
    :misspelled_page =>
      @open.open_page(PageLine { name: none, values: none }, line, edit faults, proof_only(section))
    :unknown => {}
  }
}

fn Compiler.open_frame(
  edit self,
  header: FrameLine,
  line: Int,
  edit faults: List<Fault>,
  above: ProofOnly<List<Section>>,
) {
  proved require @tracks(above, line)
  claim @tracks(above + [Section { header }], line + 1)
  claim faults.size >= old faults.size
  claim if Statement.frame(header).is_complete() and (old self).holds(above) {
    @holds(above + [Section { header }])
  }

  claim every rule: Rule {
    mentions(faults, rule)
      == (mentions(old faults, rule) or rules.frame_breaks(above, header, rule))
  }

  if header.name is some(name) and earlier_use(edit @frame_names, name, line) is some(first) {
    faults.push(:name_in_use(first))
  }

  if header.id is some(id) and earlier_use(edit @frame_ids, id, line) is some(first) {
    faults.push(:id_in_use(first))
  }

  @close_frame(OpenFrame(header), above)
  @has_frame = true
}

// Keeps the open frame if it has a name, and puts `next` in its place.
// This and `finish` are inline, since moving a whole OpenFrame through two calls slows compiling.
inline fn Compiler.close_frame(edit self, take next: OpenFrame, above: ProofOnly<List<Section>>) {
  claim if (old self).holds(above) { rules.are_frames_of(@frames, above) }

  open = replace(edit @open, next)
  @frames.push(open.finish(proof_only(rules.open_of(above))) else return)
}
