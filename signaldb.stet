// Compiles signal definitions into tables that pack physical values into frames and unpack them.

pub module

import ./compiler
import ./frame
import ./page
import ./problem
import ./rules
import ./setting
import ./signal
import ./summary
import ./values

must only panic explicitly

pub type Frame = frame.Frame
pub type Page = page.Page
pub type Values = values.Values
pub type Span = values.Span
pub type Signal = signal.Signal
pub type Refusal = signal.Refusal
pub type Mismatch = signal.Mismatch
pub type Rejected = problem.Rejected
pub type Problem = problem.Problem
pub type Fault = problem.Fault
pub type Overlap = problem.Overlap
pub type Repeat = problem.Repeat
pub type Setting = setting.Setting

// A file's frames, in the order that it gives them.
pub type Database {
  pub readonly frames: List<Frame>,
  by_name: Map<Text, Int>,
  by_id: Map<u64, Int>,
}
  claim are_indexed(@frames, @by_name, @by_id)

spec fn are_indexed(frames: [Frame], by_name: Map<Text, Int>, by_id: Map<u64, Int>) -> Bool {
  (every name, index in by_name { frames.get(index) is some(found) and found.name == name })
    and (every id, index in by_id { frames.get(index) is some(found) and found.id == id })
    and every each in frames {
      by_name.has(each.name) and if each.id is some(id) { by_id.has(id) } else { true }
    }
}

// Compiles a file of definitions, or fails with every problem in it. It takes bytes, so that a
// comment may be in another encoding than UTF-8.
pub fn compile(definitions: [u8]) -> Database fails Rejected {
  spec lines = text_of(definitions).lines()

  claim succeeds == rules.is_sound(lines)
  claim if succeeds { rules.are_frames_of(result.frames, rules.sections_of(lines)) }
  claim if fails rejected { rules.is_full_report(rejected.problems, lines) }
  claim if fails rejected { rules.are_distinct(rejected.problems) }

  frames = compiler.compile_frames(text_of(definitions))
  var by_name = Map<Text, Int>(), by_id = Map<u64, Int>()
  for index, each in frames {
    invariant are_indexed(frames[..index], by_name, by_id)

    by_name[each.name] = index
    if each.id is some(id) { by_id[id] = index }
  }

  Database { frames, by_name, by_id }
}

// Ends every line with LF. Editors show a lone CR as a line's end, so a comment has to stop there.
fn text_of(definitions: [u8]) -> Text {
  definitions.utf8_lossy().replace("\r\n", "\n").replace("\r", "\n")
}

pub fn Database.frame(self, name: Str) -> read Frame? {
  claim (result is not none) == @frames.any(each => each.name == name)
  claim if result is some(found) {
    found.name == name and @frames.any(each => identical(each, found))
  }

  @frame_at(try @by_name.get(name))
}

pub fn Database.frame_with_id(self, id: u64) -> read Frame? {
  claim (result is not none) == @frames.any(each => each.id == id)
  claim if result is some(found) {
    found.id == id and @frames.any(each => identical(each, found))
  }

  @frame_at(try @by_id.get(id))
}

// Returns each frame's and each page's bit map and signals, as text for a reviewer.
pub fn Database.summary(self) -> Text { @frames.map(summary.of_frame).join("\n") }

fn Database.frame_at(self, index: Int) -> read Frame {
  @frames.get(index) else panic("the maps only hold the positions of frames")
}
