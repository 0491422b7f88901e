// What the tests of several subjects share.

import codec
import signaldb { Frame }

// A sound file, with each kind of signal and an empty frame.
pub const rig = """
  # A test rig.
  frame drive id=0x101 size=6
    signal speed start=0  length=12 little signed   scale=0.01 min=-20 max=20  # m/s
    signal heat  start=23 length=10 big    unsigned scale=0.25 offset=-40 min=-40 max=150
    signal gain  start=39 length=16 big    signed   half min=-8 max=8

  frame heartbeat size=0
  """

// Returns a file's problems, one on each line, or nothing if it's accepted.
pub fn problems(definitions: [u8]) -> Text {
  _ = signaldb.compile(definitions) catch rejected { return "{rejected}" }
  ""
}

// Returns a file with a change to one line.
pub fn changed(file: Str, line: Int, before: Str, after: Str) -> Text {
  var lines = file.lines().map(content => "{content}")
  if not lines[line - 1].contains(before) { panic("the line doesn't say that") }
  lines[line - 1] = lines[line - 1].replace(before, after)
  lines.join("\n")
}

// Returns a file whose frame is just large enough for its one signal, which is `s` on line 2.
pub fn file_with(length: Int, settings: Str) -> Text {
  "frame f size={length.ceil_div(8)}\nsignal s start=0 length={length} little {settings}"
}

pub fn frame_with(length: Int, settings: Str) -> Frame {
  signaldb.compile(file_with(length, settings)).frames[0]
}

// Returns the lines of such a file's summary from the table's one row onward.
pub fn row_and_remarks(file: Str) -> List<Text> {
  summary = signaldb.compile(file).summary()
  legend = summary.cut_text("\n\n").1 else panic("a blank line follows the bit map")
  legend.lines()[1..].map(line => "{line}")
}

pub fn bytes_of(hex: Str) -> List<u8> { codec.from_hex(hex) else panic("that isn't hex") }
