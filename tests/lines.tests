// Checks that a file is read however its lines are laid out and ended.

import random
import signaldb { compile }
import ./helpers { problems, rig }

test "files from other editors are read" {
  expect compile("").frames.is_empty()
  expect compile("\u{feff}frame\ta size=1\r\nframe b size=1#\r\n").frames.size == 2
  expect compile(concat(["frame a size=1 # ", [u8(0xb0)], "C"])).frames.size == 1
  expect problems(concat(["frame ", [u8(0xb0)], " size=1"])).starts_with("line 1: the name")
}

test "a comment ends at a CR, and doesn't hide the lines below it" {
  flag = "start=0 length=1 little unsigned scale=1 min=0 max=1"
  expect compile("# A bus.\rframe a size=1\rframe b size=1\r").frames.size == 2
  expect problems("frame a size=1  # Flags.\rsignal x {flag}\rsignal y {flag}\r")
    == "line 3: bit 0 already belongs to the signal on line 2"
}

test "a line that's well written is read, however it's laid out" (seed: u64, pad: u8) {
  var rng = random.new(seed), text = ""
  for content in rig.lines() {
    var words = content.cut('#').0.words().list()
    if words.size > 2 { rng.shuffle(edit words[2..]) }
    gap = [" ", "\t", "  \t"][pad % 3]
    text.add(gap + words.join(gap) + ["\n", "\r\n", "#half\n", "\n\n"][rng.below(4)])
  }

  expect compile(text).summary() == compile(rig).summary()
}

type LineEnd = lf | cr_lf | cr

test "no line is lost or misnumbered, however the lines end" (lines: List<(LineEnd, Bool)>) {
  var sound = "", faulty = ""
  for i, (end, has_comment) in lines {
    comment = if has_comment { " # A remark." } else { "" }
    ending = match end {
      :lf => "\n"
      :cr_lf => "\r\n"
      :cr => "\r"
    }

    sound.add("frame f{i} size=1{comment}{ending}")
    faulty.add("frame f{i}{comment}{ending}")
  }

  expect compile(sound).frames.map(each => each.name) == List.filled_by(lines.size, i => "f{i}")
  expect problems(faulty)
    == List.filled_by(lines.size, i => "line {i + 1}: `size` is missing").join("\n")
}
