// Checks names and messages that have invisible, unsafe or look-alike characters.

import signaldb { Problem, Rejected, compile }
import unicode
import ./helpers { problems, rig }

test "a message doesn't pass a file's control characters on to the terminal" {
  // These begin a terminal's command, and reverse the text that follows.
  expect problems("frame a\u{9b}2J size=\u{202e}1") == """
    line 1: the name "a\\u\{9b}2J" has a character that can't be printed
    line 1: `size` has to be a count of bytes, not "\\u\{202e}1"
    """
}

test "no character that's unsafe to print gets from a file into a message or a summary" {
  for code in 0..=0x10ffff {
    char = Char.of(u32(code)) else continue
    if not char.is_unsafe_to_print() { continue }

    // It goes at the end of each word in turn.
    words = rig.split(' ').list()
    for at, word in words {
      if word.is_empty() { continue }
      file = "{words[..=at].join(" ")}{char} {words[at + 1..].join(" ")}"
      shown = compile(file).summary() catch rejected { "{rejected}" }
      expect shown.char_list().filter(each => each != '\n' and each.is_unsafe_to_print()) == []
    }
  }
}

test "a name with an invisible character is refused" {
  flag = "start=0 length=1 little unsigned scale=1 min=0 max=1"
  for name in ["drive\u{200b}", "drive\u{ad}", "drive\u{2060}", "drive\u{a0}"] {
    expect compile("frame {name} size=1\nsignal {name} {flag}") fails Rejected {
      problems: [
        Problem { line: 1, fault: :bad_name(_) },
        Problem { line: 2, fault: :bad_name(_) },
      ],
    }
  }

  expect compile("frame größe size=1\nsignal 速度 {flag}").frame("größe")?.signals.size == 1
}

test "a message shows an invisible character as an escape" {
  expect problems("\u{feff}frame a size=1 # \u{200b}\n\u{feff}frame b size=1")
    == "line 2: a line has to begin with `frame`, `page` or `signal`, not \"\\u\{feff}frame\""

  flag = "start=0 length=1 little unsigned scale=1 min=0 max=1"
  for (name, shown) in [
    ("drive\u{200b}", `drive\u{200b}`),
    ("drive\u{ad}", `drive\u{ad}`),
    ("drive\u{2060}", `drive\u{2060}`),
    ("drive\u{a0}", `drive\u{a0}`),
    ("größe\u{200b}速度", `größe\u{200b}速度`),
  ] {
    message = "the name \"{shown}\" has a character that can't be printed"
    expect problems("frame {name} size=1\nsignal {name} {flag}")
      == "line 1: {message}\nline 2: {message}"
  }
}

test "an invisible character in any word is refused, and the message shows where it is" {
  words = "frame f id=1 size=2 # Hi.\nsignal s start=0 length=8 big signed scale=1/3 offset=1 min=0 max=1".split(
    ' '
  ).list()
  ranges = unicode.property_ranges(each("Default_Ignorable_Code_Point", "White_Space"))
    else panic("Unicode has that property")
  for ends in ranges.chunks(2) {
    for code in ends[0]..=ends[1] {
      // Most of ASCII's white space ends a word or a line.
      if code is 9 | 10 | 12 | 13 | 32 { continue }
      char = Char.of(u32(code)) else panic("the ranges hold characters")
      for at, word in words {
        found = problems("{words[..=at].join(" ")}{char} {words[at + 1..].join(" ")}")
        if word == "#" {
          expect found == ""
        } else {
          expect found.contains("\\u\{{code.hex(1)}}\"") and not found.contains("{char}")
        }
      }
    }
  }
}

test "names that only look alike are different" {
  (composed, combined) = ("\u{e9}", "e\u{301}")
  flag = "length=1 little unsigned scale=1 min=0 max=1"
  frame = compile("""
    frame f size=1
      signal {composed} start=0 {flag}
      signal {combined} start=1 {flag}
    """).frames[0]
  expect frame.pack([0.0, 1.0]) == [0x02]
  expect frame.signal(composed) is some(first) and first.unpack([0x02]) == 0.0
  expect frame.signal(combined) is some(second) and second.unpack([0x02]) == 1.0
}
