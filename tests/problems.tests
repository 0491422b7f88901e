// Checks which problems a file gets, and in what order.

import signaldb { compile }
import ./helpers { file_with, problems }

test "every problem is reported at once, with its line" {
  expect problems("""
    signal stray start=0 length=1 little unsigned scale=1 min=0 max=1
    frame a id=1 size=2
      signal x start=0 length=8 little unsigned scale=1 min=0 max=256
      signal x start=7 length=10 little unsigned scale=4 min=1 max=3

    frame a id=0x1 size=4
      signal x start=0 length=16 big signed half min=0 max=1
      signal y start=24 length=8 little unsigned half min=-1 max=1e5
      signl z
    """)
    == """
      line 1: there's no `frame` line above this signal
      line 3: the raw values only reach from 0 to 255, which falls short of the range
      line 4: the name is already used on line 3
      line 4: no raw value lands between `min` and `max`
      line 4: the signal runs past the end of its frame, which would need `size=3`
      line 4: bit 7 already belongs to the signal on line 3
      line 6: the name is already used on line 2
      line 6: the id is already used on line 2
      line 8: a half has to be 16 bits long
      line 8: an unsigned half can't have a negative `min`
      line 8: a half only reaches from -65504 to 65504, which falls short of the range
      line 9: a line has to begin with `frame`, `page` or `signal`, not "signl"
      """
}

test "some problems wait until another is mended" {
  for (settings, message) in [
    ("scale=1 min=300 max=299", "`min` is above `max`"),
    (
      "scale=2 offset=x min=0 max=9 selector",
      "`offset` has to be a number that a 64-bit float can hold, not \"x\"",
    ),
    ("half scale=1 min=-1 max=1e9", "a half can't have a `scale` or an `offset`"),
  ] {
    expect problems("frame f size=2\nsignal a start=0 length=8 little unsigned {settings}")
      == "line 2: {message}"
  }
}

test "a missing frame is a line's first problem, and a missing selector follows its words" {
  expect problems("""
    signal a start=0 length=8 little unsigned scale=1 min=0 max=300 x
    page p when=0 y
    frame f size=1
    page p when=0 z
    """)
    == """
      line 1: there's no `frame` line above this signal
      line 1: "x" doesn't belong on this line
      line 1: the raw values only reach from 0 to 255, which falls short of the range
      line 2: there's no `frame` line above this page
      line 2: "y" doesn't belong on this line
      line 4: "z" doesn't belong on this line
      line 4: the frame has no `selector` signal above this page
      """
}

test "a signal's problems are about its words, name, encoding, place and selector, in order" {
  expect problems("""
    frame f size=1
    signal a start=0 length=4 little unsigned scale=1 min=0 max=9 selector
    signal a start=3 length=8 little unsigned scale=2 min=0 max=1 absent=256 selector x
    """)
    == """
      line 3: "x" doesn't belong on this line
      line 3: the name is already used on line 2
      line 3: `absent` doesn't fit in the signal's 8 bits
      line 3: only one raw value lands between `min` and `max`, so use a finer scale
      line 3: the signal runs past the end of its frame, which would need `size=2`
      line 3: bit 3 already belongs to the signal on line 2
      line 3: a selector has to be unsigned, with a scale of 1 and an offset of 0
      line 3: the frame already has a selector, on line 2
      """
}

test "a setting that's given three times is one problem" {
  expect problems(file_with(16, "unsigned scale=1 min=0 max=9 absent=255 absent=255 absent=255"))
    == "line 2: `absent` is given more than once"
  expect problems(file_with(16, "little little unsigned scale=1 min=0 max=9"))
    == "line 2: `little` or `big` is given more than once"
}

test "a stray word is one problem on each line that has it, where it first comes" {
  expect problems(file_with(16, "unsigned scale = 1 min = 0 max = 9")) == """
    line 2: "scale" doesn't belong on this line
    line 2: "=" doesn't belong on this line
    line 2: "1" doesn't belong on this line
    line 2: "min" doesn't belong on this line
    line 2: "0" doesn't belong on this line
    line 2: "max" doesn't belong on this line
    line 2: "9" doesn't belong on this line
    line 2: `min` is missing
    line 2: `max` is missing
    line 2: `scale` or `half` is missing
    """
  expect problems("frame f size=1 x x\nframe g size=1 x y x") == """
    line 1: "x" doesn't belong on this line
    line 2: "x" doesn't belong on this line
    line 2: "y" doesn't belong on this line
    """
}

test "each signal above the first frame is reported" {
  expect problems("""
    signal x start=0 length=8 little unsigned scale=1 min=0 max=1
    signal y start=7 length=8 little unsigned scale=1 min=0 max=1
    frame a size=2
    """)
    == """
      line 1: there's no `frame` line above this signal
      line 2: there's no `frame` line above this signal
      line 2: bit 7 already belongs to the signal on line 1
      """
}

test "a broken line neither hides problems nor invents them" {
  expect problems("""
    frame a size=eight
      signal x start=64 length=8 little unsigned scale=1 min=0
      signal y start=71 length=8 little unsigned scale=1 min=0 max=1
      signal z start=64 length=8 unsigned scale=1 min=-1 max=1
    frme b size=8
      signal x start=64 length=8 little unsigned scale=1 min=0 max=1
    """)
    == """
      line 1: `size` has to be a count of bytes, not "eight"
      line 2: `max` is missing
      line 3: bit 71 already belongs to the signal on line 2
      line 4: `little` or `big` is missing
      line 4: the raw values only reach from 0 to 255, which falls short of the range
      line 5: a line has to begin with `frame`, `page` or `signal`, not "frme"
      """
}

test "a huge frame costs no more to compile than a small one" {
  expect problems("""
    frame a size=1000000000000000
      signal x start=7999999999999999 length=8 big unsigned scale=1 min=0 max=1
      signal y start=7999999999999999 length=2 little unsigned scale=1 min=0 max=1
    """)
    == """
      line 3: the signal runs past the end of its frame, which would need `size=1000000000000001`
      line 3: bit 7999999999999999 already belongs to the signal on line 2
      """
}

// Each word that a line may have, and the setting that it gives there. The last few are strays that
// differ only in what a message has to escape.
const vocabulary: List<(Text, Text)> = [
  ("size=1", "frame `size`"),
  ("size=x", "frame `size`"),
  ("id=1", "frame `id`"),
  ("when=1", "page `when`"),
  ("little", "signal `little` or `big`"),
  ("big", "signal `little` or `big`"),
  ("min=x", "signal `min`"),
  ("absent=1", "signal `absent`"),
  ("half", "signal `half`"),
  ("selector", "signal `selector`"),
  ("=", ""),
  ("\u{200b}", ""),
  (`\u{200b}`, ""),
  ("\\\u{200b}", ""),
  (`\u{5c}u{200b}`, ""),
  ("\u{1b}", ""),
]

type Keyword = frame | page | signal
type Pick = Int where 0 <= it < vocabulary.size

test "no two problems read the same, and none about a word is lost or moved" (
  lines: List<(Keyword, List<Pick>)>,
) {
  var text = "", expected = List<Text>()
  for index, (keyword, picks) in lines {
    text.add("{keyword.name} a {picks.map(pick => vocabulary[pick].0).join(" ")}\n")
    for at, pick in picks {
      (word, setting) = vocabulary[pick]
      if setting.strip_prefix("{keyword.name} ") is some(title) {
        if picks[..at].count(earlier => vocabulary[earlier].1 == setting) == 1 {
          expected.push("{index + 1} repeated {title}")
        }
      } else if not picks[..at].has(pick) {
        expected.push("{index + 1} stray {word}")
      }
    }
  }

  var found = List<Text>(), messages = Set<Text>()
  _ = compile(text) catch rejected {
    for problem in rejected.problems {
      expect not messages.has("{problem}")
      messages.add("{problem}")
      match problem.fault {
        :repeated(setting) => found.push("{problem.line} repeated {setting.title}")
        :unknown_word(word) => found.push("{problem.line} stray {word}")
        else => {}
      }
    }
  }

  expect found == expected
}
