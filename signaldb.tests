import codec
import random
import unicode
import ./tests/helpers { file_with, frame_with, problems }

const rig = """
  # A test rig.
  frame drive id=0x101 size=6
    signal speed start=0  length=12 little signed   scale=0.01 min=-20 max=20  # m/s
    signal heat  start=23 length=10 big    unsigned scale=0.25 offset=-40 min=-40 max=150
    signal gain  start=39 length=16 big    signed   half min=-8 max=8

  frame heartbeat size=0
  """

test "a file compiles into frames that pack and unpack" {
  database = compile(rig)
  drive = database.frame("drive") else panic("no such frame")
  bytes = drive.pack([-1.5, 21.25, -2.0])
  expect bytes == [0x6a, 0x0f, 0x3d, 0x40, 0xc0, 0x00]
  expect drive.unpack(bytes) == [-1.5, 21.25, -2.0]
  expect drive.signal("gain") is some(gain) and gain.unpack_raw(bytes) == 0xc000
}

test "frames are found by name and by id" {
  database = compile(rig)
  expect database.frames.map(each => each.name) == ["drive", "heartbeat"]
  expect database.frame_with_id(0x101)?.name == "drive" and database.frame_with_id(0) is none
  expect database.frame("heartbeat")?.size == 0 and database.frame("Drive") is none
}

test "files from other editors are read" {
  expect compile("").frames.is_empty()
  expect compile("\u{feff}frame\ta size=1\r\nframe b size=1#\r\n").frames.size == 2
  expect compile(concat(["frame a size=1 # ", [u8(0xb0)], "C"])).frames.size == 1
  expect problems(concat(["frame ", [u8(0xb0)], " size=1"])).starts_with("line 1: the name")
}

test "a comment ends at a CR, and doesn't hide the lines below it" {
  flag = "start=0 length=1 little unsigned scale=1 min=0 max=1"
  expect compile("# A bus.\rframe a size=1\rframe b size=1\r").frames.size == 2
  expect problems("frame a size=1  # Flags.\rsignal x {flag}\rsignal y {flag}\r")
    == "line 3: bit 0 already belongs to the signal on line 2"
}

test "every problem is reported at once, with its line" {
  expect problems("""
    signal stray start=0 length=1 little unsigned scale=1 min=0 max=1
    frame a id=1 size=2
      signal x start=0 length=8 little unsigned scale=1 min=0 max=256
      signal x start=7 length=10 little unsigned scale=4 min=1 max=3

    frame a id=0x1 size=4
      signal x start=0 length=16 big signed half min=0 max=1
      signal y start=24 length=8 little unsigned half min=-1 max=1e5
      signl z
    """)
    == """
      line 1: there's no `frame` line above this signal
      line 3: the raw values only reach from 0 to 255, which falls short of the range
      line 4: the name is already used on line 3
      line 4: no raw value lands between `min` and `max`
      line 4: the signal runs past the end of its frame, which would need `size=3`
      line 4: bit 7 already belongs to the signal on line 3
      line 6: the name is already used on line 2
      line 6: the id is already used on line 2
      line 8: a half has to be 16 bits long
      line 8: an unsigned half can't have a negative `min`
      line 8: a half only reaches from -65504 to 65504, which falls short of the range
      line 9: a line has to begin with `frame`, `page` or `signal`, not "signl"
      """
}

test "a setting that's given three times is one problem" {
  expect problems(file_with(16, "unsigned scale=1 min=0 max=9 absent=255 absent=255 absent=255"))
    == "line 2: `absent` is given more than once"
  expect problems(file_with(16, "little little unsigned scale=1 min=0 max=9"))
    == "line 2: `little` or `big` is given more than once"
}

test "a stray word is one problem on each line that has it, where it first comes" {
  expect problems(file_with(16, "unsigned scale = 1 min = 0 max = 9")) == """
    line 2: "scale" doesn't belong on this line
    line 2: "=" doesn't belong on this line
    line 2: "1" doesn't belong on this line
    line 2: "min" doesn't belong on this line
    line 2: "0" doesn't belong on this line
    line 2: "max" doesn't belong on this line
    line 2: "9" doesn't belong on this line
    line 2: `min` is missing
    line 2: `max` is missing
    line 2: `scale` or `half` is missing
    """
  expect problems("frame f size=1 x x\nframe g size=1 x y x") == """
    line 1: "x" doesn't belong on this line
    line 2: "x" doesn't belong on this line
    line 2: "y" doesn't belong on this line
    """
}

test "each signal above the first frame is reported" {
  expect problems("""
    signal x start=0 length=8 little unsigned scale=1 min=0 max=1
    signal y start=7 length=8 little unsigned scale=1 min=0 max=1
    frame a size=2
    """)
    == """
      line 1: there's no `frame` line above this signal
      line 2: there's no `frame` line above this signal
      line 2: bit 7 already belongs to the signal on line 1
      """
}

test "a broken line neither hides problems nor invents them" {
  expect problems("""
    frame a size=eight
      signal x start=64 length=8 little unsigned scale=1 min=0
      signal y start=71 length=8 little unsigned scale=1 min=0 max=1
      signal z start=64 length=8 unsigned scale=1 min=-1 max=1
    frme b size=8
      signal x start=64 length=8 little unsigned scale=1 min=0 max=1
    """)
    == """
      line 1: `size` has to be a count of bytes, not "eight"
      line 2: `max` is missing
      line 3: bit 71 already belongs to the signal on line 2
      line 4: `little` or `big` is missing
      line 4: the raw values only reach from 0 to 255, which falls short of the range
      line 5: a line has to begin with `frame`, `page` or `signal`, not "frme"
      """
}

test "a message doesn't pass a file's control characters on to the terminal" {
  // These begin a terminal's command, and reverse the text that follows.
  expect problems("frame a\u{9b}2J size=\u{202e}1") == """
    line 1: the name "a\\u\{9b}2J" has a character that can't be printed
    line 1: `size` has to be a count of bytes, not "\\u\{202e}1"
    """
}

test "a huge frame costs no more to compile than a small one" {
  expect problems("""
    frame a size=1000000000000000
      signal x start=7999999999999999 length=8 big unsigned scale=1 min=0 max=1
      signal y start=7999999999999999 length=2 little unsigned scale=1 min=0 max=1
    """)
    == """
      line 3: the signal runs past the end of its frame, which would need `size=1000000000000001`
      line 3: bit 7999999999999999 already belongs to the signal on line 2
      """
}

test "the summary has every frame" {
  text = compile(rig).summary()
  expect text.starts_with("frame drive, id 0x101, 6 bytes\n")
  expect text.ends_with("\n\nframe heartbeat, 0 bytes\n  no signals\n")
}

test "a 64-bit signal needs a range that floats can follow, and its raw value keeps every bit" {
  counter = "frame f size=9\nsignal n start=4 length=64 little unsigned scale=1 min=0"
  expect problems("{counter} max=18446744073709551615")
    == "line 2: a 64-bit float can't hold each step from `min` to `max`, so narrow the range or the offset"

  serial = compile("{counter} max=9e15").frames[0].signals[0]
  var bytes = [u8(0); 9]
  serial.pack_raw(u64.max_value() - 1, edit bytes)
  expect bytes == [0xe0, 0xff, 0xff, 0xff, 0xff, 0xff, 0xff, 0xff, 0x0f]
  expect serial.unpack_raw(bytes) == u64.max_value() - 1
}

test "a line that's well written is read, however it's laid out" (seed: u64, pad: u8) {
  var rng = random.new(seed), text = ""
  for content in rig.lines() {
    var words = content.cut('#').0.words().list()
    if words.size > 2 { rng.shuffle(edit words[2..]) }
    gap = [" ", "\t", "  \t"][pad % 3]
    text.add(gap + words.join(gap) + ["\n", "\r\n", "#half\n", "\n\n"][rng.below(4)])
  }

  expect compile(text).summary() == compile(rig).summary()
}

type LineEnd = lf | cr_lf | cr

test "no line is lost or misnumbered, however the lines end" (lines: List<(LineEnd, Bool)>) {
  var sound = "", faulty = ""
  for i, (end, has_comment) in lines {
    comment = if has_comment { " # A remark." } else { "" }
    ending = match end {
      :lf => "\n"
      :cr_lf => "\r\n"
      :cr => "\r"
    }

    sound.add("frame f{i} size=1{comment}{ending}")
    faulty.add("frame f{i}{comment}{ending}")
  }

  expect compile(sound).frames.map(each => each.name) == List.filled_by(lines.size, i => "f{i}")
  expect problems(faulty)
    == List.filled_by(lines.size, i => "line {i + 1}: `size` is missing").join("\n")
}

test "a scaling whose offset is too much for floats is rejected" {
  numbers = each(
    "signed scale=0.001 offset=1e15 min=0 max=1",
    "unsigned scale=1 offset=0.5 min=0.5 max=9007199254740000",
  )
  expect compile("frame f size=8\nsignal s start=0 length=64 little {numbers}") fails Rejected {
    problems: [Problem { line: 2, fault: :too_many_steps }],
  }
}

test "a scale that a float can't tell from 0.1 still costs its range the last step" {
  expect codec.hex(frame_with(16, "unsigned scale=0.10000000000000001 min=0 max=25.5").pack([25.5]))
    == "fe00"
}

test "a step just outside the range doesn't pass for the range's end" {
  // The scale is 360 / 255 as a calculator gives it, so raw 255 is 360.000000000000015.
  heading = "start=0 length=8 little unsigned scale=1.411764705882353 min=0 max=360"
  compass = compile("frame f size=1\nsignal s {heading}").frames[0]
  expect compass.pack(compass.unpack([255])) fails :out_of_range("s", _)
  expect compass.pack(compass.unpack([254])) == [254]

  count = "start=7 length=64 big unsigned scale=1 min=0 max=9007199254740992"
  counter = compile("frame f size=8\nsignal s {count}").frames[0]
  expect counter.unpack(((u64(1) << 53) + 1).be_bytes()) == [9_007_199_254_740_994.0]
}

test "no character that's unsafe to print gets from a file into a message or a summary" {
  for code in 0..=0x10ffff {
    char = Char.of(u32(code)) else continue
    if not char.is_unsafe_to_print() { continue }

    // It goes at the end of each word in turn.
    words = rig.split(' ').list()
    for at, word in words {
      if word.is_empty() { continue }
      file = "{words[..=at].join(" ")}{char} {words[at + 1..].join(" ")}"
      shown = compile(file).summary() catch rejected { "{rejected}" }
      expect shown.char_list().filter(each => each != '\n' and each.is_unsafe_to_print()) == []
    }
  }
}

test "a fraction's steps are packed and unpacked exactly" {
  for (length, settings, value, packed) in [
    (8, "unsigned scale=100/255 min=0 max=100", 100.0, "ff"),
    (8, "unsigned scale=100/255 min=0 max=100", 20.0, "33"),
    (8, "unsigned scale=100/255 min=0 max=100", 0.0, "00"),
    (8, "unsigned scale=100/255 offset=0/5 min=0 max=100", 20.0, "33"),
    (8, "unsigned scale=360/255 min=0 max=360", 360.0, "ff"),
    (12, "unsigned scale=3.3/4095 min=0 max=3.3", 3.3, "ff0f"),
    (12, "unsigned scale=3.3/4095 min=0 max=3.3", 1.1, "5505"),
    (8, "unsigned scale=5/9 offset=-160/9 min=0 max=100", 0.0, "20"),
    (8, "unsigned scale=5/9 offset=-160/9 min=0 max=100", 100.0, "d4"),
    (8, "signed scale=-1/3 min=-1/3 max=1/3", 1.0 / 3.0, "ff"),
  ] {
    single = frame_with(length, settings)
    bytes = single.pack([value])
    expect codec.hex(bytes) == packed and single.unpack(bytes) == [value]
  }
}

test "a range ends at the float nearest to its fraction" {
  thirds = frame_with(8, "signed scale=-1/3 min=-1/3 max=1/3")
  expect thirds.pack([(1.0 / 3.0).nextafter(1.0)]) fails :out_of_range("s", _)
}

test "a message gives a fraction where no decimal will do" {
  expect problems(file_with(8, "unsigned scale=1/7 min=0 max=37"))
    == "line 2: the raw values only reach from 0 to 255/7, which falls short of the range"
}

type FullScaleLength = Int where 1 <= it <= 48

test "a full-scale signal reaches its full scale" (
  length: FullScaleLength,
  digits: u16,
  power: i8,
) {
  (full, highest) = (Int(digits) + 1, (1 << length) - 1)
  single = frame_with(length, "unsigned scale={full}e{power}/{highest} min=0 max={full}e{power}")
  value = F64.from_decimal(full, power)
  bytes = single.pack([value])
  expect single.signals[0].unpack_raw(bytes) == highest
  expect single.pack(single.unpack(bytes)) == bytes
}

// Gives a signal's problems, or else each raw value's float and how the ties beside it are packed.
fn behavior_of(settings: Str) -> Text {
  database = compile(file_with(8, settings)) catch rejected { return "{rejected}" }
  single = database.frames[0]
  values = List.filled_by(256, raw => single.unpack([u8(raw)])[0])
  var text = "{single.signals[0].range()} {values}"
  for raw in 1..256 {
    tie = (values[raw - 1] + values[raw]) / 2.0
    text.add(codec.hex(single.pack([tie])) catch _ { "refused" })
  }

  text
}

test "a signal acts the same with fractions as with their decimals" (
  scale: u8,
  offset: i8,
  high: u16,
  factor: u8,
) {
  (step, times) = (Int(scale) + 1, Int(factor) + 1)
  expect behavior_of(
    "signed scale={step * times}/{100 * times} offset={offset * times}/{2 * times} "
      + "min=0/{times} max={high * times}/{times}e3"
  ) == behavior_of("signed scale={step}e-2 offset={Int(offset) * 5}e-1 min=0 max={high}e-3")
}

const one_step = "only one raw value lands between `min` and `max`, so use a finer scale"

test "a scaled signal whose range has only one step is rejected" {
  settings = each(
    "scale=1000 min=0 max=5",
    "scale=1000 min=0 max=5 absent=0xffff",
    "scale=1 min=0 max=1e-9",
    "scale=1/3 min=0.2 max=0.5",
    "scale=-2 offset=10 min=3 max=5",
    "scale=1 min=0 max=0.5 selector",
    // Floats can't tell these two from ranges that are accepted.
    "scale=1 min=1 max=1.00000000000000000001",
    "scale=1 min=0 max=0.99999999999999999999",
  )
  expect problems(file_with(16, "unsigned {settings}")) == "line 2: {one_step}"
}

test "two steps are enough, and so is one if `min` equals `max`" {
  expect codec.hex(frame_with(16, "unsigned scale=5 min=0 max=5").pack([5.0])) == "0100"
  expect problems(file_with(16, "unsigned scale=1000 min=0 max=0")) == ""
  expect problems(file_with(16, "unsigned scale=1/3 min=1/3 max=2/6")) == ""
}

test "a scaling with another problem isn't also told that it has one step" {
  for (settings, fault) in [
    ("scale=1000 min=-1 max=5", Fault.out_of_reach("0", "65535000")),
    ("scale=1 min=0.2 max=0.8", :no_step_in_range),
    ("scale=1 offset=1e20 min=1e20 max=100000000000000000000.5", :too_many_steps),
    ("scale=1000 min=0 max=5 absent=0", :absent_in_range("0")),
  ] {
    expect problems(file_with(16, "unsigned {settings}")) == "line 2: {fault}"
  }
}

test "a problem that isn't the scaling's doesn't hide that it has one step" {
  for (setting, fault) in [
    ("absent=0x10000", Fault.absent_too_wide(16)),
    ("selector", :bad_selector),
  ] {
    found = problems(file_with(16, "unsigned scale=1000 min=0 max=5 {setting}")).lines()
    expect found.size == 2 and found.has("line 2: {fault}") and found.has("line 2: {one_step}")
  }
}

test "a half whose ends round to the same half is rejected" {
  for range in ["min=0 max=1e-9", "min=-1e-9 max=1e-9", "min=2048 max=2049"] {
    expect problems(file_with(16, "signed half {range}"))
      == "line 2: `min` and `max` round to the same half, so use other units or a `scale`"
  }

  expect problems(file_with(16, "signed half min=70000 max=80000"))
    == "line 2: a half only reaches from -65504 to 65504, which falls short of the range"
  for range in ["min=0 max=1e-7", "min=2048 max=2050", "min=1 max=1", "min=0 max=1/3"] {
    expect problems(file_with(16, "signed half {range}")) == ""
  }
}

test "a half's end is rounded to the nearest half, even one outside its range" {
  expect codec.hex(frame_with(16, "unsigned half min=1e-8 max=30010").pack([30_010.0])) == "5477"
}

test "a narrow half's other problems are reported with it" {
  expect problems(file_with(8, "unsigned half min=-1e-9 max=1e-9")) == """
    line 2: a half has to be 16 bits long
    line 2: an unsigned half can't have a negative `min`
    line 2: `min` and `max` round to the same half, so use other units or a `scale`
    """
}

test "a name with an invisible character is refused" {
  flag = "start=0 length=1 little unsigned scale=1 min=0 max=1"
  for name in ["drive\u{200b}", "drive\u{ad}", "drive\u{2060}", "drive\u{a0}"] {
    expect compile("frame {name} size=1\nsignal {name} {flag}") fails Rejected {
      problems: [
        Problem { line: 1, fault: :bad_name(_) },
        Problem { line: 2, fault: :bad_name(_) },
      ],
    }
  }

  expect compile("frame größe size=1\nsignal 速度 {flag}").frame("größe")?.signals.size == 1
}

test "a message shows an invisible character as an escape" {
  expect problems("\u{feff}frame a size=1 # \u{200b}\n\u{feff}frame b size=1")
    == "line 2: a line has to begin with `frame`, `page` or `signal`, not \"\\u\{feff}frame\""

  flag = "start=0 length=1 little unsigned scale=1 min=0 max=1"
  for (name, shown) in [
    ("drive\u{200b}", `drive\u{200b}`),
    ("drive\u{ad}", `drive\u{ad}`),
    ("drive\u{2060}", `drive\u{2060}`),
    ("drive\u{a0}", `drive\u{a0}`),
    ("größe\u{200b}速度", `größe\u{200b}速度`),
  ] {
    message = "the name \"{shown}\" has a character that can't be printed"
    expect problems("frame {name} size=1\nsignal {name} {flag}")
      == "line 1: {message}\nline 2: {message}"
  }
}

test "an invisible character in any word is refused, and the message shows where it is" {
  words = "frame f id=1 size=2 # Hi.\nsignal s start=0 length=8 big signed scale=1/3 offset=1 min=0 max=1".split(
    ' '
  ).list()
  ranges = unicode.property_ranges(each("Default_Ignorable_Code_Point", "White_Space"))
    else panic("Unicode has that property")
  for ends in ranges.chunks(2) {
    for code in ends[0]..=ends[1] {
      // Most of ASCII's white space ends a word or a line.
      if code is 9 | 10 | 12 | 13 | 32 { continue }
      char = Char.of(u32(code)) else panic("the ranges hold characters")
      for at, word in words {
        found = problems("{words[..=at].join(" ")}{char} {words[at + 1..].join(" ")}")
        if word == "#" {
          expect found == ""
        } else {
          expect found.contains("\\u\{{code.hex(1)}}\"") and not found.contains("{char}")
        }
      }
    }
  }
}

const built_in = compile(rig)

test "a file without pages can be compiled as its program is built" {
  expect built_in.summary() == compile(rig).summary()
}
