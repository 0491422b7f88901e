// Checks signals that can say that they have no reading from outside, by example.

import signaldb { Frame }
import ./helpers { bytes_of, changed, file_with, frame_with, problems }

const sensors = """
  frame pod id=0x20 size=4
    signal heat start=0 length=8 little unsigned scale=1 offset=-40 min=-40 max=125 absent=255
    signal tilt start=15 length=16 big signed scale=0.01 min=-90 max=90 absent=0x8000
    signal gear start=24 length=4 little unsigned scale=1 min=0 max=6
  """

const battery = """
  frame bms size=3
    signal kind start=0 length=8 little unsigned scale=1 min=0 max=1 selector
    page cell when=0
      signal volts start=8 length=16 little unsigned scale=0.001 min=0 max=5 absent=0xffff
    page idle when=1
  """

const nan = F64.nan()

fn pod() -> Frame { signaldb.compile(sensors).frames[0] }

test "a pattern that's badly written, too wide or out of place is one problem" {
  expect problems(sensors) == ""

  bad = "`absent` has to be a pattern of bits, as a whole number with no sign, not"
  for (line, before, after, message) in [
    (2, "=255", "=256", "`absent` doesn't fit in the signal's 8 bits"),
    (2, "=255", "=2.5", "{bad} \"2.5\""),
    (2, "=255", "=", "{bad} \"\""),
    (2, "=255", "=510/2", "{bad} \"510/2\""),
    (2, "=255", "=0x10000000000000000", "{bad} \"0x10000000000000000\""),
    (2, "=255", "=255 absent=255", "`absent` is given more than once"),
    (2, "=255", "", "\"absent\" doesn't belong on this line"),
    (3, "=0x8000", "=-32768", "{bad} \"-32768\""),
    (3, "=0x8000", "=0x10000", "`absent` doesn't fit in the signal's 16 bits"),
    (3, "scale=0.01", "half", "a half can't have `absent`"),
    (1, "size=4", "size=4 absent=0", "\"absent=0\" doesn't belong on this line"),
  ] {
    expect problems(changed(sensors, line, before, after)) == "line {line}: {message}"
  }
}

test "a faulty pattern hides no other problem, and a faulty scale doesn't hide it" {
  too_wide = "line 2: `absent` doesn't fit in the signal's 8 bits"
  short = "line 2: the raw values only reach from -40 to 215, which falls short of the range"
  expect problems(changed(sensors, 2, "125 absent=255", "216 absent=256")) == "{too_wide}\n{short}"
  expect problems(changed(sensors, 2, "125 absent=255", "216 absent=x")).lines()[1..] == [short]
  expect problems(changed(sensors, 2, "unsigned scale=1", "").replace("=255", "=256")).lines()[2..]
    == [too_wide]
  expect problems(changed(sensors, 2, "length=8", "").replace("=255", "=256"))
    == "line 2: `length` is missing"
}

test "`absent` on a half is one problem whatever its pattern, beside the half's own" {
  pattern = each("0", "0x10000", "2.5")
  expect problems(changed(sensors, 4, "scale=1", "half absent={pattern}"))
    == "line 4: a half can't have `absent`\nline 4: a half has to be 16 bits long"
}

test "a signal may still be named absent" {
  expect signaldb.compile(changed(sensors, 4, "gear", "absent")).frames[0].signal("absent")
    is not none
}

// Returns the reading that a pattern of 8 bits is rejected for also being.
fn clash_in(settings: Str) -> Text {
  found = problems(file_with(8, settings))
  found.trim_prefix("line 2: `absent` is also the reading ")
    .trim_suffix(", so narrow the range or use another pattern")
}

test clash_in {
  "unsigned scale=1 min=0 max=255 absent=255"                   => "255"
  "unsigned scale=1 min=0 max=254.99999999999999999 absent=255" => ""
  "unsigned scale=1 min=0 max=255 absent=0"                     => "0"
  "unsigned scale=1 min=1e-30 max=255 absent=0"                 => ""
  "unsigned scale=1/3 offset=-40 min=-40 max=0 absent=100"      => "-20/3"
  "unsigned scale=-1 min=-255 max=-1 absent=255"                => "-255"
  "unsigned scale=1 min=7 max=7 absent=7"                       => "7"
  "signed scale=1 min=-100 max=100 absent=0xff"                 => "-1"
  "signed scale=1 min=0 max=127 absent=0xff"                    => ""
  "signed scale=1 min=-128 max=126 absent=0x80"                 => "-128"
  "signed scale=1 min=-128 max=126 absent=0x7f"                 => ""
}

test "a pattern isn't compared with a range that's faulty" {
  expect problems(changed(sensors, 2, "max=125", "max=216"))
    == "line 2: the raw values only reach from -40 to 215, which falls short of the range"
}

test "a frame packs NaN as each signal's pattern, and unpacks that as NaN" {
  cases: List<(List<F64>, Str)> = [([25.0, -1.5, 3.0], "41ff6a03"), ([nan, nan, 3.0], "ff800003")]
  for (values, hex) in cases {
    expect pod().pack(values) == bytes_of(hex) and "{pod().unpack(bytes_of(hex))}" == "{values}"
  }

  var bytes = bytes_of("000000f0")
  pod().pack_into([nan, -1.5, 3.0], edit bytes)
  expect bytes == bytes_of("ffff6af3")
}

test "one signal packs any NaN, whatever its sign or payload" {
  bits: u64 =
    each(0x7ff8_0000_0000_0000, 0xfff8_0000_0000_0000, 0x7ff0_0000_0000_0001, u64.max_value())
  tilt = pod().signals[1]
  var bytes = bytes_of("41ff6a03")
  tilt.pack(F64.from_bits(bits), edit bytes)
  expect bytes == bytes_of("41800003") and tilt.unpack(bytes).is_nan()
}

test "NaN is all that a pattern adds to what a signal accepts" {
  (heat, gear) = (pod().signals[0], pod().signals[2])
  expect heat.accepts(nan) and not gear.accepts(nan)

  var bytes = bytes_of("a5a5a5a5")
  expect pod().pack_into([nan, -1.5, nan], edit bytes) fails :out_of_range("gear", _)
  value = each(126.0, 215.0, F64.infinity(), -F64.infinity())
  expect heat.pack(value, edit bytes) fails :out_of_range("heat", _)
  expect bytes == bytes_of("a5a5a5a5")
}

test "other patterns unpack as numbers, and the raw calls know of no pattern" {
  expect pod().unpack(bytes_of("fe810003")) == [214.0, -325.12, 3.0]
  expect pod().signals.map(signal => signal.unpack_raw(bytes_of("ff800003"))) == [255, -32768, 3]

  var bytes = bytes_of("00000000")
  pod().signals[1].pack_raw(-32768, edit bytes)
  expect pod().signals[1].pack_raw(0x8000, edit bytes) fails :too_wide("tilt", 0x8000)
  expect bytes == bytes_of("00800000")
}

test "a pattern may have 64 bits" {
  for (sign, pattern, hex, neighbor) in [
    ("unsigned", "0xffffffffffffffff", "ffffffffffffffff", "feffffffffffffff"),
    ("signed", "0xffffffffffffffff", "ffffffffffffffff", "feffffffffffffff"),
    ("unsigned", "0x8000000000000000", "0000000000000080", "ffffffffffffff7f"),
    ("signed", "0x8000000000000000", "0000000000000080", "0100000000000080"),
  ] {
    wide = frame_with(64, "{sign} scale=1 min=0 max=1000 absent={pattern}")
    expect wide.pack([nan]) == bytes_of(hex) and wide.unpack(bytes_of(hex))[0].is_nan()
    expect wide.unpack(bytes_of(neighbor))[0].is_finite()
  }
}

test "a value at the range's end isn't rounded to a pattern just past it" {
  frame = signaldb.compile(changed(sensors, 2, "max=125", "max=214.9")).frames[0]
  expect frame.unpack(frame.pack([214.9, 0.0, 0.0])) == [214.0, 0.0, 0.0]
}

test "a page packs and unpacks NaN, and its own signal does so only in that page" {
  cell = signaldb.compile(battery).frames[0].pages[0]
  expect cell.pack([0.0, nan]) == bytes_of("00ffff")
  expect "{cell.unpack(bytes_of("00ffff"))}" == "{[0.0, nan]}"
  expect cell.pack([0.0, 3.7]) == bytes_of("00740e")

  var bytes = bytes_of("01a5a5")
  expect cell.own_signals[0].pack(nan, edit bytes) fails :wrong_page("cell", 1)
  expect cell.own_signals[0].unpack(bytes_of("01ffff")) fails :wrong_page("cell", 1)
  expect bytes == bytes_of("01a5a5")
}

test "a selector that has no reading chooses no page" {
  with_pattern = battery.replace("selector", "selector absent=0xff")
  bms = signaldb.compile(with_pattern).frames[0]
  var bytes = bytes_of("00740e")
  expect bms.pages[0].pack_into([nan, 1.0], edit bytes) fails :wrong_page("cell", 255)
  expect bytes == bytes_of("00740e")

  bms.signals[0].pack(nan, edit bytes)
  expect bytes == bytes_of("ff740e") and bms.unpack(bytes)[0].is_nan()
  expect bms.page_in(bytes) is none
  expect bms.pages[0].unpack(bytes) fails :wrong_page("cell", 255)
  expect problems(with_pattern.replace("when=1", "when=255"))
    == "line 5: the value 255 is outside the selector's range"
}

test "the summary gives each pattern in hex, under the table" {
  plain =
    signaldb.compile(changed(sensors, 2, "absent=255", "").replace("absent=0x8000", "")).summary()
  expect signaldb.compile(changed(sensors, 2, "=255", each("=255", "=0xff", "=0X00FF"))).summary()
    == "{plain}  heat: 0xff means no reading\n  tilt: 0x8000 means no reading\n"
}

test "the lines about patterns come after all those about ends" {
  expect signaldb.compile(changed(sensors, 4, "min=0 max=6", "min=1 max=6.9 absent=0"))
      .summary()
      .lines()
      .last_items(4)
    == [
      "  gear: `max` is packed as 6",
      "  heat: 0xff means no reading",
      "  tilt: 0x8000 means no reading",
      "  gear: 0x0 means no reading",
    ]
}

test "a pattern's line is under each table that has its signal" {
  volts = "  volts: 0xffff means no reading\n"
  text = signaldb.compile(battery).summary()
  expect text.count("no reading") == 1 and text.contains("0    5\n{volts}\npage idle")

  kind = "  kind: 0xff means no reading\n"
  shared = signaldb.compile(battery.replace("selector", "selector absent=0xff")).summary()
  expect shared.count(kind) == 3 and shared.replace(kind, "") == text
  expect shared.contains("{kind}\npage cell")
    and shared.contains("{kind}{volts}")
    and shared.ends_with(kind)
}
