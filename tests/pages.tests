// Checks frames that have pages from outside, by example.

import signaldb { Frame, Page }
import ./helpers { bytes_of, changed, problems }

const battery = """
  frame bms id=0x300 size=4
    signal kind start=0 length=4 little unsigned scale=1 min=0 max=9 selector
    signal tick start=4 length=4 little unsigned scale=1 min=0 max=15
    page cell when=0
      signal volts start=8 length=16 little unsigned scale=0.001 min=0 max=5
      signal heat start=24 length=8 little unsigned scale=1 offset=-40 min=-40 max=85
    page limit when=7,1..2,0x3
      signal amps start=15 length=16 big signed half min=-200 max=200
    page idle when=9
  """

// Its pages reuse the same bits, and some of its numbers aren't printed as their floats are.
const meter = """
  frame rig size=4
    signal kind start=0 length=4 little unsigned scale=1 min=0 max=6/2 selector
    page cell when=0
      signal volts start=8 length=16 little unsigned scale=0.001 min=0 max=5
      signal load start=24 length=8 little unsigned scale=0.10000000000000001 min=0 max=25.5 absent=255
    page limit when=1
      signal amps start=8 length=16 little unsigned scale=1/100 min=0 max=20
    page trim when=2
      signal gain start=8 length=16 little signed half min=-1/3 max=5/3
  """

fn bms() -> Frame { signaldb.compile(battery).frames[0] }

fn page(name: Str) -> Page { bms().page(name) else panic("no such page") }

test "a frame with a selector and no pages packs as any other" {
  plain = signaldb.compile(battery.lines()[..3].join("\n")).frames[0]
  expect plain.pack([4.0, 5.0]) == [0x54, 0, 0, 0] and plain.pages.is_empty()
  expect plain.signals.map(signal => signal.is_selector) == [true, false]
}

test "a selector's physical value has to be its raw value" {
  for (before, after) in [
    ("scale=1", "scale=2"),
    ("scale=1", "scale=1.00000000000000000001"),
    ("scale=1", "scale=1 offset=-1"),
    ("unsigned scale=1", "signed scale=2 offset=1"),
    (
      "start=0 length=4 little unsigned scale=1",
      "start=0 length=4 little unsigned scale=-1 offset=9",
    ),
  ] {
    expect problems(changed(battery, 2, before, after))
      == "line 2: a selector has to be unsigned, with a scale of 1 and an offset of 0"
  }

  selector = "frame f size=2\nsignal s start=0 length=16 little min=0 max=9 selector"
  expect problems("{selector} {each("unsigned half", "signed scale=1")}")
    == "line 2: a selector has to be unsigned, with a scale of 1 and an offset of 0"
  expect problems(changed(battery, 2, "scale=1", each("scale=2/2", "scale=1.0 offset=0/5"))) == ""
}

test "a faulty selector gets one problem, and still counts as one" {
  for (line, before, after, message) in [
    (3, "max=15", "max=15 selector", "the frame already has a selector, on line 2"),
    (2, "max=9", "max=x", "`max` has to be a number that a 64-bit float can hold, not \"x\""),
    (2, "selector", "selector selector", "`selector` is given more than once"),
    (2, "unsigned", "", "`signed` or `unsigned` is missing"),
    (2, "kind", "", "the name is missing"),
    (3, "max=15", "max=15 selector=1", "\"selector=1\" doesn't belong on this line"),
    (1, "size=4", "size=4 selector", "\"selector\" doesn't belong on this line"),
    (3, "tick", "selector", ""),
  ] {
    expected = if message.is_empty() { "" } else { "line {line}: {message}" }
    expect problems(changed(battery, line, before, after)) == expected
  }
}

test "a frame lists its pages, and each finds its own signals and the shared ones" {
  expect bms().pages.map(each => "{each.name} {each.values}")
    == ["cell 0", "limit 1..3,7", "idle 9"]
  expect bms().page("Cell") is none and bms().page("volts") is none
  expect bms().signal("tick") is not none and bms().signal("volts") is none

  cell = page("cell")
  expect cell.signals().map(signal => signal.name) == ["kind", "tick", "volts", "heat"]
  expect cell.signal("tick")?.name == "tick" and cell.signal("volts")?.name == "volts"
  expect cell.signal("amps") is none
}

test "a frame with pages unpacks its shared signals, and isn't packed whole" {
  expect bms().unpack([0x54, 0x74, 0x0e, 0x41]) == [4.0, 5.0]
  expect bms().pack([0.0, 5.0]) fails :has_pages("bms")

  var bytes = [u8(0xff); 4]
  expect bms().pack_into([0.0, 5.0], edit bytes) fails :has_pages("bms")
  expect bytes == [0xff; 4]
  expect "{signaldb.Refusal.has_pages("bms")}"
    == "the frame bms has pages, so it has to be packed as one of them"
}

test "a fault in or under a page's line is one problem" {
  for (line, before, after, message) in [
    (9, "=9", "=10", "the value 10 is outside the selector's range"),
    (
      9,
      "=9",
      "=8..11,0xffffffffffffffff",
      "the value 18446744073709551615 is outside the selector's range",
    ),
    (9, "when=9", "", "`when` is missing"),
    (9, "when=9", "when=9 when=8", "`when` is given more than once"),
    (9, "idle", "cell", "the name is already used on line 4"),
    (8, "amps", "tick", "the name is already used on line 3"),
    (6, "heat", "volts", "the name is already used on line 5"),
    (7, "page", "pge", "a line has to begin with `frame`, `page` or `signal`, not \"pge\""),
    (7, "limit", "", "the name is missing"),
    (
      3,
      "start=4",
      "start=32",
      "the signal runs past the end of its frame, which would need `size=5`",
    ),
    (
      6,
      "start=24",
      "start=25",
      "the signal runs past the end of its frame, which would need `size=5`",
    ),
    (6, "start=24", "start=23", "bit 23 already belongs to the signal on line 5"),
    (6, "offset=-40 min=-40", "min=0 selector", "the frame already has a selector, on line 2"),
  ] {
    expect problems(changed(battery, line, before, after)) == "line {line}: {message}"
  }

  list = each("9..8", "8,", "-1", "18/2")
  expect problems(changed(battery, 9, "=9", "={list}"))
    == "line 9: `when` has to be whole numbers and rising ranges, such as 1..3,0x10, not \"{list}\""
}

test "pages may reuse each other's bits and names, and not the shared signals'" {
  expect problems(changed(battery, 8, "amps", "volts")) == ""
  expect problems(changed(battery, 9, "=9", "=9,9..9")) == ""
  expect problems(changed(battery, 8, "start=15", "start=7")) == """
    line 8: bit 0 already belongs to the signal on line 2
    line 8: bit 4 already belongs to the signal on line 3
    """
}

test "each page needs a selector above it" {
  message = "the frame has no `selector` signal above this page"
  without = changed(battery, 2, " selector", "")
  expect problems(without) == "line 4: {message}\nline 7: {message}\nline 9: {message}"
  expect problems(without.replace("offset=-40 min=-40", "min=0 selector"))
    == "line 4: {message}\nline 6: a selector has to be above its frame's pages"
  expect problems("{battery}\nframe next size=1\npage cell when=0") == "line 11: {message}"
  expect problems("page a when=0\npage a when=1") == """
    line 1: there's no `frame` line above this page
    line 2: there's no `frame` line above this page
    line 2: the name is already used on line 1
    """
}

test "a page's values are judged by the selector's range exactly, even if it's faulty" {
  expect problems(changed(battery, 2, "min=0 max=9", "min=1e-30 max=8.99999999999999999999")) == """
    line 4: the value 0 is outside the selector's range
    line 9: the value 9 is outside the selector's range
    """
  expect problems(changed(battery, 2, "scale=1 min=0 max=9", "scale=2 min=0 max=8")) == """
    line 2: a selector has to be unsigned, with a scale of 1 and an offset of 0
    line 9: the value 9 is outside the selector's range
    """
}

test "a page that repeats values gets one problem, with the least and its first line" {
  expect problems(changed(battery, 9, "=9", "=2..9"))
    == "line 9: the value 2 already belongs to the page on line 7"
  expect problems(changed(battery, 9, "=9", "=7,2..10\npage more when=3..4\npage last when=4"))
    == """
      line 9: the value 10 is outside the selector's range
      line 9: the value 2 already belongs to the page on line 7
      line 10: the value 3 already belongs to the page on line 7
      line 11: the value 4 already belongs to the page on line 9
      """
  expect problems("{battery}\n{battery.replace("bms id=0x300", "other")}") == ""
}

test "a page packs and unpacks the shared signals and its own" {
  cases: List<(Str, List<F64>, Str)> = [
    ("cell", [0.0, 5.0, 3.7, 25.0], "50740e41"),
    ("limit", [2.0, 5.0, -2.0], "52c00000"),
    ("idle", [9.0, 0.0], "09000000"),
  ]
  for (name, values, hex) in cases {
    expect page(name).pack(values) == bytes_of(hex) and page(name).unpack(bytes_of(hex)) == values
  }

  var bytes = bytes_of("ffffffff")
  page("limit").pack_into([2.0, 5.0, -2.0], edit bytes)
  expect bytes == bytes_of("52c000ff")
}

test "a page refuses a selector's value that isn't its own, and changes nothing" {
  (cell, limit) = (page("cell"), page("limit"))
  var bytes = bytes_of("a5a5a5a5"), values = [7.0; 4]
  expect cell.unpack_into(bytes_of("52c00000"), edit values) fails :wrong_page("cell", 2)
  expect cell.pack_into([1.0, 5.0, 3.7, 25.0], edit bytes) fails :wrong_page("cell", 1)
  expect limit.pack([0.6, 5.0, -2.0]) == bytes_of("51c00000")
  expect limit.pack_into([0.4, 5.0, -2.0], edit bytes) fails :wrong_page("limit", 0)
  expect limit.pack_into([3.5, 5.0, -2.0], edit bytes) fails :wrong_page("limit", 4)
  expect bytes == bytes_of("a5a5a5a5") and values == [7.0; 4]
  expect "{signaldb.Refusal.wrong_page("cell", 2)}"
    == "the selector's value 2 doesn't choose the page cell"
}

test "a page refuses what a frame would" {
  idle = page("idle")
  var bytes = bytes_of("a5a5a5a5"), values = [7.0; 3]
  expect idle.pack_into([each(9.4, F64.nan()), 0.0], edit bytes) fails :out_of_range("kind", _)
  expect page("limit").pack_into([2.0, 5.0, 201.0], edit bytes) fails :out_of_range("amps", _)
  expect page("cell").pack_into([0.0, 5.0], edit bytes) fails :wrong_page_count(
    "cell",
    signaldb.Mismatch { expected: 4, given: 2 },
  )

  expect idle.pack_into([9.0, 0.0], edit bytes[..3]) fails :wrong_size(_)
  expect idle.unpack_into(bytes_of("09000000"), edit values) fails :wrong_page_count("idle", _)
  expect idle.unpack([]) fails :wrong_size(_)
  expect bytes == bytes_of("a5a5a5a5") and values == [7.0; 3]
}

test "a page that's given the wrong count of values names itself, and not its frame" {
  frame = signaldb.compile("""
    frame bms size=3
      signal kind start=0 length=4 little unsigned scale=1 min=0 max=9 selector
      signal tick start=4 length=4 little unsigned scale=1 min=0 max=15
      page cell when=0
        signal volts start=8 length=16 little unsigned scale=0.001 min=0 max=5
    """).frames[0]
  cell = frame.pages[0]
  var bytes = bytes_of("00740e"), values = [7.0], refusals = List<Text>()
  _ = cell.pack(values) catch refusal { refusals.push("{refusal}") }
  cell.pack_into(values, edit bytes) catch refusal { refusals.push("{refusal}") }
  cell.unpack_into(bytes, edit values) catch refusal { refusals.push("{refusal}") }
  frame.unpack_into(bytes, edit values) catch refusal { refusals.push("{refusal}") }
  _ = cell.unpack(bytes[..2]) catch refusal { refusals.push("{refusal}") }
  expect bytes == bytes_of("00740e") and values == [7.0]
  expect refusals == [
    "the page cell has 3 signals, not 1",
    "the page cell has 3 signals, not 1",
    "the page cell has 3 signals, not 1",
    "the frame has 2 signals, not 1",
    "the frame has 3 bytes, not 2",
  ]
}

test "a page's own signal has a physical value only in its page, and a raw one in any" {
  cell = page("cell")
  volts = cell.signal("volts") else panic("no such signal")
  tick = cell.signal("tick") else panic("no such signal")
  var own = bytes_of("50000000"), other = bytes_of("52c00000")
  expect tick.unpack(own) == 5.0 and tick.unpack(other) == 5.0

  volts.pack(3.7, edit own)
  expect own == bytes_of("50740e00") and volts.unpack(own) == 3.7
  expect volts.pack(3.7, edit other) fails :wrong_page("cell", 2)
  expect volts.unpack(other) fails :wrong_page("cell", 2)
  expect cell.signals()[2].unpack(other) fails :wrong_page("cell", 2)
  expect volts.unpack([]) fails :wrong_size(_)
  expect other == bytes_of("52c00000") and volts.unpack_raw(other) == 192

  volts.pack_raw(3700, edit other)
  expect other == bytes_of("52740e00")
}

test "a call with several faults gives the first that applies, and changes no byte" {
  frame = signaldb.compile(meter).frames[0]
  limit = frame.pages[1]
  var short = bytes_of("0000"), bytes = bytes_of("00000000"), refusals = List<Text>()
  limit.pack_into([1.0], edit short) catch refusal { refusals.push("{refusal}") }
  limit.pack_into([0.0], edit bytes) catch refusal { refusals.push("{refusal}") }
  limit.pack_into([0.0, 37.0], edit bytes) catch refusal { refusals.push("{refusal}") }
  limit.pack_into([0.0, 1.0], edit bytes) catch refusal { refusals.push("{refusal}") }
  limit.own_signals[0].pack(37.0, edit bytes) catch refusal { refusals.push("{refusal}") }
  frame.pack_into([1.0, 1.0], edit short) catch refusal { refusals.push("{refusal}") }
  expect short == bytes_of("0000") and bytes == bytes_of("00000000")
  expect refusals == [
    "the frame has 4 bytes, not 2",
    "the page limit has 2 signals, not 1",
    "37 is outside the range of amps",
    "the selector's value 0 doesn't choose the page limit",
    "the selector's value 0 doesn't choose the page limit",
    "the frame rig has pages, so it has to be packed as one of them",
  ]
}

test "packing the selector alone changes the page, and leaves the other bits" {
  frame = signaldb.compile(meter).frames[0]
  (kind, cell, limit) = (frame.signals[0], frame.pages[0], frame.pages[1])
  var bytes = cell.pack([0.0, 3.7, 25.5])
  expect bytes == bytes_of("00740efe")

  kind.pack(1.0, edit bytes)
  expect bytes == bytes_of("01740efe") and frame.page_in(bytes)?.name == "limit"
  expect limit.unpack(bytes) == [1.0, 37.0] and not limit.own_signals[0].accepts(37.0)
}

test "bytes hold the page that their selector chooses, if any" {
  frame = bms()
  for (hex, name) in [("50740e41", "cell"), ("52c00000", "limit"), ("09000000", "idle")] {
    expect frame.page_in(bytes_of(hex))?.name == name
  }

  expect frame.page_in(bytes_of(each("54740e41", "5f740e41"))) is none
  expect frame.page_in(bytes_of("50740e")) fails :wrong_size(_)

  plain = signaldb.compile("frame f size=1").frames[0]
  expect plain.page_in([0]) is none and plain.page("cell") is none
  expect plain.page_in([]) fails :wrong_size(_)
}

test "the summary shows the shared signals, the values left over, and then each page" {
  expect signaldb.compile(battery).summary() == """
    frame bms, id 0x300, 4 bytes
      byte  7   6   5   4   3   2   1   0
      0     B3  B2  B1  B0  A3  A2  A1  A0
      1-3   .   .   .   .   .   .   .   .

         signal  start  length  order   sign      scale  offset  min  max
      A  kind    0      4       little  unsigned  1      0       0    9
      B  tick    4      4       little  unsigned  1      0       0    15

    no page when kind is 4..6,8

    page cell, when kind is 0
      byte  7    6    5    4    3    2    1   0
      0     B3   B2   B1   B0   A3   A2   A1  A0
      1     C7   C6   C5   C4   C3   C2   C1  C0
      2     C15  C14  C13  C12  C11  C10  C9  C8
      3     D7   D6   D5   D4   D3   D2   D1  D0

         signal  start  length  order   sign      scale  offset  min  max
      A  kind    0      4       little  unsigned  1      0       0    9
      B  tick    4      4       little  unsigned  1      0       0    15
      C  volts   8      16      little  unsigned  0.001  0       0    5
      D  heat    24     8       little  unsigned  1      -40     -40  85

    page limit, when kind is 1..3,7
      byte  7    6    5    4    3    2    1   0
      0     B3   B2   B1   B0   A3   A2   A1  A0
      1     C15  C14  C13  C12  C11  C10  C9  C8
      2     C7   C6   C5   C4   C3   C2   C1  C0
      3     .    .    .    .    .    .    .   .

         signal  start  length  order   sign      scale  offset  min   max
      A  kind    0      4       little  unsigned  1      0       0     9
      B  tick    4      4       little  unsigned  1      0       0     15
      C  amps    15     16      big     -         half   -       -200  200

    page idle, when kind is 9
      byte  7   6   5   4   3   2   1   0
      0     B3  B2  B1  B0  A3  A2  A1  A0
      1-3   .   .   .   .   .   .   .   .

         signal  start  length  order   sign      scale  offset  min  max
      A  kind    0      4       little  unsigned  1      0       0    9
      B  tick    4      4       little  unsigned  1      0       0    15

    """
}

test "the summary shows numbers as they were written under pages too" {
  // The bit maps are left out, and each run of spaces becomes one.
  blocks = signaldb.compile(meter).summary().split_text("\n\n").list()
  shown = blocks.flat_map(block => {
    if block.contains("  byte  ") { block.lines().first_items(1) } else { block.lines() }
  })

  expect shown.map(line => line.words().list().join(" ")).join("\n") == """
    frame rig, 4 bytes
    signal start length order sign scale offset min max
    A kind 0 4 little unsigned 1 0 0 6/2
    no page when kind is 3
    page cell, when kind is 0
    signal start length order sign scale offset min max
    A kind 0 4 little unsigned 1 0 0 6/2
    B volts 8 16 little unsigned 0.001 0 0 5
    C load 24 8 little unsigned 0.10000000000000001 0 0 25.5
    load: `max` is packed as 25.40000000000000254
    load: 0xff means no reading
    page limit, when kind is 1
    signal start length order sign scale offset min max
    A kind 0 4 little unsigned 1 0 0 6/2
    B amps 8 16 little unsigned 1/100 0 0 20
    page trim, when kind is 2
    signal start length order sign scale offset min max
    A kind 0 4 little unsigned 1 0 0 6/2
    B gain 8 16 little - half - -1/3 5/3
    gain: `max` is packed as 1.6669921875
    """
}

test "the summary has no line about values left over if there are none, or no pages" {
  full = signaldb.compile(changed(battery, 9, "=9", "=4..6,8..9")).summary()
  expect not full.contains("no page") and full.contains("\npage idle, when kind is 4..6,8..9\n")
  expect not signaldb.compile(battery.lines()[..3].join("\n")).summary().contains("page")
}

test "a page may have a huge range" {
  database = signaldb.compile("""
    frame wide size=8
      signal kind start=0 length=53 little unsigned scale=1 min=0 max=9007199254740991 selector
      page most when=1..9007199254740990
    """)
  expect database.summary().lines().has("no page when kind is 0,9007199254740991")

  wide = database.frames[0]
  expect wide.page_in(wide.pages[0].pack([9_007_199_254_740_990.0]))?.name == "most"
  expect wide.pages[0].pack([9_007_199_254_740_991.0]) fails :wrong_page(
    "most",
    9_007_199_254_740_991,
  )
  expect wide.page_in([0xff; 8]) is none and wide.page_in([0; 8]) is none
}

test "a selector of 64 bits may hold any value, far outside its range" {
  frame = signaldb.compile("""
    frame wide size=9
      signal kind start=3 length=64 big unsigned scale=1 min=0.5 max=3.5 selector
      page one when=1
    """).frames[0]
  expect frame.page_in([0xff; 9]) is none
  expect frame.pages[0].unpack([0xff; 9]) fails :wrong_page("one", 0xffff_ffff_ffff_ffff)

  // The nearest step in the range is 1.
  expect frame.pages[0].unpack(frame.pages[0].pack([0.5])) == [1.0]
}
