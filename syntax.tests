import unicode

fn signal_faults(line: Str) -> Text {
  var faults = List<Fault>()
  _ = read_signal(line.words().list(), edit faults)
  faults.map(fault => "{fault}").join("; ")
}

const placed = "start=0 length=8 big signed"

test "a frame's settings come in any order, and its id is optional" {
  var faults = List<Fault>()
  expect read_frame(["drive", "size=8", "id=0x1aF"], edit faults)
    == FrameLine { name: "drive", id: 0x1af, size: 8 }
  expect read_frame(["höhe", "size=0"], edit faults)
    == FrameLine { name: "höhe", id: none, size: 0 }
  expect faults == []
}

test "a signal's settings are read" {
  var faults = List<Fault>()
  line = read_signal(
    "t max=85 unsigned big start=7 length=12 min=-40 scale=0.5".words().list(),
    edit faults,
  )
  expect faults == []
  expect line.name == "t" and line.start == 7 and line.length == 12
  expect line.order == :big and line.is_signed == false
  expect line.range is some(range) and "{range.min} {range.max}" == "-40 85"
  expect line.kind is some(:scaled(scale, offset)) and "{scale} {offset}" == "0.5 0"
}

test "a frame's faults are all reported" {
  var faults = List<Fault>()
  line = read_frame(["id=-1", "start=0", "size=99999999999999999"], edit faults)
  expect line == FrameLine { name: none, id: none, size: none }
  expect faults == [
    :missing_name,
    :unknown_word("start=0"),
    :bad_value(:id, "-1"),
    :bad_value(:size, "99999999999999999"),
  ]
}

test "an id may be any 64-bit number, in decimal or in hex" {
  var faults = List<Fault>()
  id = each("18446744073709551615", "0xffffffffffffffff", "0XFFFFFFFFFFFFFFFF")
  expect read_frame(["a", "size=0", "id={id}"], edit faults).id == u64.max_value()
  expect faults == []
}

test "a whole number has only digits, and has to fit" {
  expect whole_number(
    each(
      "",
      "0x",
      "+1",
      "-0",
      "1.0",
      "1e1",
      "0x-1",
      "0x1g",
      "18446744073709551616",
      "0x10000000000000000",
    )
  ) is none
}

test "any setting in place of the name is still read" {
  var faults = List<Fault>()
  expect read_frame(["size=8"], edit faults).size == 8 and faults == [:missing_name]
}

test "a repeated setting has neither value" {
  var faults = List<Fault>()
  expect read_frame(["a", "size=1", "size=2"], edit faults).size is none
  expect faults == [:repeated(:size)]
}

test "each fault in a signal's words has its message" {
  for (line, message) in [
    ("a {placed} half min=0 max=1", ""),
    ("{placed} half min=0 max=1", "the name is missing"),
    (
      "a\u{1b} {placed} half min=0 max=1",
      `the name "a\u{1b}" has a character that can't be printed`,
    ),
    ("a {placed} half min=0 max=1 half=1", `"half=1" doesn't belong on this line`),
    ("a {placed} half min=0 max=1 little", "`little` or `big` is given more than once"),
    ("a {placed} half min=0", "`max` is missing"),
    ("a {placed} half min=2 max=1", "`min` is above `max`"),
    ("a {placed} half min=1 max=1.0", ""),
    ("a {placed} half scale=1 min=0 max=1", "a half can't have a `scale` or an `offset`"),
    ("a {placed} half offset=0 min=0 max=1", "a half can't have a `scale` or an `offset`"),
    ("a {placed} offset=0 min=0 max=1", "`scale` or `half` is missing"),
    (
      "a start=0 length=65 big signed half min=0 max=1",
      "`length` has to be a count of bits, from 1 to 64, not \"65\"",
    ),
  ] {
    expect signal_faults(line) == message
  }
}

test "one fault doesn't hide another" {
  var faults = List<Fault>()
  _ = read_signal("a start=-1 length=0 scale=-0.0 offset= min=nan".words().list(), edit faults)
  expect faults == [
    :bad_value(:start, "-1"),
    :bad_value(:length, "0"),
    :missing(:order),
    :missing(:sign),
    :bad_value(:min, "nan"),
    :missing(:max),
    :bad_value(:scale, "-0.0"),
    :bad_value(:offset, ""),
  ]
}

test "a bad fraction is one bad value" {
  for value in ["1/0", "1/-2", "1/2/3", "/2", "1/", "0/5", "1e300/1e-300"] {
    expect read_line("signal a {placed} scale={value} min=0 max=1")?.faults
      == [Fault.bad_value(:scale, value)]
  }

  expect read_line("signal a start=0 length=16/2 big signed scale=1 min=0 max=1")?.faults
    == [Fault.bad_value(:length, "16/2")]
}

test "the ends of a range are compared exactly, as fractions or as decimals" {
  expect signal_faults("a {placed} scale=1 min=1/3 max=2/6") == ""
  expect signal_faults("a {placed} scale=1 min=1/3 max=0.33333333333333333333")
    == "`min` is above `max`"
}

fn values_of(text: Str) -> Text {
  values = value_list(text) else return "refused"
  "{values}"
}

test values_of {
  "1..3,0x10"             => "1..3,16"
  "9,9..9,0XA..0xb,2"     => "2,9..11"
  "0..0xffffffffffffffff" => "0..18446744073709551615"
  "0x10000000000000000"   => "refused"
  ""                      => "refused"
  ",1"                    => "refused"
  "1,,2"                  => "refused"
  "..2"                   => "refused"
  "1.."                   => "refused"
  "1...3"                 => "refused"
  "1..2..3"               => "refused"
  "1..=3"                 => "refused"
  "+1"                    => "refused"
  "1.0"                   => "refused"
}

fn kind_of_line(content: Str) -> Text {
  line = read_line(content) else return "blank"
  kind = match line.statement {
    :frame(_) => "frame"
    :page(_) => "page"
    :signal(_) => "signal"
    :misspelled_frame => "misspelled frame"
    :misspelled_page => "misspelled page"
    :unknown => "unknown"
  }

  if line.faults.is_empty() { kind } else { "faulty {kind}" }
}

test kind_of_line {
  " \t"                                => "blank"
  "# frame a size=1"                   => "blank"
  " frame a size=1# size=2"            => "frame"
  "frame a # size=1"                   => "faulty frame"
  "signal a {placed} half min=0 max=1" => "signal"
  "signal"                             => "faulty signal"
  "Frame a size=1"                     => "faulty misspelled frame"
  "page a when=1"                      => "page"
  "page a when=1 size=1"               => "faulty page"
  "pge a when=1"                       => "faulty misspelled page"
  "pge a when=1 size=1"                => "faulty misspelled frame"
  "pge a # when=1"                     => "faulty unknown"
  "signl a {placed}"                   => "faulty unknown"
}

test "a name may have exactly the characters that a person can see" {
  var unseen = Set.of([0xfffd])
  for property in ["Default_Ignorable_Code_Point", "White_Space", "Cc"] {
    ranges = unicode.property_ranges(property) else panic("Unicode has that property")
    for ends in ranges.chunks(2) {
      for code in ends[0]..=ends[1] { unseen.add(code) }
    }
  }

  for code in 0..=0x10ffff {
    char = Char.of(u32(code)) else continue
    var faults = List<Fault>()
    name = read_name(["{char}ab", "a{char}b", "ab{char}"][code % 3], edit faults)
    is_refused = unseen.has(code) or char.is_unsafe_to_print()
    expect (code, name is none, faults.size) == (code, is_refused, if is_refused { 1 } else { 0 })
  }
}
