// Checks signals that can say that they have no reading from outside, by example.

import signaldb

const sensors = """
  frame pod id=0x20 size=4
    signal heat start=0 length=8 little unsigned scale=1 offset=-40 min=-40 max=125 absent=255
    signal tilt start=15 length=16 big signed scale=0.01 min=-90 max=90 absent=0x8000
    signal gear start=24 length=4 little unsigned scale=1 min=0 max=6
  """

// The sensors' file, with a change to one line.
fn changed(line: Int, before: Str, after: Str) -> Text {
  var lines = sensors.lines().map(content => "{content}")
  if not lines[line - 1].contains(before) { panic("the line doesn't say that") }
  lines[line - 1] = lines[line - 1].replace(before, after)
  lines.join("\n")
}

fn problems(definitions: Str) -> Text {
  _ = signaldb.compile(definitions) catch rejected { return "{rejected}" }
  ""
}

test "a pattern that's badly written, too wide or out of place is one problem" {
  expect problems(sensors) == ""

  bad = "`absent` has to be a pattern of bits, as a whole number with no sign, not"
  for (line, before, after, message) in [
    (2, "=255", "=256", "`absent` doesn't fit in the signal's 8 bits"),
    (2, "=255", "=2.5", "{bad} \"2.5\""),
    (2, "=255", "=", "{bad} \"\""),
    (2, "=255", "=510/2", "{bad} \"510/2\""),
    (2, "=255", "=0x10000000000000000", "{bad} \"0x10000000000000000\""),
    (2, "=255", "=255 absent=255", "`absent` is given more than once"),
    (2, "=255", "", "\"absent\" doesn't belong on this line"),
    (3, "=0x8000", "=-32768", "{bad} \"-32768\""),
    (3, "=0x8000", "=0x10000", "`absent` doesn't fit in the signal's 16 bits"),
    (3, "scale=0.01", "half", "a half can't have `absent`"),
    (1, "size=4", "size=4 absent=0", "\"absent=0\" doesn't belong on this line"),
  ] {
    expect problems(changed(line, before, after)) == "line {line}: {message}"
  }
}

test "a faulty pattern hides no other problem, and a faulty scale doesn't hide it" {
  too_wide = "line 2: `absent` doesn't fit in the signal's 8 bits"
  short = "line 2: the raw values only reach from -40 to 215, which falls short of the range"
  expect problems(changed(2, "125 absent=255", "216 absent=256")) == "{too_wide}\n{short}"
  expect problems(changed(2, "125 absent=255", "216 absent=x")).lines()[1..] == [short]
  expect problems(changed(2, "unsigned scale=1", "").replace("=255", "=256")).lines()[2..]
    == [too_wide]
  expect problems(changed(2, "length=8", "").replace("=255", "=256"))
    == "line 2: `length` is missing"
}

test "`absent` on a half is one problem whatever its pattern, beside the half's own" {
  pattern = each("0", "0x10000", "2.5")
  expect problems(changed(4, "scale=1", "half absent={pattern}"))
    == "line 4: a half can't have `absent`\nline 4: a half has to be 16 bits long"
}

test "a signal may still be named absent" {
  expect signaldb.compile(changed(4, "gear", "absent")).frames[0].signal("absent") is not none
}

// Returns the reading that a pattern of 8 bits is rejected for also being.
fn clash_in(settings: Str) -> Text {
  found = problems("frame f size=1\nsignal s start=0 length=8 little {settings}")
  found.trim_prefix("line 2: `absent` is also the reading ")
    .trim_suffix(", so narrow the range or use another pattern")
}

test clash_in {
  "unsigned scale=1 min=0 max=255 absent=255"                   => "255"
  "unsigned scale=1 min=0 max=254.99999999999999999 absent=255" => ""
  "unsigned scale=1 min=0 max=255 absent=0"                     => "0"
  "unsigned scale=1 min=1e-30 max=255 absent=0"                 => ""
  "unsigned scale=1/3 offset=-40 min=-40 max=0 absent=100"      => "-20/3"
  "unsigned scale=-1 min=-255 max=-1 absent=255"                => "-255"
  "unsigned scale=1 min=7 max=7 absent=7"                       => "7"
  "signed scale=1 min=-100 max=100 absent=0xff"                 => "-1"
  "signed scale=1 min=0 max=127 absent=0xff"                    => ""
  "signed scale=1 min=-128 max=126 absent=0x80"                 => "-128"
  "signed scale=1 min=-128 max=126 absent=0x7f"                 => ""
}

test "a pattern isn't compared with a range that's faulty" {
  expect problems(changed(2, "max=125", "max=216"))
    == "line 2: the raw values only reach from -40 to 215, which falls short of the range"
}
