// Checks frames that have pages from outside, by example.

import signaldb

const battery = """
  frame bms id=0x300 size=4
    signal kind start=0 length=4 little unsigned scale=1 min=0 max=9 selector
    signal tick start=4 length=4 little unsigned scale=1 min=0 max=15
  """

// The battery's file, with a change to one line.
fn changed(line: Int, before: Str, after: Str) -> Text {
  var lines = battery.lines().map(content => "{content}")
  if not lines[line - 1].contains(before) { panic("the line doesn't say that") }
  lines[line - 1] = lines[line - 1].replace(before, after)
  lines.join("\n")
}

fn problems(definitions: Str) -> Text {
  _ = signaldb.compile(definitions) catch rejected { return "{rejected}" }
  ""
}

test "a frame with a selector and no pages packs as any other" {
  bms = signaldb.compile(battery.lines()[..3].join("\n")).frames[0]
  expect bms.pack([4.0, 5.0]) == [0x54, 0, 0, 0]
  expect bms.signals.map(signal => signal.is_selector) == [true, false]
}

test "a selector's physical value has to be its raw value" {
  for (before, after) in [
    ("scale=1", "scale=2"),
    ("scale=1", "scale=1.00000000000000000001"),
    ("scale=1", "scale=1 offset=-1"),
    ("unsigned scale=1", "signed scale=2 offset=1"),
    (
      "start=0 length=4 little unsigned scale=1",
      "start=0 length=4 little unsigned scale=-1 offset=9",
    ),
  ] {
    expect problems(changed(2, before, after))
      == "line 2: a selector has to be unsigned, with a scale of 1 and an offset of 0"
  }

  selector = "frame f size=2\nsignal s start=0 length=16 little min=0 max=9 selector"
  expect problems("{selector} {each("unsigned half", "signed scale=1")}")
    == "line 2: a selector has to be unsigned, with a scale of 1 and an offset of 0"
  expect problems(changed(2, "scale=1", each("scale=2/2", "scale=1.0 offset=0/5"))) == ""
}

test "a faulty selector gets one problem, and still counts as one" {
  for (line, before, after, message) in [
    (3, "max=15", "max=15 selector", "the frame already has a selector, on line 2"),
    (2, "max=9", "max=x", "`max` has to be a number that a 64-bit float can hold, not \"x\""),
    (2, "selector", "selector selector", "`selector` is given more than once"),
    (2, "unsigned", "", "`signed` or `unsigned` is missing"),
    (2, "kind", "", "the name is missing"),
    (3, "max=15", "max=15 selector=1", "\"selector=1\" doesn't belong on this line"),
    (1, "size=4", "size=4 selector", "\"selector\" doesn't belong on this line"),
    (3, "tick", "selector", ""),
  ] {
    expected = if message.is_empty() { "" } else { "line {line}: {message}" }
    expect problems(changed(line, before, after)) == expected
  }
}
