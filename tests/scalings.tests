// Checks which scalings are accepted, and how their steps meet the ends of a range.

import codec
import signaldb { Fault, Problem, Rejected, compile }
import ./helpers { file_with, frame_with, problems }

test "a 64-bit signal needs a range that floats can follow, and its raw value keeps every bit" {
  counter = "frame f size=9\nsignal n start=4 length=64 little unsigned scale=1 min=0"
  expect problems("{counter} max=18446744073709551615")
    == "line 2: a 64-bit float can't hold each step from `min` to `max`, so narrow the range or the offset"

  serial = compile("{counter} max=9e15").frames[0].signals[0]
  var bytes = [u8(0); 9]
  serial.pack_raw(u64.max_value() - 1, edit bytes)
  expect bytes == [0xe0, 0xff, 0xff, 0xff, 0xff, 0xff, 0xff, 0xff, 0x0f]
  expect serial.unpack_raw(bytes) == u64.max_value() - 1
}

test "a scaling whose offset is too much for floats is rejected" {
  numbers = each(
    "signed scale=0.001 offset=1e15 min=0 max=1",
    "unsigned scale=1 offset=0.5 min=0.5 max=9007199254740000",
  )
  expect compile(file_with(64, numbers)) fails Rejected {
    problems: [Problem { line: 2, fault: :too_many_steps }],
  }
}

test "a scale that a float can't tell from 0.1 still costs its range the last step" {
  expect codec.hex(frame_with(16, "unsigned scale=0.10000000000000001 min=0 max=25.5").pack([25.5]))
    == "fe00"
}

test "a step just outside the range doesn't pass for the range's end" {
  // The scale is 360 / 255 as a calculator gives it, so raw 255 is 360.000000000000015.
  compass = frame_with(8, "unsigned scale=1.411764705882353 min=0 max=360")
  expect compass.pack(compass.unpack([255])) fails :out_of_range("s", _)
  expect compass.pack(compass.unpack([254])) == [254]

  count = "start=7 length=64 big unsigned scale=1 min=0 max=9007199254740992"
  counter = compile("frame f size=8\nsignal s {count}").frames[0]
  expect counter.unpack(((u64(1) << 53) + 1).be_bytes()) == [9_007_199_254_740_994.0]
}

const one_step = "only one raw value lands between `min` and `max`, so use a finer scale"

test "a scaled signal whose range has only one step is rejected" {
  settings = each(
    "scale=1000 min=0 max=5",
    "scale=1000 min=0 max=5 absent=0xffff",
    "scale=1 min=0 max=1e-9",
    "scale=1/3 min=0.2 max=0.5",
    "scale=-2 offset=10 min=3 max=5",
    "scale=1 min=0 max=0.5 selector",
    // Floats can't tell these two from ranges that are accepted.
    "scale=1 min=1 max=1.00000000000000000001",
    "scale=1 min=0 max=0.99999999999999999999",
  )
  expect problems(file_with(16, "unsigned {settings}")) == "line 2: {one_step}"
}

test "two steps are enough, and so is one if `min` equals `max`" {
  expect codec.hex(frame_with(16, "unsigned scale=5 min=0 max=5").pack([5.0])) == "0100"
  expect problems(file_with(16, "unsigned scale=1000 min=0 max=0")) == ""
  expect problems(file_with(16, "unsigned scale=1/3 min=1/3 max=2/6")) == ""
}

test "a scaling with another problem isn't also told that it has one step" {
  for (settings, fault) in [
    ("scale=1000 min=-1 max=5", Fault.out_of_reach("0", "65535000")),
    ("scale=1 min=0.2 max=0.8", :no_step_in_range),
    ("scale=1 offset=1e20 min=1e20 max=100000000000000000000.5", :too_many_steps),
    ("scale=1000 min=0 max=5 absent=0", :absent_in_range("0")),
  ] {
    expect problems(file_with(16, "unsigned {settings}")) == "line 2: {fault}"
  }
}

test "a problem that isn't the scaling's doesn't hide that it has one step" {
  for (setting, fault) in [
    ("absent=0x10000", Fault.absent_too_wide(16)),
    ("selector", :bad_selector),
  ] {
    found = problems(file_with(16, "unsigned scale=1000 min=0 max=5 {setting}")).lines()
    expect found.size == 2 and found.has("line 2: {fault}") and found.has("line 2: {one_step}")
  }
}

// A file of one signal, and that signal's numbers as counts of some unit. The range is at least a
// step wide, and its ends are seldom on a step.
data Drawn { file: Text, step: Int, offset: Int, low: Int, high: Int }

fn Drawn.has_one_step(self) -> Bool {
  (@high - @offset).floor_div(@step.abs()) == (@low - @offset).ceil_div(@step.abs())
}

type Step = i8 where it != 0
data Hundredths { scale: u16, is_reversed: Bool, a: i16, b: i16 }
data Sevenths { step: Step, offset: i8, a: i8, b: i8 }

fn Hundredths.drawn(self) -> Drawn {
  step = (Int(@scale) + 1) * if @is_reversed { -1 } else { 1 }
  (low, high) = (Int(min(@a, @b)), Int(max(@a, @b)) + step.abs())
  numbers = "scale={step}e-2 offset=0.07 min={low}e-2 max={high}e-2"
  file = "frame f size=4\nsignal s start=5 length=24 big signed {numbers}"
  Drawn { file, step, offset: 7, low, high }
}

fn Sevenths.drawn(self) -> Drawn {
  (low, high) = (Int(min(@a, @b)), Int(max(@a, @b)) + Int(@step).abs())
  file = file_with(16, "signed scale={@step}/7 offset={@offset}/7 min={low}/7 max={high}/7")
  Drawn { file, step: @step, offset: @offset, low, high }
}

test "a range that's a step wide is rejected exactly when only one step is in it" (
  hundredths: Hundredths,
  sevenths: Sevenths,
) {
  for drawn in [hundredths.drawn(), sevenths.drawn()] {
    expect problems(drawn.file) == if drawn.has_one_step() { "line 2: {one_step}" } else { "" }
  }
}

test "a packed command is near its value, inside its range, and can be replayed" (
  hundredths: Hundredths,
  fraction: u16,
) {
  drawn = hundredths.drawn()
  if drawn.has_one_step() { return }

  Drawn { file, step, low, high, .. } = drawn
  frame = compile(file).frames[0]
  (bottom, top) = (F64(low) / 100.0, F64(high) / 100.0)
  for value in [bottom, top, bottom + (top - bottom) * F64(fraction) / 65_536.0] {
    bytes = frame.pack([value])
    carried = frame.unpack(bytes)[0]
    expect bottom <= carried <= top
    expect frame.pack([carried]) == bytes

    size = F64(step.abs()) / 100.0
    is_near_an_end = value - bottom < size or top - value < size
    expect (carried - value).abs() <= size * if is_near_an_end { 1.0 } else { 0.500001 }
  }
}

test "the summary tells of exactly the ends that are packed over half a step away" (
  sevenths: Sevenths,
) {
  drawn = sevenths.drawn()
  if drawn.has_one_step() { return }

  Drawn { file, step, offset, low, high } = drawn
  database = compile(file)
  frame = database.frames[0]
  var expected = List<Text>()
  for (name, end) in [("min", low), ("max", high)] {
    packed = frame.signals[0].unpack_raw(frame.pack([F64(end) / 7.0])) * step + offset
    value = if packed % 7 == 0 { "{packed / 7}" } else { "{packed}/7" }
    if 2 * (Int(packed) - end).abs() > step.abs() {
      expected.push("  s: `{name}` is packed as {value}")
    }
  }

  expect database.summary().lines()[7..].join("\n") == expected.join("\n")
}

type RawBits = Int where 0 <= it <= 47
type Quarters = Int where 0 <= it <= 10

// The ends are a few quarters of a step above a raw value, which may be near the limits of floats.
test "a scaled signal with a range is accepted exactly when it can carry two values" (
  step: Step,
  offset: i8,
  power: i8,
  raw_bits: RawBits,
  a: Quarters,
  b: Quarters,
) {
  (unit, size) = (each("e{power}", "e{power}/7"), Int(step).abs())
  base = (1 << raw_bits) * Int(step) + offset
  [low, high] = [min(a, b), max(a, b)].map(quarters => "{25 * (4 * i128(base) + quarters * size)}")
    else panic("a range has two ends")
  numbers = "scale={step}00{unit} offset={offset}00{unit} min={low}{unit} max={high}{unit}"
  text = file_with(64, "signed {numbers}")
  steps_inside = [0, 4, 8].count(quarters => min(a, b) <= quarters <= max(a, b))
  if steps_inside < (if a == b { 1 } else { 2 }) {
    expect compile(text) fails Rejected { problems: [_] }
    return
  }

  frame = compile(text).frames[0]
  (bottom, top) = frame.signals[0].range()
  expect (frame.unpack(frame.pack([bottom]))[0] < frame.unpack(frame.pack([top]))[0]) == (a != b)
}
