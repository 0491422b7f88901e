// Checks which scalings are accepted, and how their steps meet the ends of a range.

import codec
import signaldb { Fault, Problem, Rejected, compile }
import ./helpers { file_with, frame_with, problems }

test "a 64-bit signal needs a range that floats can follow, and its raw value keeps every bit" {
  counter = "frame f size=9\nsignal n start=4 length=64 little unsigned scale=1 min=0"
  expect problems("{counter} max=18446744073709551615")
    == "line 2: a 64-bit float can't hold each step from `min` to `max`, so narrow the range or the offset"

  serial = compile("{counter} max=9e15").frames[0].signals[0]
  var bytes = [u8(0); 9]
  serial.pack_raw(u64.max_value() - 1, edit bytes)
  expect bytes == [0xe0, 0xff, 0xff, 0xff, 0xff, 0xff, 0xff, 0xff, 0x0f]
  expect serial.unpack_raw(bytes) == u64.max_value() - 1
}

test "a scaling whose offset is too much for floats is rejected" {
  numbers = each(
    "signed scale=0.001 offset=1e15 min=0 max=1",
    "unsigned scale=1 offset=0.5 min=0.5 max=9007199254740000",
  )
  expect compile("frame f size=8\nsignal s start=0 length=64 little {numbers}") fails Rejected {
    problems: [Problem { line: 2, fault: :too_many_steps }],
  }
}

test "a scale that a float can't tell from 0.1 still costs its range the last step" {
  expect codec.hex(frame_with(16, "unsigned scale=0.10000000000000001 min=0 max=25.5").pack([25.5]))
    == "fe00"
}

test "a step just outside the range doesn't pass for the range's end" {
  // The scale is 360 / 255 as a calculator gives it, so raw 255 is 360.000000000000015.
  heading = "start=0 length=8 little unsigned scale=1.411764705882353 min=0 max=360"
  compass = compile("frame f size=1\nsignal s {heading}").frames[0]
  expect compass.pack(compass.unpack([255])) fails :out_of_range("s", _)
  expect compass.pack(compass.unpack([254])) == [254]

  count = "start=7 length=64 big unsigned scale=1 min=0 max=9007199254740992"
  counter = compile("frame f size=8\nsignal s {count}").frames[0]
  expect counter.unpack(((u64(1) << 53) + 1).be_bytes()) == [9_007_199_254_740_994.0]
}

const one_step = "only one raw value lands between `min` and `max`, so use a finer scale"

test "a scaled signal whose range has only one step is rejected" {
  settings = each(
    "scale=1000 min=0 max=5",
    "scale=1000 min=0 max=5 absent=0xffff",
    "scale=1 min=0 max=1e-9",
    "scale=1/3 min=0.2 max=0.5",
    "scale=-2 offset=10 min=3 max=5",
    "scale=1 min=0 max=0.5 selector",
    // Floats can't tell these two from ranges that are accepted.
    "scale=1 min=1 max=1.00000000000000000001",
    "scale=1 min=0 max=0.99999999999999999999",
  )
  expect problems(file_with(16, "unsigned {settings}")) == "line 2: {one_step}"
}

test "two steps are enough, and so is one if `min` equals `max`" {
  expect codec.hex(frame_with(16, "unsigned scale=5 min=0 max=5").pack([5.0])) == "0100"
  expect problems(file_with(16, "unsigned scale=1000 min=0 max=0")) == ""
  expect problems(file_with(16, "unsigned scale=1/3 min=1/3 max=2/6")) == ""
}

test "a scaling with another problem isn't also told that it has one step" {
  for (settings, fault) in [
    ("scale=1000 min=-1 max=5", Fault.out_of_reach("0", "65535000")),
    ("scale=1 min=0.2 max=0.8", :no_step_in_range),
    ("scale=1 offset=1e20 min=1e20 max=100000000000000000000.5", :too_many_steps),
    ("scale=1000 min=0 max=5 absent=0", :absent_in_range("0")),
  ] {
    expect problems(file_with(16, "unsigned {settings}")) == "line 2: {fault}"
  }
}

test "a problem that isn't the scaling's doesn't hide that it has one step" {
  for (setting, fault) in [
    ("absent=0x10000", Fault.absent_too_wide(16)),
    ("selector", :bad_selector),
  ] {
    found = problems(file_with(16, "unsigned scale=1000 min=0 max=5 {setting}")).lines()
    expect found.size == 2 and found.has("line 2: {fault}") and found.has("line 2: {one_step}")
  }
}
