// Checks which halves are accepted, and how the ends of their ranges are rounded.

import codec
import signaldb { Problem, Rejected, compile }
import ./helpers { file_with, frame_with, problems }

test "a half whose ends round to the same half is rejected" {
  for range in ["min=0 max=1e-9", "min=-1e-9 max=1e-9", "min=2048 max=2049"] {
    expect problems(file_with(16, "signed half {range}"))
      == "line 2: `min` and `max` round to the same half, so use other units or a `scale`"
  }

  expect problems(file_with(16, "signed half min=70000 max=80000"))
    == "line 2: a half only reaches from -65504 to 65504, which falls short of the range"
  for range in ["min=0 max=1e-7", "min=2048 max=2050", "min=1 max=1", "min=0 max=1/3"] {
    expect problems(file_with(16, "signed half {range}")) == ""
  }
}

test "a half's end is rounded to the nearest half, even one outside its range" {
  expect codec.hex(frame_with(16, "unsigned half min=1e-8 max=30010").pack([30_010.0])) == "5477"
}

test "a narrow half's other problems are reported with it" {
  expect problems(file_with(8, "unsigned half min=-1e-9 max=1e-9")) == """
    line 2: a half has to be 16 bits long
    line 2: an unsigned half can't have a negative `min`
    line 2: `min` and `max` round to the same half, so use other units or a `scale`
    """
}

type FiniteHalf = u16 where it < 0x7bfe
type Eighths = Int where -8 <= it <= 8

// A unit is 2^-27, and a hair is too fine for a float to show.
const hairs_in_a_unit = i128(100_000_000_000) * 1_000_000_000

// Counts the units in a number that's near a half, by eighths of the gap above it.
fn units_near(pattern: FiniteHalf, is_negative: Bool, eighths: Eighths) -> Int {
  exponent = Int(pattern) / 1024
  significand = Int(pattern) % 1024 + if exponent > 0 { 1024 } else { 0 }
  middle = 8 * if is_negative { -significand } else { significand }
  (middle + eighths) * (1 << max(exponent - 1, 0))
}

// The ends are near one half, and the top one may be a hair higher.
test "a half with a range is accepted exactly when it can carry two values" (
  pattern: FiniteHalf,
  is_negative: Bool,
  a: Eighths,
  b: Eighths,
  has_hair: Bool,
) {
  ends = [min(a, b), max(a, b)].map(eighths => units_near(pattern, is_negative, eighths))
  top = hairs_in_a_unit * ends[1] + if has_hair { 1 } else { 0 }
  range = "min={ends[0]}/{1 << 27} max={top}/{hairs_in_a_unit << 27}"

  half = file_with(16, "signed half")
  wide = compile("{half} min=-65504 max=65504").frames[0]
  carried = ends.map(end => wide.unpack(wide.pack([F64(end).ldexp(-27)]))[0])
  is_constant = a == b and not has_hair
  if is_constant or carried[0] != carried[1] {
    expect compile("{half} {range}").frames.size == 1
  } else {
    expect compile("{half} {range}") fails Rejected { problems: [_] }
  }
}

type Hairs = Int where -1 <= it <= 1
data EndDraft { pattern: FiniteHalf, is_negative: Bool, eighths: Eighths, hairs: Hairs }

fn count_of_hairs(end: EndDraft) -> i128 {
  hairs_in_a_unit * units_near(end.pattern, end.is_negative, end.eighths) + end.hairs
}

test "the summary tells of exactly the ends that a half sends from outside its range" (
  a: EndDraft,
  b: EndDraft,
) {
  ends = [count_of_hairs(a), count_of_hairs(each(a, b))].sorted()
  range = "min={ends[0]}/{hairs_in_a_unit << 27} max={ends[1]}/{hairs_in_a_unit << 27}"
  database = compile(file_with(16, "signed half {range}")) catch rejected {
    expect rejected.problems is [Problem { line: 2, fault: :half_too_narrow }]
    return
  }

  frame = database.frames[0]
  var expected = List<Text>()
  for (name, end) in [("min", frame.signals[0].range().0), ("max", frame.signals[0].range().1)] {
    sent = frame.unpack(frame.pack([end]))[0]
    units = sent.ldexp(27).to_int() else panic("a half is a whole number of units")
    if ends[0] <= hairs_in_a_unit * units <= ends[1] { continue }

    // A half has at most 24 places.
    value = if units == 0 { "0" } else { sent.to_fixed(24).trim_end_chars("0").trim_suffix(".") }
    expected.push("  s: `{name}` is packed as {value}")
  }

  expect database.summary().lines()[7..].join("\n") == expected.join("\n")
}
