// Checks which halves are accepted, and how the ends of their ranges are rounded.

import codec
import ./helpers { file_with, frame_with, problems }

test "a half whose ends round to the same half is rejected" {
  for range in ["min=0 max=1e-9", "min=-1e-9 max=1e-9", "min=2048 max=2049"] {
    expect problems(file_with(16, "signed half {range}"))
      == "line 2: `min` and `max` round to the same half, so use other units or a `scale`"
  }

  expect problems(file_with(16, "signed half min=70000 max=80000"))
    == "line 2: a half only reaches from -65504 to 65504, which falls short of the range"
  for range in ["min=0 max=1e-7", "min=2048 max=2050", "min=1 max=1", "min=0 max=1/3"] {
    expect problems(file_with(16, "signed half {range}")) == ""
  }
}

test "a half's end is rounded to the nearest half, even one outside its range" {
  expect codec.hex(frame_with(16, "unsigned half min=1e-8 max=30010").pack([30_010.0])) == "5477"
}

test "a narrow half's other problems are reported with it" {
  expect problems(file_with(8, "unsigned half min=-1e-9 max=1e-9")) == """
    line 2: a half has to be 16 bits long
    line 2: an unsigned half can't have a negative `min`
    line 2: `min` and `max` round to the same half, so use other units or a `scale`
    """
}
