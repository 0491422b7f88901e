// Checks signals whose numbers are written as fractions.

import codec
import signaldb { compile }
import ./helpers { file_with, frame_with, problems }

test "a fraction's steps are packed and unpacked exactly" {
  for (length, settings, value, packed) in [
    (8, "unsigned scale=100/255 min=0 max=100", 100.0, "ff"),
    (8, "unsigned scale=100/255 min=0 max=100", 20.0, "33"),
    (8, "unsigned scale=100/255 min=0 max=100", 0.0, "00"),
    (8, "unsigned scale=100/255 offset=0/5 min=0 max=100", 20.0, "33"),
    (8, "unsigned scale=360/255 min=0 max=360", 360.0, "ff"),
    (12, "unsigned scale=3.3/4095 min=0 max=3.3", 3.3, "ff0f"),
    (12, "unsigned scale=3.3/4095 min=0 max=3.3", 1.1, "5505"),
    (8, "unsigned scale=5/9 offset=-160/9 min=0 max=100", 0.0, "20"),
    (8, "unsigned scale=5/9 offset=-160/9 min=0 max=100", 100.0, "d4"),
    (8, "signed scale=-1/3 min=-1/3 max=1/3", 1.0 / 3.0, "ff"),
  ] {
    single = frame_with(length, settings)
    bytes = single.pack([value])
    expect codec.hex(bytes) == packed and single.unpack(bytes) == [value]
  }
}

test "a range ends at the float nearest to its fraction" {
  thirds = frame_with(8, "signed scale=-1/3 min=-1/3 max=1/3")
  expect thirds.pack([(1.0 / 3.0).nextafter(1.0)]) fails :out_of_range("s", _)
}

test "a message gives a fraction where no decimal will do" {
  expect problems(file_with(8, "unsigned scale=1/7 min=0 max=37"))
    == "line 2: the raw values only reach from 0 to 255/7, which falls short of the range"
}

type FullScaleLength = Int where 1 <= it <= 48

test "a full-scale signal reaches its full scale" (
  length: FullScaleLength,
  digits: u16,
  power: i8,
) {
  (full, highest) = (Int(digits) + 1, (1 << length) - 1)
  single = frame_with(length, "unsigned scale={full}e{power}/{highest} min=0 max={full}e{power}")
  value = F64.from_decimal(full, power)
  bytes = single.pack([value])
  expect single.signals[0].unpack_raw(bytes) == highest
  expect single.pack(single.unpack(bytes)) == bytes
}

// Gives a signal's problems, or else each raw value's float and how the ties beside it are packed.
fn behavior_of(settings: Str) -> Text {
  database = compile(file_with(8, settings)) catch rejected { return "{rejected}" }
  single = database.frames[0]
  values = List.filled_by(256, raw => single.unpack([u8(raw)])[0])
  var text = "{single.signals[0].range()} {values}"
  for raw in 1..256 {
    tie = (values[raw - 1] + values[raw]) / 2.0
    text.add(codec.hex(single.pack([tie])) catch _ { "refused" })
  }

  text
}

test "a signal acts the same with fractions as with their decimals" (
  scale: u8,
  offset: i8,
  high: u16,
  factor: u8,
) {
  (step, times) = (Int(scale) + 1, Int(factor) + 1)
  expect behavior_of(
    "signed scale={step * times}/{100 * times} offset={offset * times}/{2 * times} "
      + "min=0/{times} max={high * times}/{times}e3"
  ) == behavior_of("signed scale={step}e-2 offset={Int(offset) * 5}e-1 min=0 max={high}e-3")
}
