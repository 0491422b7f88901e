import ./grid { Grid }
import ./number { Range }
import ./number_helpers { exact }
import ./placement { Placement }

fn speed() -> Signal {
  field = Field(Placement { start: 3, length: 12, order: :big }, is_signed: true, frame_size: 3)
  range = Range { min: exact("-20"), max: exact("20") }
  steps = Scaled(field.width(), Grid(exact("0.01"), exact("0"), range))
  Signal("speed", field, :scaled(steps), Remarks {})
}

fn gain() -> Signal {
  field = Field(Placement { start: 4, length: 16, order: :little }, is_signed: false, frame_size: 3)
  halves = HalfFloat.of(-8.0, 8.0) else panic("refused")
  Signal("gain", field, :half(halves), Remarks {})
}

test "a scaled value is packed among other bits" {
  var bytes: List<u8> = [0xa5, 0xa5, 0xa5]
  speed().pack(-1.5, edit bytes)
  expect bytes == [0xaf, 0x6a, 0xa5]
  expect speed().unpack_raw(bytes) == -150 and speed().unpack(bytes) == -1.5
}

test "a half is packed as its bit pattern" {
  var bytes: List<u8> = [0xa5, 0xa5, 0xa5]
  gain().pack(-0.1, edit bytes)
  expect bytes == [0x65, 0xe6, 0xaa]
  expect gain().unpack_raw(bytes) == 0xae66 and gain().unpack(bytes) == -0.0999755859375

  gain().pack(-0.0, edit bytes)
  expect gain().unpack_raw(bytes) == 0x8000
}

test "a value outside the range is refused" {
  var bytes: List<u8> = [1, 2, 3]
  value = each(20.001, -20.001, F64.infinity(), F64.nan())
  expect speed().pack(value, edit bytes) fails :out_of_range("speed", _)
  expect gain().pack(value, edit bytes) fails :out_of_range("gain", _)
  expect bytes == [1, 2, 3]
}

test "a raw value may be outside the range, but not outside the width" {
  var bytes: List<u8> = [0, 0, 0]
  speed().pack_raw(2047, edit bytes)
  expect speed().unpack(bytes) == 20.47 and not speed().accepts(20.47)
  expect speed().pack_raw(2048, edit bytes) fails :too_wide("speed", 2048)
  expect speed().pack_raw(-2049, edit bytes) fails :too_wide("speed", -2049)

  gain().pack_raw(0x7e01, edit bytes)
  expect gain().unpack(bytes).is_nan() and gain().unpack_raw(bytes) == 0x7e01
}

test "bytes of the wrong size are refused" {
  var bytes = List.filled(each(0, 2, 4), u8(0))
  expect speed().pack(0.0, edit bytes) fails :wrong_size(Mismatch { expected: 3, .. })
  expect speed().pack_raw(0, edit bytes) fails :wrong_size(_)
  expect speed().unpack(bytes) fails :wrong_size(_)
  expect speed().unpack_raw(bytes) fails :wrong_size(_)
}

test "a refusal says what was wrong" {
  expect "{Refusal.wrong_size(Mismatch { expected: 1, given: 2 })}" == "the frame has 1 byte, not 2"
  expect "{Refusal.out_of_range("speed", 20.5)}" == "20.5 is outside the range of speed"
  expect "{Refusal.too_wide("speed", 2048)}" == "the raw value 2048 doesn't fit in speed"
}
