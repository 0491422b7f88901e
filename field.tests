import ./placement { ByteOrder }

fn limits(length: Length, is_signed: Bool) -> Text {
  width = Width { length, is_signed }
  "{width.lowest()} to {width.highest()}"
}

test limits {
  1, false  => "0 to 1"
  1, true   => "-1 to 0"
  12, false => "0 to 4095"
  12, true  => "-2048 to 2047"
  64, false => "0 to 18446744073709551615"
  64, true  => "-9223372036854775808 to 9223372036854775807"
}

test "a negative value is stored in two's complement" {
  field = Field { placement: Placement { start: 4, length: 12, order: :little }, is_signed: true }
  var frame: List<u8> = [0x05, 0, 0]
  field.store(-2, edit frame)
  expect frame == [0xe5, 0xff, 0]
  expect field.load(frame) == -2
  expect Field { ..field, is_signed: false }.load(frame) == 4094
}

test "the extremes of every width come back" (start: u8, order: ByteOrder, is_signed: Bool) {
  var frame = [u8(0xa5); 40]
  for length in 1..=64 {
    field = Field { placement: Placement { start, length, order }, is_signed }
    for raw in [field.width().lowest(), 0, field.width().highest()] {
      field.store(raw, edit frame)
      expect field.load(frame) == raw
    }
  }
}
