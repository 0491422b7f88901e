import ./placement { ByteOrder }

fn limits(length: Length, is_signed: Bool) -> Text {
  width = Width { length, is_signed }
  "{width.lowest()} to {width.highest()}"
}

test limits {
  1, false  => "0 to 1"
  1, true   => "-1 to 0"
  12, false => "0 to 4095"
  12, true  => "-2048 to 2047"
  64, false => "0 to 18446744073709551615"
  64, true  => "-9223372036854775808 to 9223372036854775807"
}

test "a negative value is stored in two's complement" {
  field = Field(Placement { start: 4, length: 12, order: :little }, is_signed: true, frame_size: 3)
  var frame: List<u8> = [0x05, 0, 0]
  field.store(-2, edit frame)
  expect frame == [0xe5, 0xff, 0]
  expect field.load(frame) == -2
  expect Field(field.placement, is_signed: false, frame_size: 3).load(frame) == 4094
}

test "the extremes of every width come back" (start: u8, order: ByteOrder, is_signed: Bool) {
  var frame = [u8(0xa5); 40]
  for length in 1..=64 {
    field = Field(Placement { start, length, order }, is_signed, frame.size)
    for raw in [field.width().lowest(), 0, field.width().highest()] {
      field.store(raw, edit frame)
      expect field.load(frame) == raw
    }
  }
}

test "every place in every small frame matches the plain version" (
  bits: u64,
  fill: [u8; 11],
  order: ByteOrder,
) {
  set_time_limit(120s)
  for size in 1..=11 {
    for start in 0..8 * size {
      for length in 1..=64 {
        placement = Placement { start, length, order }
        if placement.end() > size { break }
        field = Field(placement, is_signed: false, frame_size: size)
        var fast = fill, slow = fill
        field.store_bits(bits, edit fast[..size])
        plain.store(placement, bits, edit slow[..size])
        expect fast == slow
        expect field.load_bits(fill[..size]) == plain.load(placement, fill[..size])

        // The proofs would still hold if no signal took the fast way.
        if size is 2 | 4 | 8 or size > 8 and length <= 57 { expect field.window is not none }
      }
    }
  }
}
