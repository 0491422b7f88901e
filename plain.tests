fn stored(placement: Placement, bits: u64, fill: u8) -> List<u8> {
  var frame = List.filled(3, fill)
  store(placement, bits, edit frame)
  frame
}

test "whole bytes come out in the order that was asked for" {
  expect stored(Placement { start: 0, length: 16, order: :little }, 0x1234, 0) == [0x34, 0x12, 0]
  expect stored(Placement { start: 7, length: 16, order: :big }, 0x1234, 0) == [0x12, 0x34, 0]
}

test "a signal that starts and ends inside bytes, worked by hand" {
  little = Placement { start: 6, length: 12, order: :little }
  expect stored(little, 0xabd, 0) == [0b01_000000, 0b10101111, 0b000000_10]
  expect stored(little, 0, 0xff) == [0b00_111111, 0, 0b111111_00]
  expect load(little, [0b01_111111, 0b10101111, 0b111111_10]) == 0xabd

  big = Placement { start: 1, length: 12, order: :big }
  expect stored(big, 0xabd, 0) == [0b000000_10, 0b10101111, 0b01_000000]
  expect stored(big, 0, 0xff) == [0b111111_00, 0, 0b00_111111]
  expect load(big, [0b111111_10, 0b10101111, 0b01_111111]) == 0xabd
}
