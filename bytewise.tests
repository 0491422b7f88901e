import ./placement { ByteOrder }

test "every length at every offset matches the plain version" (bits: u64, fill: [u8; 10]) {
  for order in ByteOrder.all {
    for start in 0..16 {
      for length in 1..=64 {
        placement = Placement { start, length, order }
        var fast = fill, slow = fill
        store(placement, bits, edit fast)
        plain.store(placement, bits, edit slow)
        expect fast == slow
        expect load(placement, fill) == plain.load(placement, fill)
      }
    }
  }
}
