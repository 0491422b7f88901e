test "positions follow a walk through the frame, as a DBC file describes it" {
  for start in 0..24 {
    for length in 1..=64 {
      little = Placement { start, length, order: :little }
      big = Placement { start, length, order: :big }
      var big_bit = start
      for step in 0..length {
        expect little.position(step) == start + step
        expect big.position(length - 1 - step) == big_bit
        big_bit += if big_bit % 8 == 0 { 15 } else { -1 }
      }

      expect little.end() == little.position(length - 1) / 8 + 1
      expect big.end() == big.position(0) / 8 + 1
    }
  }
}
