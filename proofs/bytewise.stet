// What one more pass of the plain loop does to the byte that it is in.

part of bytewise

proof fn stays_in_byte(placement: Placement, done: Int, count: Int) {
  require 0 <= done, 0 <= count, done + count < placement.length
  require placement.position(done) % 8 + count < 8
  claim placement.position(done + count) == placement.position(done) + count
}

proof fn merges_next_bit(byte: u8, bits: u64, done: Int, shift: Int, count: Int) {
  require 0 <= done < 64, 0 <= shift < 8, 0 <= count < 8, shift + count < 8, done + count < 64
  claim merge(byte, bits >> done, shift, count + 1)
    == if (bits >> (done + count)) & 1 == 1 {
      merge(byte, bits >> done, shift, count) | (u8(1) << (shift + count))
    } else {
      merge(byte, bits >> done, shift, count) & ~(u8(1) << (shift + count))
    } by bits
}

proof fn extracts_next_bit(byte: u8, bits: u64, done: Int, shift: Int, count: Int) {
  require 0 <= done < 64, 0 <= shift < 8, 0 <= count < 8, shift + count < 8, done + count < 64
  claim bits | (extract(byte, shift, count + 1) <<% done)
    == if (byte >> (shift + count)) & 1 == 1 {
      bits | (extract(byte, shift, count) <<% done) | (u64(1) << (done + count))
    } else {
      bits | (extract(byte, shift, count) <<% done)
    } by bits
}
