// Moves a signal into and out of a frame a byte at a time, from its least significant end.

part proofs/bytewise

import ./placement { Placement }
import ./plain

must not panic

pub fn store(placement: Placement, bits: u64, edit frame: [u8]) {
  require placement.end() <= frame.size
  claim same as plain.store

  var done = 0
  while done < placement.length {
    invariant 0 <= done <= placement.length
    invariant frame == plain.store.after(done).frame

    position = placement.position(done)
    (at, shift) = (position / 8, position % 8)
    count = min(8 - shift, placement.length - done)

    spec before = frame
    prove every n in done..done + count + 1 {
      plain.store.after(n).frame
        == before.with_item_at(at, merge(before[at], bits >> done, shift, n - done))
    } by {
      if n > done {
        stays_in_byte(placement, done, n - 1 - done)
        merges_next_bit(before[at], bits, done, shift, n - 1 - done)
      }
    }

    frame[at] = merge(frame[at], bits >> done, shift, count)
    done += count
  }
}

// Replaces `count` bits of a byte, from bit `shift` upward, with the lowest of `bits`.
inline fn merge(byte: u8, bits: u64, shift: Int, count: Int) -> u8 {
  require 0 <= shift, 0 <= count, shift + count <= 8

  mask = ((u64(1) << count) - 1) << shift
  u8.wrap((u64(byte) & ~mask) | ((bits <<% shift) & mask))
}

pub fn load(placement: Placement, frame: [u8]) -> u64 {
  require placement.end() <= frame.size
  claim same as plain.load

  var bits = u64(0), done = 0
  while done < placement.length {
    invariant 0 <= done <= placement.length
    invariant bits == plain.load.after(done).bits

    position = placement.position(done)
    (at, shift) = (position / 8, position % 8)
    count = min(8 - shift, placement.length - done)

    prove every n in done..done + count + 1 {
      plain.load.after(n).bits == bits | (extract(frame[at], shift, n - done) <<% done)
    } by {
      if n > done {
        stays_in_byte(placement, done, n - 1 - done)
        extracts_next_bit(frame[at], bits, done, shift, n - 1 - done)
      }
    }

    bits |= extract(frame[at], shift, count) <<% done
    done += count
  }

  bits
}

inline fn extract(byte: u8, shift: Int, count: Int) -> u64 {
  require 0 <= shift, 0 <= count, shift + count <= 8

  (u64(byte) >> shift) & ((u64(1) << count) - 1)
}
