// Moves a signal with one load, or a load and a store, of a word of the frame that holds all of it.

import ./placement { Placement }
import ./plain

must not panic

type WordSize = Int where it == 2 or it == 4 or it == 8
type Shift = Int where 0 <= it < 64

// The word is `size` bytes from byte `at`, in the signal's byte order. Shifted down by `shift`, it
// has the signal under `mask`.
pub data Window { at: Size, size: WordSize, is_big: Bool, shift: Shift, mask: u64 }

// Returns none if no word in the frame holds the whole signal.
pub fn Window.around(placement: Placement, frame_size: Size) -> Window? {
  claim if result is some(window) {
    window.shows(placement) and window.at + window.size <= frame_size
  }

  if frame_size < 2 or placement.end() > frame_size { return none }
  size: WordSize = if frame_size >= 8 { 8 } else if frame_size >= 4 { 4 } else { 2 }
  (first, end) = (placement.start / 8, placement.end())
  if end - first > size { return none }

  // Neighbors share an aligned word where they can, since a load that only partly overlaps the last
  // store has to wait for it.
  aligned = first - first % size
  at = min(if end <= aligned + size { aligned } else { first }, frame_size - size)

  is_big = placement.order is :big
  lowest = placement.position(0)
  byte = if is_big { at + size - 1 - lowest / 8 } else { lowest / 8 - at }
  Window {
    at,
    size,
    is_big,
    shift: 8 * byte + lowest % 8,
    mask: u64.max_value() >> (64 - placement.length),
  }
}

pub inline fn Window.store(self, bits: u64, edit frame: [u8]) {
  proved require @at + @size <= frame.size
  claim every k in 0..8 * @size {
    plain.is_set(frame, @frame_bit(k))
      == if has_bit(@mask, k - @shift) {
        has_bit(bits, k - @shift)
      } else {
        plain.is_set(old frame, @frame_bit(k))
      }
  }

  claim every byte in 0..frame.size {
    @at <= byte < @at + @size or frame[byte] == (old frame)[byte]
  }

  @write(merge(@read(frame), bits, @shift, @mask), edit frame)
}

inline fn merge(word: u64, bits: u64, shift: Shift, mask: u64) -> u64 {
  claim every k in 0..64 {
    has_bit(result, k)
      == if has_bit(mask, k - shift) { has_bit(bits, k - shift) } else { has_bit(word, k) }
  } by bits

  (word & ~(mask <<% shift)) | ((bits & mask) <<% shift)
}

pub inline fn Window.load(self, frame: [u8]) -> u64 {
  proved require @at + @size <= frame.size
  claim every index in 0..64 {
    if index + @shift < 8 * @size or not has_bit(@mask, index) {
      has_bit(result, index)
        == (has_bit(@mask, index) and plain.is_set(frame, @frame_bit(index + @shift)))
    }
  }

  (@read(frame) >> @shift) & @mask
}

inline fn Window.read(self, frame: [u8]) -> u64 {
  proved require @at + @size <= frame.size
  claim every k in 0..8 * @size { has_bit(result, k) == plain.is_set(frame, @frame_bit(k)) }

  match @size {
    8 => if @is_big { frame.load_be64(@at) } else { frame.load_le64(@at) }
    4 => if @is_big { frame.load_be32(@at) } else { frame.load_le32(@at) }
    else => if @is_big { frame.load_be16(@at) } else { frame.load_le16(@at) }
  }
}

inline fn Window.write(self, word: u64, edit frame: [u8]) {
  proved require @at + @size <= frame.size
  claim every k in 0..8 * @size { has_bit(word, k) == plain.is_set(frame, @frame_bit(k)) }
  claim every byte in 0..frame.size {
    @at <= byte < @at + @size or frame[byte] == (old frame)[byte]
  }

  match @size {
    8 => if @is_big { frame.store_be64(@at, word) } else { frame.store_le64(@at, word) }
    4 => if @is_big {
      frame.store_be32(@at, u32.wrap(word))
    } else {
      frame.store_le32(@at, u32.wrap(word))
    }
    else => if @is_big {
      frame.store_be16(@at, u16.wrap(word))
    } else {
      frame.store_le16(@at, u16.wrap(word))
    }
  }
}

// The frame's bit that is bit `k` of the word.
pub spec fn Window.frame_bit(self, k: Int) -> Int {
  if @is_big { 8 * (@at + @size - 1 - k / 8) + k % 8 } else { 8 * @at + k }
}

// Whether the window's mask picks out exactly this signal's bits.
pub spec fn Window.shows(self, placement: Placement) -> Bool {
  @mask == u64.max_value() >> (64 - placement.length)
    and @shift + placement.length <= 8 * @size
    and every index in 0..placement.length {
      placement.position(index) == @frame_bit(index + @shift)
    }
}
