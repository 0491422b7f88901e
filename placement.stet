// Where a signal's bits lie in a frame.
//
// Bit n of a frame is in byte n / 8, where it has the value 2^(n % 8). A little-endian signal
// starts at its least significant bit and grows upward. A big-endian one starts at its most
// significant bit, runs down to bit 0 of that byte, and carries on from bit 7 of the next, as in a
// DBC file.

must not panic

pub type ByteOrder = little | big

// A raw value has to fit a machine word.
pub type Length = Int where 1 <= it <= 64

pub data Placement { start: Size, length: Length, order: ByteOrder }

// Returns the frame bit that holds the raw value's bit `index`, where 0 is the least significant.
pub fn Placement.position(self, index: Int) -> Int {
  require 0 <= index < @length
  claim 0 <= result < 8 * @end()
  claim (result == @start) == (index == if @order is :big { @length - 1 } else { 0 })

  match @order {
    :little => @start + index
    :big => mirror(mirror(@start) + @length - 1 - index)
  }
}

// The walk that the top of this file describes, from the start bit onward.
pub proof fn follows_the_walk(placement: Placement, index: Int) {
  require 1 <= index < placement.length
  claim match placement.order {
    :little => placement.position(index) == placement.position(index - 1) + 1
    :big => placement.position(index - 1)
      == placement.position(index) + if placement.position(index) % 8 == 0 { 15 } else { -1 }
  }
}

// Returns the fewest bytes that a frame needs in order to hold the signal.
pub fn Placement.end(self) -> Int {
  first = match @order {
    :little => @start
    :big => mirror(@start)
  }

  (first + @length + 7) / 8
}

// Counts a bit from the other end of its byte. A big-endian signal is contiguous when counted so.
fn mirror(bit: Int) -> Int {
  require 0 <= bit < 1 << 60

  bit / 8 * 8 + 7 - bit % 8
}

pub spec fn Placement.is_inside(self, frame_size: Int) -> Bool {
  every index in 0..@length { 0 <= @position(index) < 8 * frame_size }
}

pub proof fn ends_inside(placement: Placement, frame_size: Int) {
  claim placement.is_inside(frame_size) == (placement.end() <= frame_size)
}

pub spec fn Placement.covers(self, bit: Int) -> Bool {
  any index in 0..@length { @position(index) == bit }
}

pub spec fn Placement.avoids(self, other: Placement) -> Bool {
  every index in 0..@length { not other.covers(@position(index)) }
}
