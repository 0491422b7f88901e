// A compiled frame, whose signals lie inside it and share no bit.

import ./placement { Placement }
import ./signal { Encoding, Mismatch, Refusal, Signal }

must only panic explicitly

pub type Frame {
  pub readonly name: Text,
  pub readonly id: u64?,
  pub readonly size: Size,
  // They're in the order of the file, which is also the order of a frame's values.
  pub readonly signals: List<Signal>,
}
  claim every signal in @signals { signal.frame_size == @size }
  claim are_disjoint(@signals)

pub spec fn are_disjoint(signals: [Signal]) -> Bool {
  every later in 0..signals.size {
    every earlier in 0..later {
      signals[later].field.placement.avoids(signals[earlier].field.placement)
    }
  }
}

// Collects a frame's signals. A signal that's faulty in some other way still takes its bits, so
// that an overlap with it is reported at once, and not after the other fault is mended.
internal type Layout {
  pub readonly size: Size,
  signals: List<Signal>,
  // The line of the first signal to take each bit. It's a map since a frame may be of any size.
  owners: Map<Int, Int>,
}
  claim every signal in @signals { signal.frame_size == @size }
  claim are_disjoint(@signals)
  claim every signal in @signals { is_taken(signal.field.placement, @owners) }

spec fn is_taken(placement: Placement, owners: Map<Int, Int>) -> Bool {
  every index in 0..placement.length { owners.has(placement.position(index)) }
}

// A bit that a signal wanted, and the line of the signal that already has it.
internal data Overlap { bit: Int, line: Int }

internal fn Layout.new(size: Size) -> Layout { Layout { size, signals: [], owners: Map() } }

// Adds a signal, unless it overlaps earlier ones. Returns an overlap for each of those.
internal fn Layout.add(edit self, take signal: Signal, line: Int) -> List<Overlap> {
  proved require signal.frame_size == @size
  claim @size == old @size

  overlaps = @reserve(signal.field.placement, line)
  if overlaps.is_empty() { @signals.push(signal) }
  overlaps
}

// Takes a signal's bits. Returns an overlap for each earlier signal that has some of them.
internal fn Layout.reserve(edit self, placement: Placement, line: Int) -> List<Overlap> {
  claim @size == old @size and identical(@signals, old @signals)
  claim is_taken(placement, @owners)
  claim if result.is_empty() {
    every signal in @signals { placement.avoids(signal.field.placement) }
  }

  var overlaps = List<Overlap>()
  for index in 0..placement.length {
    invariant every done in 0..index { @owners.has(placement.position(done)) }
    invariant every bit: Int {
      if (old @owners).has(bit) { @owners.has(bit) }
    }

    invariant if overlaps.is_empty() {
      every done in 0..index { not (old @owners).has(placement.position(done)) }
    }

    bit = placement.position(index)
    if @owners.get(bit) is some(owner) {
      if not overlaps.any(overlap => overlap.line == owner) {
        overlaps.push(Overlap { bit, line: owner })
      }
    } else {
      @owners[bit] = line
    }
  }

  overlaps
}

internal fn Layout.finish(take self, name: Str, id: u64?) -> Frame {
  Frame { name, id, size: @size, signals: @signals }
}

pub fn Frame.signal(self, name: Str) -> read Signal? {
  @signals.first_where(signal => signal.name == name)
}
