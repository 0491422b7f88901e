// A compiled frame, whose signals lie inside it and share no bit.

import ./field
import ./placement { Placement }
import ./plain
import ./problem { Overlap }
import ./signal { Mismatch, Refusal, Signal, check_size }

must only panic explicitly

pub type Frame {
  pub readonly name: Text,
  pub readonly id: u64?,
  pub readonly size: Size,
  // They're in the order of the file, which is also the order of a frame's values.
  pub readonly signals: List<Signal>,
}
  claim every signal in @signals { signal.field.frame_size == @size }
  claim are_disjoint(@signals)

pub spec fn are_disjoint(signals: [Signal]) -> Bool {
  every later in 0..signals.size {
    every earlier in 0..later {
      signals[later].field.placement.avoids(signals[earlier].field.placement)
    }
  }
}

// Collects a frame's signals. A signal that's faulty in some other way still takes its bits, so
// that an overlap with it is reported at once, and not after the other fault is mended.
internal type Layout {
  pub readonly size: Size,
  pub readonly signals: List<Signal>,
  // The line of the first signal to take each bit. It's a map since a frame may be of any size.
  owners: Map<Int, Int>,
}
  claim every signal in @signals { signal.field.frame_size == @size }
  claim are_disjoint(@signals)
  claim every signal in @signals { is_taken(signal.field.placement, @owners) }

spec fn is_taken(placement: Placement, owners: Map<Int, Int>) -> Bool {
  every index in 0..placement.length { owners.has(placement.position(index)) }
}

internal spec fn Layout.uses(self, bit: Int) -> Bool { @owners.has(bit) }

internal spec fn Layout.is_free(self, placement: Placement) -> Bool {
  every index in 0..placement.length { not @uses(placement.position(index)) }
}

internal fn Layout.new(size: Size) -> Layout { Layout { size, signals: [], owners: Map() } }

// Adds a signal, unless it overlaps earlier ones. Returns an overlap for each of those.
internal fn Layout.add(edit self, take signal: Signal, line: Int) -> List<Overlap> {
  proved require signal.field.frame_size == @size
  claim @size == old @size
  claim identical(
    @signals,
    if result.is_empty() { old @signals + [old signal] } else { old @signals },
  )
  claim result.is_empty() == (old self).is_free(signal.field.placement)
  claim every bit: Int {
    @uses(bit) == ((old self).uses(bit) or signal.field.placement.covers(bit))
  }

  overlaps = @reserve(signal.field.placement, line)
  if overlaps.is_empty() { @signals.push(signal) }
  overlaps
}

// Takes a signal's bits. Returns an overlap for each earlier signal that has some of them.
internal fn Layout.reserve(edit self, placement: Placement, line: Int) -> List<Overlap> {
  claim @size == old @size and identical(@signals, old @signals)
  claim is_taken(placement, @owners)
  claim result.is_empty() == (old self).is_free(placement)
  claim every bit: Int {
    @uses(bit) == ((old self).uses(bit) or placement.covers(bit))
  }

  claim if result.is_empty() {
    every signal in @signals { placement.avoids(signal.field.placement) }
  }

  var overlaps = List<Overlap>()
  for index in 0..placement.length {
    invariant every bit: Int {
      @owners.has(bit)
        == ((old @owners).has(bit) or any done in 0..index { placement.position(done) == bit })
    }

    bit = placement.position(index)
    if @owners.get(bit) is some(owner) {
      if not overlaps.any(overlap => overlap.line == owner) {
        overlaps.push(Overlap { bit, line: owner })
      }
    } else {
      @owners[bit] = line
    }
  }

  overlaps
}

internal fn Layout.finish(take self, name: Str, id: u64?) -> Frame {
  Frame { name, id, size: @size, signals: @signals }
}

pub fn Frame.signal(self, name: Str) -> read Signal? {
  claim (result is not none) == @signals.any(signal => signal.name == name)
  claim if result is some(found) {
    found.name == name and @signals.any(signal => identical(signal, found))
  }

  @signals.first_where(signal => signal.name == name)
}

// Returns a frame's bytes, given a value for each signal. Bits that no signal uses are 0.
pub fn Frame.pack(self, values: [F64]) -> List<u8> fails Refusal {
  claim succeeds == @accepts_all(values)
  claim if succeeds { @carries(result, values, @signals.size) }
  claim if succeeds {
    every bit in 0..8 * @size {
      not plain.is_set(result, bit) or any signal in @signals { signal.field.placement.covers(bit) }
    }
  }

  var bytes = List.filled(@size, u8(0))
  @pack_into(values, edit bytes)
  bytes
}

// Writes a value for each signal into the caller's bytes. Bits that no signal uses are left alone.
pub fn Frame.pack_into(self, values: [F64], edit bytes: [u8]) fails Refusal {
  claim never panics
  claim succeeds == (bytes.size == @size and @accepts_all(values))
  claim if succeeds { @carries(bytes, values, @signals.size) } else { bytes == old bytes }
  claim if succeeds { @kept_unused_bits(old bytes, bytes) }

  check_size(bytes, @size)
  @check_count(values)

  // Every value is checked first, so that a refusal never leaves half a command in the bytes.
  for i, signal in @signals {
    if not signal.accepts(values[i]) { fail :out_of_range(signal.name, values[i]) }
  }

  for i, signal in @signals {
    // No two signals share a bit, so storing one leaves the earlier ones as they were.
    invariant @carries(bytes, values, i) and @kept_unused_bits(old bytes, bytes)

    spec before = bytes
    signal.field.store(signal.to_raw(values[i]), edit bytes)
    prove every earlier in 0..i {
      @signals[earlier].field.load(bytes) == @signals[earlier].field.load(before)
    } by {
      field.ignores_other_bits(@signals[earlier].field, before, bytes)
    }
  }
}

// Returns each signal's value.
pub fn Frame.unpack(self, bytes: [u8]) -> List<F64> fails Refusal {
  claim succeeds == (bytes.size == @size)
  claim if succeeds { @reads_as(bytes, result) }

  var values = List.filled(@signals.size, 0.0)
  @unpack_into(bytes, edit values)
  values
}

// Writes each signal's value into the caller's list, so that a logger needn't allocate.
pub fn Frame.unpack_into(self, bytes: [u8], edit values: [F64]) fails Refusal {
  claim never panics
  claim succeeds == (bytes.size == @size and values.size == @signals.size)
  claim if succeeds { @reads_as(bytes, values) } else { identical(values, old values) }

  check_size(bytes, @size)
  @check_count(values)
  for i, signal in @signals { values[i] = signal.to_physical(signal.field.load(bytes)) }
}

inline fn Frame.check_count(self, values: [F64]) fails Refusal {
  if values.size != @signals.size {
    fail :wrong_count(Mismatch { expected: @signals.size, given: values.size })
  }
}

pub spec fn Frame.accepts_all(self, values: [F64]) -> Bool {
  values.size == @signals.size and every i, signal in @signals { signal.accepts(values[i]) }
}

// Whether the first `count` signals each read back as the raw form of their value.
pub spec fn Frame.carries(self, bytes: [u8], values: [F64], count: Int) -> Bool {
  bytes.size == @size
    and count <= values.size
    and values.size == @signals.size
    and every i in 0..count {
      @signals[i].field.load(bytes) == @signals[i].to_raw(values[i])
    }
}

// Whether each value is the physical form of what its signal holds.
pub spec fn Frame.reads_as(self, bytes: [u8], values: [F64]) -> Bool {
  bytes.size == @size and values.size == @signals.size and every i, signal in @signals {
    identical(values[i], signal.to_physical(signal.field.load(bytes)))
  }
}

pub spec fn Frame.kept_unused_bits(self, before: [u8], after: [u8]) -> Bool {
  before.size == after.size and every bit in 0..8 * after.size {
    plain.is_set(after, bit) == plain.is_set(before, bit)
      or any signal in @signals { signal.field.placement.covers(bit) }
  }
}
