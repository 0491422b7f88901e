// A list of signals that lie inside one frame and share no bit: how it's collected, packed and
// unpacked.

import ./field
import ./placement { Placement }
import ./plain
import ./problem { Overlap }
import ./signal { Refusal, Signal }

must only panic explicitly

pub spec fn are_disjoint(signals: [Signal]) -> Bool {
  every later in 0..signals.size {
    every earlier in 0..later {
      signals[later].field.placement.avoids(signals[earlier].field.placement)
    }
  }
}

pub spec fn are_sized(signals: [Signal], size: Int) -> Bool {
  every signal in signals { signal.field.frame_size == size }
}

pub spec fn are_unconditional(signals: [Signal]) -> Bool {
  every signal in signals { signal.condition is none }
}

// Collects a frame's signals. A signal that's faulty in some other way still takes its bits, so
// that an overlap with it is reported at once, and not after the other fault is mended.
internal type Layout {
  pub readonly size: Size,
  // In a page, the shared signals come first.
  pub readonly signals: List<Signal> = [],
  pub readonly shared_count: Size = 0,
  // The line of the first signal to take each bit. It's a map since a frame may be of any size.
  owners: Map<Int, Int> = Map(),
  // In a page, the shared signals' bits are here instead, so that no page has to copy them.
  shared_owners: Map<Int, Int> = Map(),
} where shared_count <= signals.size
  claim are_sized(@signals, @size)
  claim are_disjoint(@signals)
  claim are_unconditional(@signals)
  claim every signal in @signals { is_taken(signal.field.placement, @owners, @shared_owners) }
  claim every i in 0..@shared_count {
    is_taken(@signals[i].field.placement, @shared_owners, @shared_owners)
  }

spec fn is_taken(placement: Placement, owners: Map<Int, Int>, others: Map<Int, Int>) -> Bool {
  every index in 0..placement.length {
    owners.has(placement.position(index)) or others.has(placement.position(index))
  }
}

internal spec fn Layout.uses(self, bit: Int) -> Bool { @owners.has(bit) or @shares(bit) }

internal spec fn Layout.shares(self, bit: Int) -> Bool { @shared_owners.has(bit) }

internal spec fn Layout.shares_like(self, other: Layout) -> Bool {
  @size == other.size
    and @shared_count == other.shared_count
    and identical(@shared_owners, other.shared_owners)
}

internal spec fn Layout.is_free(self, placement: Placement) -> Bool {
  every index in 0..placement.length { not @uses(placement.position(index)) }
}

internal fn Layout.new(size: Size) -> Layout { Layout { size } }

// Reserves a signal's bits, and keeps the signal unless it overlaps earlier ones. Returns an
// overlap for each of those.
internal fn Layout.keep_if_free(edit self, take signal: Signal, line: Int) -> List<Overlap> {
  proved require signal.field.frame_size == @size, signal.condition is none
  claim @shares_like(old self)
  claim identical(
    @signals,
    if result.is_empty() { old @signals + [old signal] } else { old @signals },
  )
  claim result.is_empty() == (old self).is_free(signal.field.placement)
  claim every bit: Int {
    @uses(bit) == ((old self).uses(bit) or signal.field.placement.covers(bit))
  }

  overlaps = @reserve(signal.field.placement, line)
  if overlaps.is_empty() { @signals.push(signal) }
  overlaps
}

// Takes a signal's bits. Returns an overlap for each earlier signal that has some of them.
internal fn Layout.reserve(edit self, placement: Placement, line: Int) -> List<Overlap> {
  claim @shares_like(old self) and identical(@signals, old @signals)
  claim is_taken(placement, @owners, @shared_owners)
  claim result.is_empty() == (old self).is_free(placement)
  claim every bit: Int {
    @uses(bit) == ((old self).uses(bit) or placement.covers(bit))
  }

  claim if result.is_empty() {
    every signal in @signals { placement.avoids(signal.field.placement) }
  }

  var overlaps = List<Overlap>()
  for index in 0..placement.length {
    invariant every bit: Int {
      (@owners.has(bit) or @shared_owners.has(bit))
        == ((old self).uses(bit) or any done in 0..index { placement.position(done) == bit })
    }

    bit = placement.position(index)
    if (@shared_owners.get(bit) else @owners.get(bit)) is some(owner) {
      if not overlaps.any(overlap => overlap.line == owner) {
        overlaps.push(Overlap { bit, line: owner })
      }
    } else {
      @owners[bit] = line
    }
  }

  overlaps
}

// Makes the signals so far the shared ones. This is for a frame's first page.
internal fn Layout.share(edit self) {
  proved require every bit: Int { not @shares(bit) }
  claim @size == old @size and identical(@signals, old @signals) and @shared_count == @signals.size
  claim every bit: Int {
    @uses(bit) == (old self).uses(bit) and @shares(bit) == @uses(bit)
  }

  @shared_count = @signals.size
  @shared_owners = replace(edit @owners, Map())
}

// Removes and returns a page's own signals, and frees their bits for the next page.
internal fn Layout.end_page(edit self) -> List<Signal> {
  claim @shares_like(old self)
  claim identical(@signals, (old @signals)[..@shared_count])
    and identical(result, (old @signals)[@shared_count..])
  claim every bit: Int { @uses(bit) == @shares(bit) }

  @owners = Map()
  @signals.split_off(@shared_count)
}

// Every value is checked before any is stored, so that a refusal never leaves half a command in the
// bytes.
pub inline fn check_values(signals: [Signal], values: [F64]) fails Refusal {
  proved require values.size == signals.size
  claim succeeds == every i, signal in signals { signal.accepts(values[i]) }

  for i, signal in signals {
    if not signal.accepts(values[i]) { fail :out_of_range(signal.name, values[i]) }
  }
}

pub inline fn store_all(signals: [Signal], values: [F64], edit bytes: [u8]) {
  proved require values.size == signals.size, are_sized(signals, bytes.size), are_disjoint(signals)
  claim carries(signals, bytes, values, signals.size)
  claim kept_other_bits(signals, old bytes, bytes)

  for i, signal in signals {
    // No two signals share a bit, so storing one leaves the earlier ones as they were.
    invariant carries(signals, bytes, values, i) and kept_other_bits(signals, old bytes, bytes)

    spec before = bytes
    signal.field.store(signal.to_raw(values[i]), edit bytes)
    prove every earlier in 0..i {
      signals[earlier].field.load(bytes) == signals[earlier].field.load(before)
    } by {
      field.ignores_other_bits(signals[earlier].field, before, bytes)
    }
  }
}

pub inline fn load_all(signals: [Signal], bytes: [u8], edit values: [F64]) {
  proved require values.size == signals.size, are_sized(signals, bytes.size)
  claim reads_as(signals, bytes, values)

  for i, signal in signals { values[i] = signal.to_physical(signal.field.load(bytes)) }
}

// Whether the first `count` signals each read back as the raw form of their value.
pub spec fn carries(signals: [Signal], bytes: [u8], values: [F64], count: Int) -> Bool {
  are_sized(signals, bytes.size)
    and count <= values.size
    and values.size == signals.size
    and every i in 0..count { signals[i].field.load(bytes) == signals[i].to_raw(values[i]) }
}

// Whether each value is the physical form of what its signal holds.
pub spec fn reads_as(signals: [Signal], bytes: [u8], values: [F64]) -> Bool {
  are_sized(signals, bytes.size) and values.size == signals.size and every i, signal in signals {
    identical(values[i], signal.to_physical(signal.field.load(bytes)))
  }
}

pub spec fn kept_other_bits(signals: [Signal], before: [u8], after: [u8]) -> Bool {
  before.size == after.size and every bit in 0..8 * after.size {
    plain.is_set(after, bit) == plain.is_set(before, bit)
      or any signal in signals { signal.field.placement.covers(bit) }
  }
}
