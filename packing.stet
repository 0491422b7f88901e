// Packs and unpacks a list of signals that lie inside one frame and share no bit. A frame and a
// page both do that through this module, and state their claims in its terms.

import ./field
import ./plain
import ./signal { Refusal, Signal }

must only panic explicitly

pub spec fn are_disjoint(signals: [Signal]) -> Bool {
  every later in 0..signals.size {
    every earlier in 0..later {
      signals[later].field.placement.avoids(signals[earlier].field.placement)
    }
  }
}

pub spec fn are_sized(signals: [Signal], size: Int) -> Bool {
  every signal in signals { signal.field.frame_size == size }
}

pub spec fn are_unconditional(signals: [Signal]) -> Bool {
  every signal in signals { signal.condition is none }
}

// Every value is checked before any is stored, so that a refusal never leaves half a command in the
// bytes.
pub inline fn check_values(signals: [Signal], values: [F64]) fails Refusal {
  proved require values.size == signals.size
  claim succeeds == accepts_all(signals, values)

  for i, signal in signals {
    if not signal.accepts(values[i]) { fail :out_of_range(signal.name, values[i]) }
  }
}

pub inline fn store_all(signals: [Signal], values: [F64], edit bytes: [u8]) {
  proved require values.size == signals.size, are_sized(signals, bytes.size), are_disjoint(signals)
  claim carries(signals, bytes, values)
  claim kept_unused_bits(signals, old bytes, bytes)

  for i, signal in signals {
    // No two signals share a bit, so storing one leaves the earlier ones as they were.
    invariant carries(signals[..i], bytes, values[..i])
      and kept_unused_bits(signals, old bytes, bytes)

    spec before = bytes
    signal.field.store(signal.to_raw(values[i]), edit bytes)
    prove every earlier in 0..i {
      signals[earlier].field.load(bytes) == signals[earlier].field.load(before)
    } by {
      field.ignores_other_bits(signals[earlier].field, before, bytes)
    }
  }
}

pub inline fn load_all(signals: [Signal], bytes: [u8], edit values: [F64]) {
  proved require values.size == signals.size, are_sized(signals, bytes.size)
  claim reads_as(signals, bytes, values)

  for i, signal in signals { values[i] = signal.to_physical(signal.field.load(bytes)) }
}

pub spec fn accepts_all(signals: [Signal], values: [F64]) -> Bool {
  values.size == signals.size and every i, signal in signals { signal.accepts(values[i]) }
}

// Whether each signal reads back as the raw form of its value.
pub spec fn carries(signals: [Signal], bytes: [u8], values: [F64]) -> Bool {
  are_sized(signals, bytes.size)
    and values.size == signals.size
    and every i, signal in signals { signal.field.load(bytes) == signal.to_raw(values[i]) }
}

// Whether each value is the physical form of what its signal holds.
pub spec fn reads_as(signals: [Signal], bytes: [u8], values: [F64]) -> Bool {
  are_sized(signals, bytes.size) and values.size == signals.size and every i, signal in signals {
    identical(values[i], signal.to_physical(signal.field.load(bytes)))
  }
}

pub spec fn kept_unused_bits(signals: [Signal], before: [u8], after: [u8]) -> Bool {
  before.size == after.size and every bit in 0..8 * after.size {
    plain.is_set(after, bit) == plain.is_set(before, bit) or is_used(signals, bit)
  }
}

pub spec fn unused_bits_are_zero(signals: [Signal], bytes: [u8]) -> Bool {
  every bit in 0..8 * bytes.size { not plain.is_set(bytes, bit) or is_used(signals, bit) }
}

spec fn is_used(signals: [Signal], bit: Int) -> Bool {
  any signal in signals { signal.field.placement.covers(bit) }
}
