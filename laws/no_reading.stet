// Packing never takes a reading and the lack of one for each other.

part of proved

pub fn signal_keeps_nan_apart(signal: Signal, value: F64, edit bytes: [u8]) -> ProofOnly<Bool>
    fails Refusal {
  proved require avoids_its_selector(signal)
  claim succeeds == (signal.is_in(old bytes) and signal.accepts(value))
  claim if succeeds { result }

  spec before = bytes
  signal.pack(value, edit bytes)
  if signal.condition is some(condition) {
    proof field.ignores_other_bits(condition.value.selector, before, bytes)
  }

  found = signal.unpack(bytes)
  proof_only(keeps_nan_apart(signal, value, bytes, found))
}

// So the rule above covers a page's own signals. No other signal has a condition.
pub proof fn own_signals_avoid_their_selector(page: Page, at: Int) {
  require 0 <= at < page.own_signals.size
  claim avoids_its_selector(page.own_signals[at])
}

pub proof fn frame_keeps_nan_apart(frame: Frame, values: [F64]) {
  claim if frame.pack(values) returns bytes {
    frame.unpack(bytes) returns found
      and every i, signal in frame.signals { keeps_nan_apart(signal, values[i], bytes, found[i]) }
  }
}

pub proof fn page_keeps_nan_apart(page: Page, values: [F64]) {
  claim if page.pack(values) returns bytes {
    page.unpack(bytes) returns found and every i, signal in page.all_signals() {
      keeps_nan_apart(signal, values[i], bytes, found[i])
    }
  }
}

// Whether a NaN that was packed is found as NaN, and a number didn't become the `absent` pattern.
spec fn keeps_nan_apart(signal: Signal, packed: F64, bytes: [u8], found: F64) -> Bool {
  signal.unpack_raw(bytes) returns raw
    and (signal.absent() == raw) == packed.is_nan()
    and (found.is_nan() or not packed.is_nan())
}

spec fn avoids_its_selector(signal: Signal) -> Bool {
  condition = signal.condition else return true
  signal.field.placement.avoids(condition.selector.placement)
}
