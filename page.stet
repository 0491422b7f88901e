// A compiled page: the signals that a frame has while its selector holds one of the page's values.

import ./field
import ./packing { are_disjoint, are_sized, are_unconditional }
import ./signal { Condition, Mismatch, Refusal, Signal, check_choice, check_size }
import ./values { Values }

must only panic explicitly

pub type Page {
  pub readonly name: Text,
  pub readonly values: Values,
  pub readonly size: Size,
  pub readonly own_signals: List<Signal>,
  // A frame's pages all hold one list, or they'd take memory for every page times every signal.
  shared: Frozen<List<Signal>>,
  selector_at: Size,
} where selector_at < shared.value.size
  claim is_selector_at(@shared.value, @selector_at)
  claim are_sized(@shared.value, @size) and are_sized(@own_signals, @size)
  claim are_disjoint(@shared.value + @own_signals)
  claim are_unconditional(@shared.value)
  claim every signal in @own_signals {
    signal.condition is some(condition)
      and condition.page == @name
      and condition.selector == @shared.value[@selector_at].field
      and condition.values == @values
  }

pub spec fn is_selector_at(signals: [Signal], at: Int) -> Bool {
  0 <= at < signals.size
    and signals[at].is_selector
    and every i in 0..at { not signals[i].is_selector }
}

// Whether no value chooses two of the pages.
pub spec fn are_exclusive(pages: [Page]) -> Bool {
  every later in 0..pages.size {
    every earlier in 0..later { pages[later].values.avoids(pages[earlier].values) }
  }
}

// Whether the two lists differ at most in their conditions.
pub spec fn are_alike(signals: [Signal], others: [Signal]) -> Bool {
  signals.size == others.size and every i, signal in signals {
    signal.name == others[i].name
      and signal.is_selector == others[i].is_selector
      and signal.field == others[i].field
      and identical(signal.encoding, others[i].encoding)
  }
}

internal fn Page.new(
  name: Str,
  take values: Values,
  take shared: Frozen<List<Signal>>,
  selector_at: Size,
  take own: List<Signal>,
) -> Page {
  proved require is_selector_at(shared.value, selector_at), are_unconditional(shared.value)
  proved require are_sized(shared.value + own, shared.value[selector_at].field.frame_size)
  proved require are_disjoint(shared.value + own)
  claim result.name == name and result.values == old values
  claim identical(result.shared_signals(), (old shared).value)
    and are_alike(result.own_signals, old own)

  selector = shared.value[selector_at].field
  condition = Frozen.of(Condition { page: name, selector, values })
  var own_signals = List<Signal>()
  for at, signal in take own {
    invariant are_alike(own_signals, (old own)[..at])

    own_signals.push(signal.with_condition(condition))
  }

  Page { name, values, size: selector.frame_size, own_signals, shared, selector_at }
}

// Returns copies of the shared signals and then the page's own, which is the order of its values.
pub fn Page.signals(self) -> List<Signal> {
  claim identical(result, @all_signals())

  @shared.value + @own_signals
}

pub fn Page.signal(self, name: Str) -> read Signal? {
  from self
  claim (result is not none) == any signal in @all_signals() { signal.name == name }
  claim if result is some(found) {
    found.name == name and any signal in @all_signals() { identical(signal, found) }
  }

  @shared.value.first_where(signal => signal.name == name)
    else @own_signals.first_where(signal => signal.name == name)
}

// Returns a frame's bytes, given a value for each of the page's signals, the selector among them.
// Bits that no signal uses are 0.
pub fn Page.pack(self, values: [F64]) -> List<u8> fails Refusal {
  claim succeeds == @accepts_all(values)
  claim if succeeds {
    @is_in(result) and packing.carries(@all_signals(), result, values)
  }

  claim if succeeds { packing.unused_bits_are_zero(@all_signals(), result) }

  var bytes = List.filled(@size, u8(0))
  @pack_into(values, edit bytes)
  bytes
}

// Writes a value for each signal into the caller's bytes, whichever page they held before. Bits
// that no signal uses are left alone.
pub fn Page.pack_into(self, values: [F64], edit bytes: [u8]) fails Refusal {
  claim never panics
  claim succeeds == (bytes.size == @size and @accepts_all(values))
  claim if succeeds { @is_in(bytes) } else { bytes == old bytes }
  claim if succeeds { packing.carries(@all_signals(), bytes, values) }
  claim if succeeds { packing.kept_unused_bits(@all_signals(), old bytes, bytes) }

  check_size(bytes, @size)
  @check_count(values)
  (shared_values, own_values) = (values[..@shared.value.size], values[@shared.value.size..])
  packing.check_values(@shared.value, shared_values)
  packing.check_values(@own_signals, own_values)
  check_choice(@name, @values, @selector().to_raw(values[@selector_at]))

  packing.store_all(@shared.value, shared_values, edit bytes)
  spec before = bytes
  packing.store_all(@own_signals, own_values, edit bytes)
  prove every i in 0..@shared.value.size {
    @shared.value[i].field.load(bytes) == @shared.value[i].field.load(before)
  } by {
    field.ignores_other_bits(@shared.value[i].field, before, bytes)
  }
}

// Returns each signal's value, if the bytes hold this page.
pub fn Page.unpack(self, bytes: [u8]) -> List<F64> fails Refusal {
  claim succeeds == @is_in(bytes)
  claim if succeeds { packing.reads_as(@all_signals(), bytes, result) }

  var values = List.filled(@signal_count(), 0.0)
  @unpack_into(bytes, edit values)
  values
}

// Writes each signal's value into the caller's list, so that a logger needn't allocate.
pub fn Page.unpack_into(self, bytes: [u8], edit values: [F64]) fails Refusal {
  claim never panics
  claim succeeds == (@is_in(bytes) and values.size == @all_signals().size)
  claim if succeeds {
    packing.reads_as(@all_signals(), bytes, values)
  } else {
    identical(values, old values)
  }

  check_size(bytes, @size)
  @check_count(values)
  check_choice(@name, @values, @selector().field.load(bytes))

  packing.load_all(@shared.value, bytes, edit values[..@shared.value.size])
  packing.load_all(@own_signals, bytes, edit values[@shared.value.size..])
}

inline fn Page.check_count(self, values: [F64]) fails Refusal {
  counts = Mismatch { expected: @signal_count(), given: values.size }
  if counts.given != counts.expected { fail :wrong_page_count(@name, counts) }
}

pub fn Page.signal_count(self) -> Int { @shared.value.size + @own_signals.size }

internal fn Page.selector(self) -> read Signal { @shared.value[@selector_at] }

pub spec fn Page.shared_signals(self) -> List<Signal> { @shared.value }

pub spec fn Page.all_signals(self) -> List<Signal> { @shared.value + @own_signals }

// Whether the bytes hold this page.
pub spec fn Page.is_in(self, bytes: [u8]) -> Bool {
  bytes.size == @size and @values.has(@selector().field.load(bytes))
}

pub spec fn Page.accepts_all(self, values: [F64]) -> Bool {
  packing.accepts_all(@all_signals(), values)
    and @values.has(@selector().to_raw(values[@selector_at]))
}
