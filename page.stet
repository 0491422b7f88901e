// A compiled page: the layout that a frame has while its selector holds one of the page's values.

import ./layout { check_count }
import ./signal { Condition, Refusal, Signal, check_choice, check_size }
import ./values { Values }

must only panic explicitly

pub type Page {
  pub readonly name: Text,
  pub readonly values: Values,
  pub readonly size: Size,
  pub readonly own_signals: List<Signal>,
  // A frame's pages all hold one list, or they'd take memory for every page times every signal.
  shared: Frozen<List<Signal>>,
  selector_at: Size,
} where selector_at < shared.value.size

internal fn Page.new(
  name: Str,
  take values: Values,
  take shared: Frozen<List<Signal>>,
  selector_at: Size,
  take own: List<Signal>,
) -> Page {
  proved require selector_at < shared.value.size

  selector = shared.value[selector_at].field
  condition = Frozen.of(Condition { page: name, selector, values })
  var own_signals = List<Signal>()
  for signal in take own { own_signals.push(signal.with_condition(condition)) }
  Page { name, values, size: selector.frame_size, own_signals, shared, selector_at }
}

// Returns copies of the shared signals and then the page's own, which is the order of its values.
pub fn Page.signals(self) -> List<Signal> { @shared.value + @own_signals }

pub fn Page.signal(self, name: Str) -> read Signal? {
  from self

  @shared.value.first_where(signal => signal.name == name)
    else @own_signals.first_where(signal => signal.name == name)
}

// Returns a frame's bytes, given a value for each of the page's signals, the selector among them.
// Bits that no signal uses are 0.
pub fn Page.pack(self, values: [F64]) -> List<u8> fails Refusal {
  var bytes = List.filled(@size, u8(0))
  @pack_into(values, edit bytes)
  bytes
}

// Writes a value for each signal into the caller's bytes, whichever page they held before. Bits
// that no signal uses are left alone.
pub fn Page.pack_into(self, values: [F64], edit bytes: [u8]) fails Refusal {
  check_size(bytes, @size)
  check_count(values, @signal_count())
  (shared_values, own_values) = (values[..@shared.value.size], values[@shared.value.size..])
  layout.check_values(@shared.value, shared_values)
  layout.check_values(@own_signals, own_values)
  check_choice(@name, @values, @selector().to_raw(values[@selector_at]))

  layout.store_all(@shared.value, shared_values, edit bytes)
  layout.store_all(@own_signals, own_values, edit bytes)
}

// Returns each signal's value, if the bytes hold this page.
pub fn Page.unpack(self, bytes: [u8]) -> List<F64> fails Refusal {
  var values = List.filled(@signal_count(), 0.0)
  @unpack_into(bytes, edit values)
  values
}

// Writes each signal's value into the caller's list, so that a logger needn't allocate.
pub fn Page.unpack_into(self, bytes: [u8], edit values: [F64]) fails Refusal {
  check_size(bytes, @size)
  check_count(values, @signal_count())
  check_choice(@name, @values, @selector().field.load(bytes))

  layout.load_all(@shared.value, bytes, edit values[..@shared.value.size])
  layout.load_all(@own_signals, bytes, edit values[@shared.value.size..])
}

pub fn Page.signal_count(self) -> Int { @shared.value.size + @own_signals.size }

internal fn Page.selector(self) -> read Signal { @shared.value[@selector_at] }
