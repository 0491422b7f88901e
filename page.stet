// A compiled page: the layout that a frame has while its selector holds one of the page's values.

import ./signal { Signal }
import ./values { Values }

must only panic explicitly

pub type Page {
  pub readonly name: Text,
  pub readonly values: Values,
  pub readonly size: Size,
  pub readonly own_signals: List<Signal>,
  // A frame's pages all hold one list, or they'd take memory for every page times every signal.
  shared: Frozen<List<Signal>>,
  selector_at: Size,
} where selector_at < shared.value.size

internal fn Page.new(
  name: Str,
  take values: Values,
  take shared: Frozen<List<Signal>>,
  selector_at: Size,
  take own_signals: List<Signal>,
) -> Page {
  proved require selector_at < shared.value.size

  size = shared.value[selector_at].field.frame_size
  Page { name, values, size, own_signals, shared, selector_at }
}

// Returns copies of the shared signals and then the page's own, which is the order of its values.
pub fn Page.signals(self) -> List<Signal> { @shared.value + @own_signals }

pub fn Page.signal(self, name: Str) -> read Signal? {
  from self

  @shared.value.first_where(signal => signal.name == name)
    else @own_signals.first_where(signal => signal.name == name)
}
