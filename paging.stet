// Collects a frame's pages.

import ./owners { Owners }
import ./page { Page }
import ./problem { Repeat }
import ./signal { Signal }
import ./syntax { PageLine }

must only panic explicitly

internal type Paging {
  pub readonly pages: List<Page> = [],
  // The page that signals are being added to.
  pub readonly open: PageLine? = none,
  pub readonly shared: Frozen<List<Signal>>,
  selector_at: Size?,
  owners: Owners,
}
  claim @selector_at == @shared.value.find_where(signal => signal.is_selector)

internal fn Paging.new(shared: [Signal]) -> Paging {
  selector_at = shared.find_where(signal => signal.is_selector)
  Paging { shared: Frozen.of(copy shared), selector_at, owners: Owners() }
}

// A page that repeats a value is left out, but still takes its other values.
internal fn Paging.open_page(edit self, header: PageLine, line: Int) -> Repeat? {
  repeat = if header.values is some(values) { @owners.add(values, line) } else { none }
  @open = if repeat is none { header } else { none }
  repeat
}

// Keeps the open page, unless it lacks something. Then a problem has been reported.
internal fn Paging.close_page(edit self, take own_signals: List<Signal>) {
  some(PageLine { name: some(name), values: some(values) }) = @open.take() else return
  selector_at = @selector_at else return
  @pages.push(Page(name, values, @shared, selector_at, own_signals))
}
