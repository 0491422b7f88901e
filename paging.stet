// Collects a frame's pages.

import ./page { Page }
import ./signal { Signal }
import ./syntax { PageLine }

must only panic explicitly

internal type Paging {
  pub readonly pages: List<Page> = [],
  // The page that signals are being added to.
  pub readonly open: PageLine? = none,
  pub readonly shared: Frozen<List<Signal>>,
  selector_at: Size?,
}
  claim @selector_at == @shared.value.find_where(signal => signal.is_selector)

internal fn Paging.new(shared: [Signal]) -> Paging {
  selector_at = shared.find_where(signal => signal.is_selector)
  Paging { shared: Frozen.of(copy shared), selector_at }
}

internal fn Paging.open_page(edit self, header: PageLine) { @open = header }

// Keeps the open page, unless it lacks something. Then a problem has been reported.
internal fn Paging.close_page(edit self, take own_signals: List<Signal>) {
  some(PageLine { name: some(name), values: some(values) }) = @open.take() else return
  selector_at = @selector_at else return
  @pages.push(Page(name, values, @shared, selector_at, own_signals))
}
