// Collects a frame's pages.

import ./layout { Layout }
import ./taken_values { TakenValues }
import ./page { Page, are_alike, are_exclusive, is_selector_at }
import ./problem { Repeat }
import ./signal { Signal }
import ./syntax { PageLine }
import ./values { Values, covers }

must only panic explicitly

internal type Paging {
  pub readonly pages: List<Page> = [],
  // The page that signals are being added to.
  pub readonly open: PageLine? = none,
  pub readonly shared: Frozen<List<Signal>>,
  selector_at: Size?,
  taken: TakenValues,
}
  claim match @selector_at {
    some(at) => is_selector_at(@shared.value, at)
    none => every signal in @shared.value { not signal.is_selector }
  }
  claim every page in @pages { identical(page.shared_signals(), @shared.value) }
  claim are_exclusive(@pages)
  claim every page in @pages { are_taken(page.values, @taken) }
  claim if @open?.values is some(values) {
    are_taken(values, @taken) and every page in @pages { values.avoids(page.values) }
  }

spec fn are_taken(values: Values, taken: TakenValues) -> Bool {
  every value: i128 { not covers(values.spans, value) or taken.has(value) }
}

// Whether a page has the value, even one that was left out.
internal spec fn Paging.has(self, value: Int) -> Bool { @taken.has(value) }

internal spec fn Paging.is_for(self, layout: Layout) -> Bool {
  identical(@shared.value, layout.signals[..layout.shared_count])
}

internal fn Paging.new(shared: [Signal]) -> Paging {
  claim result.pages.is_empty() and identical(result.shared.value, shared)
  claim every value: i128 { not result.has(value) }

  selector_at = shared.find_where(signal => signal.is_selector)
  Paging { shared: Frozen.of(copy shared), selector_at, taken: TakenValues() }
}

// A page that repeats a value is left out, but still takes its other values.
internal fn Paging.open_page(edit self, header: PageLine, line: Int) -> Repeat? {
  claim identical(@pages, old @pages) and identical(@shared, old @shared)
  claim if result is none { @open == header }
  claim every value: i128 { @has(value) == ((old self).has(value) or header.has(value)) }
  claim (result is not none) == any value: i128 { (old self).has(value) and header.has(value) }

  repeat = if header.values is some(values) { @taken.add(values, line) } else { none }
  @open = if repeat is none { header } else { none }
  repeat
}

// Keeps the open page, unless it lacks something. Then a problem has been reported.
internal fn Paging.close_page(edit self, edit layout: Layout) {
  proved require @is_for(layout)
  claim identical(@shared, old @shared) and identical(@taken, old @taken)
  claim layout.shares_like(old layout) and identical(layout.signals, @shared.value)
  claim every bit: Int { layout.uses(bit) == layout.shares(bit) }
  claim if old @open is some(header)
      and header.is_complete()
      and any signal in @shared.value { signal.is_selector } {
    @pages.last() is some(page)
      and identical(@pages, old @pages + [page])
      and header.name == page.name
      and header.values == page.values
      and are_alike(page.own_signals, (old layout).signals[layout.shared_count..])
  }

  own_signals = layout.end_page()
  some(PageLine { name: some(name), values: some(values) }) = @open.take() else return
  selector_at = @selector_at else return
  @pages.push(Page(name, values, @shared, selector_at, own_signals))
}
