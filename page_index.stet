// Finds one of a frame's pages by its name or by a selector's value, however many there are.

import ./page { Page, are_exclusive }
import ./values { Span, covers }

must only panic explicitly

// One of a page's spans, and that page's position.
data Entry { span: Span, page: Int }

pub type PageIndex { by_name: Map<Text, Int>, entries: List<Entry> }
  claim every later in 0..@entries.size {
    every earlier in 0..later { precedes(@entries[earlier], @entries[later]) }
  }

spec fn precedes(entry: Entry, other: Entry) -> Bool {
  entry.span.last < other.span.first or entry == other
}

pub spec fn PageIndex.is_of(self, pages: [Page]) -> Bool {
  has_names(@by_name, pages) and has_spans(@entries, pages)
}

spec fn has_names(by_name: Map<Text, Int>, pages: [Page]) -> Bool {
  (every name, at in by_name { pages.get(at) is some(page) and page.name == name })
    and every page in pages { by_name.has(page.name) }
}

spec fn has_spans(entries: [Entry], pages: [Page]) -> Bool {
  (every entry in entries {
    pages.get(entry.page) is some(page) and page.values.spans.has(entry.span)
  })
    and every at, page in pages {
      every span in page.values.spans { entries.has(Entry { span, page: at }) }
    }
}

pub fn PageIndex.new(pages: [Page]) -> PageIndex {
  proved require are_exclusive(pages)
  claim result.is_of(pages)

  var by_name = Map<Text, Int>(), entries = List<Entry>()
  for at, page in pages {
    invariant has_names(by_name, pages[..at]) and has_spans(entries, pages[..at])

    by_name[page.name] = at
    entries.append(page.values.spans.map(span => Entry { span, page: at }))
  }

  entries.sort_by(entry => entry.span.first)
  prove every later in 0..entries.size {
    every earlier in 0..later { precedes(entries[earlier], entries[later]) }
  } by {
    comes_before(entries, pages, earlier, later)
  }

  PageIndex { by_name, entries }
}

pub fn PageIndex.with_name(self, name: Str) -> Int? { @by_name.get(name) }

pub fn PageIndex.with_value(self, value: i128) -> Int? {
  claim if result is some(at) {
    any entry in @entries { entry.page == at and entry.has(value) }
  }

  claim every entry in @entries { not entry.has(value) or result == entry.page }

  entry = try @entries.get(@entries.partition_point(each => each.span.first <= value) - 1)
  if value <= entry.span.last { entry.page } else { none }
}

spec fn Entry.has(self, value: Int) -> Bool { @span.first <= value <= @span.last }

// If the two overlapped, the later one's first value would be in both of their pages.
proof fn comes_before(entries: [Entry], pages: [Page], earlier: Int, later: Int) {
  require 0 <= earlier < later < entries.size, has_spans(entries, pages), are_exclusive(pages)
  require entries[earlier].span.first <= entries[later].span.first
  claim precedes(entries[earlier], entries[later])

  start = i128(entries[later].span.first)
  if start <= entries[earlier].span.last {
    prove covers(pages[entries[later].page].values.spans, start)
    prove covers(pages[entries[earlier].page].values.spans, start)
    prove entries[earlier].page == entries[later].page
  }
}
