// Finds one of a frame's pages by its name or by a selector's value, however many there are.

import ./page { Page }
import ./values { Span }

must only panic explicitly

// One of a page's spans, and that page's position.
data Entry { span: Span, page: Int }

// The entries ascend.
pub type PageIndex { by_name: Map<Text, Int>, entries: List<Entry> }

pub fn PageIndex.new(pages: [Page]) -> PageIndex {
  var by_name = Map<Text, Int>(), entries = List<Entry>()
  for at, page in pages {
    by_name[page.name] = at
    for span in page.values.spans { entries.push(Entry { span, page: at }) }
  }

  entries.sort_by(entry => entry.span.first)
  PageIndex { by_name, entries }
}

pub fn PageIndex.with_name(self, name: Str) -> Int? { @by_name.get(name) }

pub fn PageIndex.with_value(self, value: i128) -> Int? {
  entry = try @entries.get(@entries.partition_point(each => each.span.first <= value) - 1)
  if value <= entry.span.last { entry.page } else { none }
}
