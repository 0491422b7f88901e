// Finds one of a frame's pages by its name or by a selector's value, however many there are.

import ./page { Page }

must only panic explicitly

// The first value of one of a page's spans, and that page's position.
data Start { value: u64, page: Int }

// The starts ascend.
pub type PageIndex { by_name: Map<Text, Int>, starts: List<Start> }

pub fn PageIndex.new(pages: [Page]) -> PageIndex {
  var by_name = Map<Text, Int>(), starts = List<Start>()
  for at, page in pages {
    by_name[page.name] = at
    for span in page.values.spans { starts.push(Start { value: span.first, page: at }) }
  }

  starts.sort_by(start => start.value)
  PageIndex { by_name, starts }
}

pub fn PageIndex.with_name(self, name: Str) -> Int? { @by_name.get(name) }

// Returns the only page that could have the value, which is that of the last span to start at or
// below it.
pub fn PageIndex.nearest(self, value: i128) -> Int? {
  @starts.get(@starts.partition_point(start => start.value <= value) - 1)?.page
}
