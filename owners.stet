// Which of a selector's values a frame's pages have taken so far, and which line took each first.

import sorted { SortedMap }
import ./problem { Repeat }
import ./values { Span, Values }

must only panic explicitly

pub type Owners {
  // The first value of each gap between the taken ones, by its last. Filling a gap removes it, so
  // no page has to pass over the ranges of all those above it.
  gaps: SortedMap<u64, u64>,
  // The line that filled each stretch of a gap, by the stretch's first value.
  lines: SortedMap<u64, Int>,
}

pub fn Owners.new() -> Owners {
  var gaps = SortedMap<u64, u64>.new()
  _ = gaps.put(u64.max_value(), 0)
  Owners { gaps, lines: SortedMap.new() }
}

// Takes a page's values. Returns the least of them that was already taken, if any was.
pub fn Owners.add(edit self, values: Values, line: Int) -> Repeat? {
  var repeat: Repeat? = none
  for span in values.spans {
    if repeat is none and @least_taken(span) is some(value) {
      repeat = Repeat { value, line: @line_of(value) }
    }

    @fill(span, line)
  }

  repeat
}

fn Owners.least_taken(self, span: Span) -> u64? {
  gap = @gap_from(span.first) else return span.first
  if span.first < gap.first {
    span.first
  } else if gap.last < span.last {
    gap.last + 1
  } else {
    none
  }
}

fn Owners.line_of(self, value: u64) -> Int {
  @lines.iter().at_most(value).descending().first()?.value else panic("a line took the value")
}

fn Owners.fill(edit self, span: Span, line: Int) {
  while @gap_from(span.first) is some(gap) and gap.first <= span.last {
    _ = @gaps.remove(gap.last)
    if gap.first < span.first { _ = @gaps.put(span.first - 1, gap.first) }
    if span.last < gap.last { _ = @gaps.put(gap.last, span.last + 1) }
    _ = @lines.put(max(gap.first, span.first), line)
  }
}

// Returns the gap that has the value, or else the next one above it.
fn Owners.gap_from(self, value: u64) -> Span? {
  entry = try @gaps.iter().at_least(value).first()
  Span { first: entry.value, last: entry.key }
}
