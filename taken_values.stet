// Which of a selector's values a frame's pages have taken so far, and which line took each first.

import sorted { SortedMap }
import ./problem { Repeat }
import ./values { Span, Values, covers }

must only panic explicitly

pub type TakenValues {
  // The first value of each gap between the taken ones, by its last. Filling a gap removes it, so
  // no page has to pass over the ranges of all those above it.
  gaps: SortedMap<u64, u64>,
  // The line that filled each stretch of a gap, by the stretch's first value.
  lines: SortedMap<u64, Int>,
}
  claim are_gaps(@gaps)

// Whether none of them is empty, and each has a taken value between it and the next.
spec fn are_gaps(gaps: SortedMap<u64, u64>) -> Bool {
  gaps.is_valid()
    and (every gap in gaps.entries() { gap.value <= gap.key })
    and every gap in gaps.entries() {
      every other in gaps.entries() { other.key <= gap.key or gap.key + 1 < other.value }
    }
}

spec fn is_free(gaps: SortedMap<u64, u64>, value: Int) -> Bool {
  any gap in gaps.entries() { gap.value <= value <= gap.key }
}

pub spec fn TakenValues.has(self, value: Int) -> Bool {
  0 <= value <= u64.max_value() and not is_free(@gaps, value)
}

pub fn TakenValues.new() -> TakenValues {
  claim every value: i128 { not result.has(value) }

  var gaps = SortedMap<u64, u64>.new()
  _ = gaps.put(u64.max_value(), 0)
  TakenValues { gaps, lines: SortedMap.new() }
}

// Takes a page's values. Returns the least of them that was already taken, if any was.
pub fn TakenValues.add(edit self, values: Values, line: Int) -> Repeat? {
  claim every value: i128 {
    @has(value) == ((old self).has(value) or covers(values.spans, value))
  }

  claim if result is some(repeat) {
    covers(values.spans, repeat.value) and (old self).has(repeat.value)
  }

  claim every value: i128 {
    if covers(values.spans, value) and (old self).has(value) {
      result is some(repeat) and repeat.value <= value
    }
  }

  var repeat: Repeat? = none
  for at, span in values.spans {
    invariant every value: i128 {
      @has(value) == ((old self).has(value) or covers(values.spans[..at], value))
    }

    invariant if repeat is some(found) {
      covers(values.spans[..at], found.value) and (old self).has(found.value)
    }

    if repeat is none and @least_taken(span) is some(value) {
      repeat = Repeat { value, line: @line_of(value) }
    }

    @fill(span, line)
  }

  repeat
}

fn TakenValues.least_taken(self, span: Span) -> u64? {
  claim if result is some(least) { span.first <= least <= span.last and @has(least) }
  claim every value: i128 {
    if span.first <= value <= span.last and @has(value) { result is some(least) and least <= value }
  }

  gap = @gap_from(span.first) else return span.first
  if span.first < gap.first {
    span.first
  } else if gap.last < span.last {
    gap.last + 1
  } else {
    none
  }
}

fn TakenValues.line_of(self, value: u64) -> Int {
  @lines.iter().at_most(value).descending().first()?.value else panic("a line took the value")
}

fn TakenValues.fill(edit self, span: Span, line: Int) {
  claim every value: i128 {
    @has(value) == ((old self).has(value) or span.first <= value <= span.last)
  }

  while @gap_from(span.first) is some(gap) and gap.first <= span.last {
    invariant are_gaps(@gaps)
    invariant every value: i128 {
      span.first <= value <= span.last or is_free(@gaps, value) == is_free(old @gaps, value)
    }

    _ = @gaps.remove(gap.last)
    if gap.first < span.first { _ = @gaps.put(span.first - 1, gap.first) }
    if span.last < gap.last { _ = @gaps.put(gap.last, span.last + 1) }
    _ = @lines.put(max(gap.first, span.first), line)
  }
}

// Returns the gap that has the value, or else the next one above it.
fn TakenValues.gap_from(self, value: u64) -> Span? {
  claim if result is some(found) {
    value <= found.last
      and any gap in @gaps.entries() { gap.key == found.last and gap.value == found.first }
  }

  claim every gap in @gaps.entries() {
    gap.key < value or (result is some(found) and found.last <= gap.key)
  }

  entry = try @gaps.iter().at_least(value).first()
  Span { first: entry.value, last: entry.key }
}
