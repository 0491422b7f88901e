// A set of a selector's values, kept as ranges so that a huge one costs no more than a small one.

must only panic explicitly

// Both ends are included.
pub data Span { first: u64, last: u64 } where first <= last

Span is Shown {
  fn text(self) -> Text {
    if @first == @last { "{@first}" } else { "{@first}..{@last}" }
  }
}

pub type Values { pub readonly spans: List<Span> }
  claim are_apart(@spans)

Values is Shown {
  fn text(self) -> Text { @spans.map(span => "{span}").join(",") }
}

// Whether the spans ascend, with a gap between each and the next.
spec fn are_apart(spans: [Span]) -> Bool {
  every later in 0..spans.size {
    every earlier in 0..later { spans[earlier].last + 1 < spans[later].first }
  }
}

pub spec fn covers(spans: [Span], value: Int) -> Bool {
  any span in spans { span.first <= value <= span.last }
}

pub spec fn Values.avoids(self, other: Values) -> Bool {
  every value: i128 { not (covers(@spans, value) and covers(other.spans, value)) }
}

// The spans may be in any order, and may overlap.
internal fn Values.of(given: [Span]) -> Values {
  claim every value: i128 { covers(result.spans, value) == covers(given, value) }

  ordered = given.sorted_by(each => each.first)
  var spans = List<Span>()
  for at, span in ordered {
    invariant every kept in spans {
      every later in at..ordered.size { kept.first <= ordered[later].first }
    }

    invariant every value: i128 { covers(spans, value) == covers(ordered[..at], value) }

    if spans.last() is some(latest) and span.first <= i128(latest.last) + 1 {
      spans[spans.size - 1] = Span { first: latest.first, last: max(latest.last, span.last) }
    } else {
      spans.push(span)
    }
  }

  Values { spans }
}

pub inline fn Values.has(self, value: i128) -> Bool {
  claim result == covers(@spans, value)

  at = @spans.partition_point(span => span.last < value)
  @spans.get(at) is some(span) and span.first <= value
}

// Returns the values in `range` that aren't in the set.
internal fn Values.missing_from(self, range: Span) -> Values {
  claim every value: i128 {
    covers(result.spans, value)
      == (range.first <= value <= range.last and not covers(@spans, value))
  }

  var missing = List<Span>(), next = range.first
  for at, span in @spans {
    invariant range.first <= next <= range.last
    invariant every done in 0..at { @spans[done].last < next }
    invariant every value: i128 {
      covers(missing, value) == (range.first <= value < next and not covers(@spans, value))
    }

    if span.first > range.last { break }
    if next < span.first { missing.push(Span { first: next, last: span.first - 1 }) }
    if span.last >= range.last { return Values.of(missing) }
    next = max(next, span.last + 1)
  }

  Values.of(missing + [Span { first: next, last: range.last }])
}
