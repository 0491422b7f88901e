fn spans_of(ends: [(u64, u64)]) -> List<Span> {
  ends.map(((a, b)) => Span { first: min(a, b), last: max(a, b) })
}

test "values ascend, with neighbors joined" {
  expect "{Values.of(spans_of([(7, 7), (1, 2), (3, 3), (1, 1)]))}" == "1..3,7"
  expect "{Values.of(spans_of([(9, 9), (8, 8), (0, 6), (2, 4)]))}" == "0..6,8..9"

  top = u64.max_value()
  expect "{Values.of(spans_of([(top, top), (5, top), (0, 0)]))}" == "0,5..{top}"
}

type Small = u64 where it < 40

test "a set has exactly the values that it was given" (ends: List<(Small, Small)>) {
  given = spans_of(ends.map(((a, b)) => (u64(a), a + b % 4)))
  values = Values.of(given)
  for value in -1..45 {
    expect values.has(value) == given.any(span => span.first <= value <= span.last)
  }

  for i in 1..values.spans.size { expect values.spans[i - 1].last + 1 < values.spans[i].first }
}

test "what's missing from a range is the rest of it" (
  ends: List<(Small, Small)>,
  a: Small,
  b: Small,
) {
  values = Values.of(spans_of(ends.map(((first, more)) => (u64(first), first + more % 4))))
  missing = values.missing_from(Span { first: min(a, b), last: max(a, b) })
  for value in -1..45 {
    expect missing.has(value) == (min(a, b) <= value <= max(a, b) and not values.has(value))
  }
}
