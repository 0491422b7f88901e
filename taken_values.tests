type Start = u64 where it < 60
type Extra = u64 where it < 12

test "a repeat is the least value that an earlier line has, with the first such line" (
  pages: List<List<(Start, Extra)>>,
  is_at_the_top: Bool,
) {
  base = if is_at_the_top { u64.max_value() - 70 } else { u64(0) }
  var taken = TakenValues(), model = Map<u64, Int>()
  for line, page in pages {
    spans = page.first_items(3)
      .map(((start, extra)) => Span { first: base + start, last: base + start + extra })
    var expected: Repeat? = none
    for offset in 0..=70 {
      value = base + u64(offset)
      if not spans.any(span => span.first <= value <= span.last) { continue }
      first = model.get_or_insert(value, line)
      if first != line and expected is none { expected = Repeat { value, line: first } }
    }

    expect taken.add(Values.of(spans), line) == expected
  }
}

test "every value can be taken" {
  top = u64.max_value()
  var taken = TakenValues()
  expect taken.add(Values.of([Span { first: 5, last: 5 }]), 1) is none
  expect taken.add(Values.of([Span { first: 0, last: top }]), 2) == Repeat { value: 5, line: 1 }
  expect taken.add(Values.of([Span { first: top, last: top }]), 3) == Repeat { value: top, line: 2 }
}
