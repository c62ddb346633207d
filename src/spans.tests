test "the middle of an odd width is rounded down" {
  expect Span { start: 565, end: 706 }.middle() == 635
  expect Span { start: 0, end: 1 }.middle() == 0
}

type Small = Int where 0 <= it <= 12

fn span_of(start: Small, extra: Small) -> Span { Span { start, end: start + 1 + extra } }

test "the gaps are the longest runs that nothing covers" (
  drawn: List<(Small, Small)>,
  start: Small,
  extra: Small,
) {
  spans = drawn.map(((at, more)) => span_of(at, more / 3))
  within = span_of(start, extra)
  var expected = List<Span>()
  for at in within.start..within.end {
    if spans.any(span => span.start <= at < span.end) { continue }
    if edit expected.last() is some(open) and open.end == at {
      open.end += 1
    } else {
      expected.push(Span { start: at, end: at + 1 })
    }
  }

  expect gaps(spans, within) == expected
}
