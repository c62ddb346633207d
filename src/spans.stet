// Runs of whole numbers, such as steps of film or the numbers of frames.

// The numbers from `start` up to, but not including, `end`.
pub data Span { start: Int, end: Int } where start < end

pub spec fn Span.has(self, n: Int) -> Bool { @start <= n < @end }

pub fn Span.width(self) -> Int { @end - @start }

pub fn Span.middle(self) -> Int { @start + @width() / 2 }

pub spec fn is_in_any(spans: [Span], n: Int) -> Bool {
  any span in spans { span.has(n) }
}

// Returns each longest run in `within` that none of the spans covers, in ascending order. The spans
// may overlap, and come in any order.
pub fn gaps(take spans: List<Span>, within: Span) -> List<Span> {
  claim every n: Int {
    is_in_any(result, n) == (within.has(n) and not is_in_any(old spans, n))
  }

  claim every j in 0..result.size {
    every i in 0..j { result[i].end < result[j].start }
  }

  spans.sort_by_int(span => span.start)
  var found = List<Span>(), from = within.start
  for at, span in spans {
    invariant from >= within.start and every done in spans[..at] { done.end <= from }
    invariant every n: Int {
      is_in_any(found, n) == (within.has(n) and n < from and not is_in_any(spans, n))
    }

    invariant every run in found { run.end < from }

    to = min(span.start, within.end)
    if from < to { found.push(Span { start: from, end: to }) }
    from = max(from, span.end)
  }

  if from < within.end { found.push(Span { start: from, end: within.end }) }
  found
}
