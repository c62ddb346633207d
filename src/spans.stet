// Runs of whole numbers, such as steps of film or the numbers of frames.

// The numbers from `start` up to, but not including, `end`.
pub data Span { start: Int, end: Int } where start < end

pub fn Span.width(self) -> Int { @end - @start }

pub fn Span.middle(self) -> Int { @start + @width() / 2 }

// Returns each longest run in `within` that none of the spans covers, in ascending order. The spans
// may overlap, and come in any order.
pub fn gaps(take spans: List<Span>, within: Span) -> List<Span> {
  spans.sort_by_int(span => span.start)
  var found = List<Span>(), from = within.start
  for span in spans {
    to = min(span.start, within.end)
    if from < to { found.push(Span { start: from, end: to }) }
    from = max(from, span.end)
  }

  if from < within.end { found.push(Span { start: from, end: within.end }) }
  found
}
