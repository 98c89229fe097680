// Leaves out the rows that no period has, so that they cost nothing and can't affect an answer.

import ./range { Span }

// The positions that are in some span, in order, and where each span is among those.
pub data Covered { positions: List<Size>, spans: List<Span> }

pub fn Covered.by(spans: [Span]) -> Covered {
  var by_start = List.filled_by(spans.size, index => Size(index))
  by_start.sort_by_int(index => spans[index].start)

  var positions = List<Size>(), narrowed = List.filled(spans.size, Span.empty_at(0)), end = 0
  for index in by_start {
    span = spans[index]
    for position in max(end, span.start)..span.end { positions.push(position) }
    end = max(end, span.end)
    skipped = end - positions.size
    narrowed[index] = Span { start: span.start - skipped, end: span.end - skipped }
  }

  Covered { positions, spans: narrowed }
}
