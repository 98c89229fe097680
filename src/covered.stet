// Leaves out the rows that no period has, so that they cost nothing and can't affect an answer.

import ./range { Span }

// The positions that are in some span, in order, and where each span is among those.
pub type Covered {
  pub readonly positions: List<Size>,
  pub readonly spans: List<Span>,
  pub readonly asked: ProofOnly<List<Span>>,
}
  claim @spans.size == @asked.size
  claim every i, span in @asked { is_found_at(span, @positions, @spans[i]) }
  // A position is kept at most once, and only if it's in a span.
  claim is_rising(@positions) and every position in @positions { is_in_some(position, @asked) }

// `narrowed` is where the span's positions are.
pub spec fn is_found_at(span: Span, positions: [Size], narrowed: Span) -> Bool {
  narrowed.end <= positions.size
    and narrowed.size() == span.size()
    and every at in narrowed.start..narrowed.end {
      positions[at] == at - narrowed.start + span.start
    }
}

pub fn Covered.by(spans: [Span]) -> Covered {
  claim never panics

  // A guard's proof only follows short claims, so the size has one of its own.
  claim result.spans.size == spans.size
  claim result.asked == spans

  var by_start = List.filled_by(spans.size, index => Size(index))
  by_start.sort_by_int(index => spans[index].start)

  var positions = List<Size>(), narrowed = List.filled(spans.size, Span.empty_at(0)), end = 0
  spec var start = 0
  for done, index in by_start {
    invariant start == if done == 0 { 0 } else { spans[by_start[done - 1]].start }
    invariant 0 <= start <= end <= Size.largest() and end - start <= positions.size <= end
    invariant every at in positions.size - (end - start)..positions.size {
      positions[at] == at + end - positions.size
    }

    invariant is_rising(positions)
      and every position in positions { position < end and is_in_some(position, spans) }
    invariant every earlier in by_start[..done] {
      is_found_at(spans[earlier], positions, narrowed[earlier])
    }

    span = spans[index]
    spec before = positions
    first = max(end, span.start)
    for position in first..span.end {
      invariant positions.size == before.size + position - first and before.is_prefix_of(positions)
      invariant every at in before.size..positions.size {
        positions[at] == first + at - before.size
      }

      positions.push(position)
    }

    spec start = span.start
    end = max(end, span.end)
    skipped = end - positions.size
    narrowed[index] = Span { start: span.start - skipped, end: span.end - skipped }
  }

  Covered { positions, spans: narrowed, asked: proof_only(spans) }
}

// Returns the value of each item that's covered, in order.
//
// It's internal so that an importer's release won't prove its `proved require` again.
internal fn Covered.values<Item, Value, E>(
  self,
  items: [Item],
  value: fn(Item) -> Value fails E,
) -> List<Value> fails E {
  from items, value
  proved require every span in @asked { span.end <= items.size }
  claim if succeeds { result.size == @positions.size }
  claim if succeeds {
    every at, position in @positions { identical(result[at], value(items[position])) }
  }

  claim if succeeds {
    every i, span in @asked {
      identical(
        result[@spans[i].start..@spans[i].end],
        items[span.start..span.end].map(item => value(item)),
      )
    }
  }

  values = @positions.map(at => value(items[at]))
  prove every at, position in @positions { identical(values[at], value(items[position])) }
  prove every i, span in @asked {
    every at in span.start..span.end {
      @positions[at - span.start + @spans[i].start] == at
        and identical(values[at - span.start + @spans[i].start], value(items[at]))
    }
  }

  values
}

pub spec fn is_rising(positions: [Size]) -> Bool {
  every j in 0..positions.size {
    every i in 0..j { positions[i] < positions[j] }
  }
}

pub spec fn is_in_some(position: Int, spans: [Span]) -> Bool {
  any span in spans { span.start <= position < span.end }
}
