import ./helpers { Recorder, positions }

fn spans_within(size: Size) -> List<Span> {
  var spans = List<Span>()
  for end in 0..=size {
    for start in 0..=end { spans.push(Span { start, end }) }
  }

  spans
}

test "a slide between any two spans touches only the items that are in just one" {
  items = positions(5)
  from = each(spans_within(5))
  to = each(spans_within(5))
  before = items[from.start..from.end]
  after = items[to.start..to.end]

  var window = Tracked<Int, Recorder>.new(Recorder {})
  grow(edit window, items, Span.empty_at(from.start), from, Recorder.add)
  slide(edit window, items, from, to, Recorder.add, Recorder.remove)

  recorder = window.read(summary => summary).answer
  expect recorder.contents() == after
  expect recorder.additions == before.size + after.count(item => not before.has(item))
  expect recorder.removals == before.count(item => not after.has(item))
}
