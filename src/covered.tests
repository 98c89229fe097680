import ./helpers { positions, ranges_from }
import ./range { check_ranges }

test "it keeps each position that's in a span once, and no other" (picks: List<(u8, u8)>) {
  longest = each(3, 40)
  spans = check_ranges(ranges_from(picks, 40), 40).map(span => {
    Span { start: span.start, end: min(span.end, span.start + longest) }
  })

  all = positions(40)
  covered = Covered.by(spans)
  kept = covered.positions.map(at => Int(at))
  expect kept == all.filter(at => spans.any(span => span.start <= at < span.end))
  expect covered.spans.map(span => kept[span.start..span.end])
    == spans.map(span => all[span.start..span.end])
}
