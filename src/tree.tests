import ./helpers { ranges_from, scattered_ranges }
import ./range { Range, check_ranges }

fn check_walk(ranges: [Range]) {
  walk = Walk(check_ranges(ranges, 1000))
  expect walk.order.sorted() == List.filled_by(ranges.size, index => Size(index))

  var saved = 0, copies = walk.forks.size
  for visit in walk.visits {
    copies += Int(saved == 0)  // It starts from a copy of the empty summary.
    saved = max(saved - 1, 0) + visit.end_fork - visit.first_fork + Int(visit.is_kept)
    expect 1 << saved <= ranges.size
  }

  expect saved == 0 and copies <= ranges.size
}

test "a walk visits each range once, with few summaries saved" (picks: List<(u8, u8)>) {
  check_walk(ranges_from(picks, each(5, 255)))
}

test "so does a long one" { check_walk(scattered_ranges(2000, 1000)) }

test "ranges that are each inside the next need no forks" {
  spans = List.filled_by(50, i => Span { start: 100 - i * 7 % 50, end: 101 + i * 7 % 50 })
  expect Walk(spans).forks.is_empty()
}
