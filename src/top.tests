import random
import ./ids { Numbering }
import ./range { Span }

fn top_from_scratch(window: [u32], top_size: Int) -> List<Standing> {
  var counts = Map<u32, Int>()
  for id in window { counts.increment(id) }
  ranked = counts
    .map((id, count) => Standing { id, count })
    .sorted_by(standing => (-standing.count, standing.id))
  copy ranked.first_items(min(top_size, ranked.size))
}

test "the top is the one from scratch, in short windows and long" {
  id_count = each(1, 7, 100, 3000)
  var rng = random.new(each(1, 2))

  // Some ids come far more often than others, and they may be the small ones or the large.
  is_rising = each(false, true)
  ids = List.filled_by(300, _ => {
    id = rng.below(rng.below(id_count) + 1)
    u32(if is_rising { id_count - 1 - id } else { id })
  })

  var tally = Grouped(Numbering { ids, id_count }), from = Span.empty_at(0)
  for step in 0..30 {
    start = rng.below(ids.size + 1)
    longest = min(ids.size - start, if step % 2 == 0 { ids.size } else { 12 })
    to = Span { start, end: start + rng.below(longest + 1) }
    tally.slide(ids, from, to)
    from = to
    window = ids[to.start..to.end]
    for top_size in [0, 1, 3, 12, Int.max_value()] {
      expect top_ids(tally, window, top_size) == top_from_scratch(window, top_size)
    }
  }
}
