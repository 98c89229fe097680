import random
import sim
import ./helpers { scattered_ranges }
import ./range { check_ranges }

fn plain_leader(slice: [Int]) -> (Int, Int)? {
  var counts = Map<Int, Int>()
  for item in slice { counts.increment(item) }
  try counts.into_list().min_by(((value, count)) => (-count, value))
}

fn check_leaders(items: [Int], spans: [Span]) {
  for index, found in find_leaders(items, spans, [64, 192]) {
    expected = plain_leader(items[spans[index].start..spans[index].end])
    expect expected == found.map(leader => (items[leader.position], Int(leader.count)))
  }
}

// A few regulars, who may change as time passes, among many values that are rare.
fn any_log(size: Size) -> List<Int> {
  var rng = random.new(Sim.below(1 << 30))
  (share, regulars, era, others) =
    (rng.float(), 1 + rng.below(6), 20 + rng.below(400), 1 + rng.below(90))
  List.filled_by(size, at => {
    if rng.chance(share) { 7 * (at / era + rng.below(regulars)) } else { rng.below(others) }
  })
}

test "leaders are those from scratch, whether frequent values settle them or not" (extra: u8) {
  items = any_log(64 + Int(extra))
  check_leaders(items, check_ranges(scattered_ranges(20, items.size), items.size))
}

test "a value that's rare in every block can still tie or win" {
  // Each block has a value of its own four times, and the smallest value twice.
  items = List.filled_by(256, at => match at % 64 {
    0 | 63 => -1
    10..=13 => 1000 + at / 64
    else => at
  })

  ends = [0, 63, 64, 65, 128, 129, 192, 256]
  check_leaders(items, ends.flat_map(end => ends
    .filter(start => start <= end)
    .map(start => Span { start, end })))
}
