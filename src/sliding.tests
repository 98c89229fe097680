import ./helpers {
  Recorder, additions_from_scratch, positions, ranges_from, scattered_ranges, slices_of,
}

fn Plan.work(self) -> Int { @additions + @removals }

fn check_batch(item_count: Size, ranges: [Range]) {
  items = positions(item_count)
  plan = Plan(item_count, ranges)
  seen = plan.answer(items, Recorder {}, Recorder.add, Recorder.remove, recorder => recorder)
  expect seen.map(recorder => recorder.contents()) == slices_of(items, ranges)

  var additions = 0, removals = 0
  _ = plan.answer(
    items,
    (),
    (edit _, _, _) => { additions += 1 },
    (edit _, _, _) => { removals += 1 },
    _ => (),
  )
  expect (additions, removals) == (plan.additions, plan.removals)
  expect additions <= additions_from_scratch(ranges)
}

test "each answer is of its own slice, at the cost that was planned" (
  size: u8,
  picks: List<(u8, u8)>,
) {
  check_batch(size, ranges_from(picks, size))
}

test "so is each answer in a batch with many blocks" {
  check_batch(300, scattered_ranges(400, 300))
}

test "and in one whose steps are long enough to shorten, with each range asked twice" {
  check_batch(600, scattered_ranges(60, 600).repeat(2))
}

test "a batch may be empty, or have only empty ranges" {
  check_batch(each(0, 4), [])
  check_batch(each(0, 4), [Range(0, 0), Range(0, 0)])
}

test "a repeated range costs nothing more, and a gap isn't crossed" {
  plan = Plan(1000, [Range(990, 1000), Range(0, 5), Range(990, 1000)])
  expect (plan.additions, plan.removals) == (15, 5)
}

test "scattered ranges take less than 0.72 n sqrt(q) moves" {
  expect Plan(100_000, scattered_ranges(2500, 100_000)).work() < 100_000 * 36
}

test "one faraway range doesn't spoil the order of a cluster" {
  ranges = scattered_ranges(2500, 1000) + [Range(999_999_999, 1_000_000_000)]
  expect Plan(1_000_000_000, ranges).work() < 1000 * 50
}

test "a moving window adds each item once, in whatever order it's asked" {
  ranges = List.filled_by(901, i => Range(i * 7 % 901, i * 7 % 901 + 100))
  expect Plan(1000, ranges).additions <= 1000
}

test "the longest list there can be has a short route too" {
  expect Plan(1 << 56, scattered_ranges(400, 1 << 56)).work() < (1 << 56) * 20
}
