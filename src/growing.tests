import ./helpers {
  Recorder, additions_from_scratch, positions, ranges_from, scattered_ranges, slices_of,
}

fn check_batch(item_count: Size, ranges: [Range]) {
  items = positions(item_count)
  plan = GrowingPlan(item_count, ranges)
  expect plan.answer(items, Recorder {}, Recorder.add, Recorder.contents)
    == slices_of(items, ranges)

  var additions = 0
  _ = plan.answer(items, (), (edit _, _, _) => { additions += 1 }, _ => ())
  expect additions == plan.additions
  expect additions <= additions_from_scratch(ranges)
}

test "each answer is of its own slice, at the cost that was planned" (
  size: u8,
  picks: List<(u8, u8)>,
) {
  check_batch(size, ranges_from(picks, size))
}

test "so is each answer in a batch with many blocks" {
  check_batch(300, scattered_ranges(400, 300))
}

test "a batch may be empty, or have only empty ranges" {
  check_batch(each(0, 4), [])
  check_batch(each(0, 4), [Range(0, 0), Range(0, 0)])
}

test "ranges with the same start add each item once" {
  ranges = [Range(3, 900), Range(3, 4), Range(3, 500), Range(3, 900)]
  expect GrowingPlan(1000, ranges).additions == 897
}

test "scattered ranges take less than 0.64 n sqrt(q) additions" {
  expect GrowingPlan(100_000, scattered_ranges(2500, 100_000)).additions < 100_000 * 32
}

test "one faraway range doesn't spoil the order of a cluster" {
  ranges = scattered_ranges(2500, 1000) + [Range(999_999_999, 1_000_000_000)]
  expect GrowingPlan(1_000_000_000, ranges).additions < 1000 * 32
}

test "short moving windows don't get in the way of long ones" {
  short = List.filled_by(700, i => Range(20 * i, 20 * i + 100))
  long = List.filled_by(700, i => Range(20 * i, 20 * i + 50_000))
  apart = GrowingPlan(100_000, short).additions + GrowingPlan(100_000, long).additions
  expect GrowingPlan(100_000, short + long).additions <= apart
}
