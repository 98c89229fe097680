import mo { BadRange, Common, Range }
import random
import /src/helpers { ranges_from, scattered_ranges, slices_of }

// With so few values, most slices have repeats and ties.
type Small = Int where -3 <= it <= 3

fn random_items(count: Size, value_count: Int) -> List<Int> {
  var rng = random.new(2)
  List.filled_by(count, _ => rng.below(value_count))
}

fn plain_most_common(slice: [Int]) -> Common<Int>? {
  counted = slice.map(value => Common { value, count: slice.count(item => item == value) })
  try counted.min_by(entry => (-entry.count, entry.value))
}

fn check_batch(items: [Int], ranges: [Range]) {
  slices = slices_of(items, ranges)
  expect mo.distinct_counts(items, ranges) == slices.map(slice => Set.of(slice).size)
  expect mo.most_common(items, ranges) == slices.map(slice => plain_most_common(slice))
}

test "the answers equal those from scratch" (items: List<Small>, picks: List<(u8, u8)>) {
  check_batch(items.map(item => Int(item)), ranges_from(picks, items.size))
}

test "they do in a larger batch too, with few values or many" {
  check_batch(random_items(200, each(1, 2, 17, 64, 10_000)), scattered_ranges(60, 200))
}

test "visitors may be owned or borrowed text" {
  borrowed = "ann bo ann cy bo".words().list()
  owned: List<Text> = ["ann", "bo", "ann", "cy", "bo"]
  ranges = [Range(0, 5), Range(0, 3), Range(2, 2)]
  expect mo.distinct_counts(borrowed, ranges) == [3, 2, 0]
  expect mo.distinct_counts(owned, ranges) == [3, 2, 0]
  expect mo.most_common(borrowed, ranges)[0]?.value == "ann"
  expect mo.most_common(owned, ranges)[0]?.value == "ann"
}

test "a tie goes to the smallest value, and an empty range has no most common one" {
  expect mo.most_common([9, 4, 9, 4, 1], [Range(0, 5), Range(0, 3), Range(5, 5)])
    == [Common { value: 4, count: 2 }, Common { value: 9, count: 2 }, none]
}

test "a bad range is refused" {
  expect mo.distinct_counts([1], [Range(0, 2)]) fails BadRange { index: 0, .. }
  expect mo.most_common([1], [Range(-1, 1)]) fails BadRange { index: 0, .. }
}
