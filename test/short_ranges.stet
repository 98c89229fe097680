// Times most_common on many short ranges of many values. It has to number the list's values once,
// and beyond that it shouldn't cost much more than counting each slice from scratch.
//
// It compares CPU times on one core, so that other work on the machine doesn't count.

import cores
import mo { Common, Range }
import random
import ./helpers/measuring { Timer, check }

const item_count = 1_000_000
const range_count = 3_000_000
const most_times_slower = 5

fn from_scratch(slice: [Int]) -> Common<Int>? {
  var counts = Map<Int, Int>()
  for item in slice { counts.increment(item) }
  (value, count) = try counts.into_list().min_by(((item, times)) => (-times, item))
  Common { value, count }
}

fn check_batch(batch: Str, items: [Int], ranges: [Range]) {
  (_, numbering) = Timer.cpu.timed(() => mo.most_common(items, [Range(0, items.size)]))
  (expected, counting) =
    Timer.cpu.timed(() => ranges.map(range => from_scratch(items[range.start..range.end])))
  (answers, batched) = Timer.cpu.timed(() => mo.most_common(items, ranges))
  Console.print("{batch}: {batched}, against {numbering} to number and {counting} from scratch")
  check(answers == expected, "the answers for {batch}")
  check(batched <= (numbering + counting) * most_times_slower, "the time for {batch}")
}

fn range_from(start: Int, width: Int) -> Range { Range(start, min(start + width, item_count)) }

fn main() {
  cores.at_most(1)
  var rng = random.new(1)
  items = List.filled_by(item_count, _ => Int(rng.below(100 * item_count)))
  for width in [0, 1, 3, 20] {
    moving = List.filled_by(range_count, i => range_from(i % item_count, width))
    check_batch("{width} wide", items, moving)
  }

  // One long range makes a single cluster of them all, however short the rest are.
  for longest in [1, 10] {
    drawn =
      List.filled_by(range_count, _ => range_from(rng.below(item_count), rng.below(longest + 1)))
    check_batch("up to {longest} wide", items, drawn + [Range(0, item_count)])
  }
}
