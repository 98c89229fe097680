// Grows a summary of 4 MB, and works out from the memory in use how many copies of it are alive.

import mo { Range }
import random
import runtime
import tasks
import ./helpers/measuring { check }

const summary_bytes = 4 << 20
const item_count = 100_000
const range_bits = 7
const range_count = 1 << range_bits

fn bytes_free() -> Int {
  runtime.read(:memory_left) else panic("the task has a memory limit")
}

// The most copies that were alive beside the one being read.
fn most_waiting(ranges: [Range]) -> Int {
  alive = tasks.isolated(limits: tasks.Limits { memory: 1 << 30 }, () => {
    empty = List.filled(summary_bytes, u8(0))
    free = bytes_free()
    mo.answer_growing(
      List.filled(item_count, u8(1)),
      ranges,
      empty,
      add: (edit summary, item) => { summary[0] +%= item },
      read: _ => (free - bytes_free() + summary_bytes / 2) / summary_bytes,
    )
  })

  (alive.max() else 0) - 1
}

fn window_at(start: Int) -> Range { Range(start, start + item_count / 2) }

fn main() {
  var rng = random.new(1)
  scattered = List.filled_by(range_count, _ => {
    (a, b) = (rng.below(item_count + 1), rng.below(item_count + 1))
    Range(min(a, b), max(a, b))
  })

  // With ever wider gaps, each range forks off from all those before it.
  comb = List.filled_by(range_count, i => window_at(i * i))
  for (batch, ranges) in [("scattered", scattered), ("comb", comb)] {
    waiting = most_waiting(ranges)
    check(waiting <= range_bits, "{waiting} copies waited for {batch}")
  }

  // Pairs of pairs of ranges reach the limit, which also shows that the copies are being seen.
  pairs = List.filled_by(range_count, i => {
    var start = 0
    for bit in reverse 0..range_bits { start = 3 * start + ((i >> bit) & 1) }
    window_at(start)
  })

  waiting = most_waiting(pairs)
  check(waiting == range_bits, "{waiting} copies waited for pairs")
}
