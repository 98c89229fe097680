// Finds the most common value in each range.
//
// A window moves far more often than it's read. So instead of a heap, this has a tally whose moves
// take constant time, and whose reads look at about sqrt(v) groups of the list's v values.

import ./ids { Numbering }
import ./sliding { Plan }

// A value, and how many times it's in a range.
pub data Common<Item> { value: Item, count: Size }

// Consecutive ids form groups, and each group has a run of `levels`. The level at offset c in a run
// is the number of that group's ids that are in the window more than c times. So a run never rises,
// and the number of its levels that aren't 0 is the group's highest count.
type Tally {
  group_size: Size,
  levels: List<u32>,
  // Where each group's run starts, and then where the last one ends.
  run_starts: List<Size>,
  // For each id, the start of its group's run plus its count, which is the level that it raises
  // next.
  cursors: List<Size>,
}

fn Tally.new(numbering: Numbering) -> Tally {
  var totals = List.filled(numbering.id_count, 0)
  for id in numbering.ids { totals[id] += 1 }

  // No id is in the window more often than in the list, so all the runs are no longer than the
  // list.
  group_size = totals.size.isqrt() + 1
  var levels = List<u32>(), run_starts: List<Size> = [0]
  for group in totals.chunks(group_size) {
    levels.grow_by(group.max() else panic("a chunk is never empty"), 0)
    run_starts.push(levels.size)
  }

  cursors = List.filled_by(totals.size, id => run_starts[id / group_size])
  Tally { group_size, levels, run_starts, cursors }
}

fn Tally.add(edit self, id: u32) {
  @levels[@cursors[id]] += 1
  @cursors[id] += 1
}

fn Tally.remove(edit self, id: u32) {
  @cursors[id] -= 1
  @levels[@cursors[id]] -= 1
}

// Returns the smallest id with the highest count, or none if the window is empty.
fn Tally.leader(self) -> Common<Size>? {
  var count: Size = 0, leading_group = 0
  for group in 0..@run_starts.size - 1 {
    run = @levels[@run_starts[group]..@run_starts[group + 1]]
    if count < run.size and run[count] > 0 {
      count = run.partition_point(level => level > 0)
      leading_group = group
    }
  }

  if count == 0 { return none }
  first_id = leading_group * @group_size
  offset = @cursors[first_id..].find(@run_starts[leading_group] + count)
    else panic("no id has its group's highest count")
  Common { value: first_id + offset, count }
}

pub fn most_common<Item: Key + Ordered + Copy>(plan: Plan, items: [Item]) -> List<Common<Item>?> {
  var numbering = Numbering.of(items)
  positions = numbering.sort(items)
  leaders = plan.answer(
    numbering.ids,
    Tally(numbering),
    (edit tally, id, _) => tally.add(id),
    (edit tally, id, _) => tally.remove(id),
    Tally.leader,
  )

  leaders.map(leader => leader.map(found => Common {
    value: items[positions[found.value]],
    count: found.count,
  }))
}
