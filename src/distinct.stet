// Counts the different values in each range.

import ./ids { Numbering }
import ./sliding { Plan }

// How often each id is in the window.
type Tally { counts: List<Size>, distinct: Int }
  claim @distinct == @counts.count(count => count > 0)

fn Tally.new(id_count: Size) -> Tally { Tally { counts: List.filled(id_count, 0), distinct: 0 } }

fn Tally.add(edit self, id: u32) {
  @distinct += Int(@counts[id] == 0)
  @counts[id] += 1
}

fn Tally.remove(edit self, id: u32) {
  @counts[id] -= 1
  @distinct -= Int(@counts[id] == 0)
}

pub fn distinct_counts<Item: Key + Copy>(plan: Plan, items: [Item]) -> List<Int> {
  numbering = Numbering.of(items)
  plan.answer(
    numbering.ids,
    Tally(numbering.first_positions.size),
    (edit tally, id, _) => tally.add(id),
    (edit tally, id, _) => tally.remove(id),
    tally => tally.distinct,
  )
}
