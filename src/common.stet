// Finds the most common value in each range.

import ./ids { Numbering }
import ./leaders { Leader, leaders_of }
import ./range { Span }

// A value, and how many times it's in a range.
pub data Common<Item> { value: Item, count: Size }

pub fn most_common<Item: Key + Ordered + Copy>(
  items: [Item],
  spans: [Span],
) -> List<Common<Item>?> {
  claim result.size == spans.size

  among_all(items, spans).map(leader => {
    if leader.count == 0 {
      none
    } else {
      Common { value: items[leader.index], count: leader.count }
    }
  })
}

// Returns each range's leader by its position.
fn among_all<Item: Key + Ordered + Copy>(items: [Item], spans: [Span]) -> List<Leader> {
  var numbering = Numbering.of(items)
  positions = numbering.sort(items)
  var leaders = leaders_of(numbering, spans)
  for edit leader in leaders {
    if leader.count > 0 { leader.index = positions[leader.index] }
  }

  leaders
}
