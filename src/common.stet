// Finds the most common value in each range.

import parallel
import ./frequent { BlockSize, Frequent }
import ./ids { Numbering }
import ./leaders { Leader, leaders_of, nobody }
import ./range { Span }

// A small block's Map fits in a core's own cache. Large blocks show up values that come less often.
const usual_block_sizes: List<BlockSize> = [1 << 14, 1 << 18]

// A value, and how many times it's in a range.
pub data Common<Item> { value: Item, count: Size }

pub fn most_common<Item: Key + Ordered + Copy>(
  items: [Item],
  spans: [Span],
) -> List<Common<Item>?> {
  claim result.size == spans.size

  find_leaders(items, spans, usual_block_sizes).map(leader => {
    if leader.count == 0 {
      none
    } else {
      Common { value: items[leader.index], count: leader.count }
    }
  })
}

// A survey takes a pass over the whole list, and seldom settles a range much shorter than a block.
fn is_worth_a_survey(spans: [Span], item_count: Size, block_size: BlockSize) -> Bool {
  spans.sum(span => i128(if span.size() >= block_size / 4 { span.size() } else { 0 })) > item_count
}

// Returns each range's leader by its position. A window first slides over the frequent values, and
// only the ranges that those don't settle need all the items.
fn find_leaders<Item: Key + Ordered + Copy>(
  items: [Item],
  spans: [Span],
  block_sizes: [BlockSize],
) -> List<Leader> {
  claim result.size == spans.size

  var leaders = List.filled(spans.size, nobody), unsettled = List<Size>()
  for index, span in spans {
    if span.size() > 0 { unsettled.push(index) }
  }

  for block_size in block_sizes {
    asked = unsettled.map(index => spans[index])
    if not is_worth_a_survey(asked, items.size, block_size) { continue }
    frequent = Frequent.of(items, block_size) else continue
    for place, leader in frequent.sure_leaders(asked) { leaders[unsettled[place]] = leader }
    unsettled.retain(index => leaders[index].count == 0)
  }

  unsettled.sort_by_int(index => spans[index].start)
  clusters = clusters_of(spans, unsettled)
  found = parallel.map(clusters, cluster => cluster.leaders(items, spans))
  for number, cluster in clusters {
    for member, index in cluster.members { leaders[index] = found[number][member] }
  }

  leaders
}

// Some of a batch's ranges, and the stretch of the list that they cover, which no other overlaps.
data Cluster { members: [Size], span: Span }

// `by_start` has the indexes of the ranges to cluster, in order of their starts.
fn clusters_of(spans: [Span], by_start: [Size]) -> List<Cluster> {
  from by_start

  var clusters = List<Cluster>(), first = 0, end = 0
  for place, index in by_start {
    end = max(end, spans[index].end)
    if by_start.get(place + 1) is some(next) and spans[next].start < end { continue }
    members = by_start[first..place + 1]
    clusters.push(Cluster { members, span: Span { start: spans[members[0]].start, end } })
    first = place + 1
  }

  clusters
}

// Finds its ranges' leaders among all the values, and returns them by their positions.
fn Cluster.leaders<Item: Key + Ordered + Copy>(self, items: [Item], spans: [Span]) -> List<Leader> {
  offset = @span.start
  stretch = items[offset..@span.end]
  var numbering = Numbering.of(stretch)
  positions = numbering.sort(stretch)
  within = @members.map(index => Span {
    start: spans[index].start - offset,
    end: spans[index].end - offset,
  })

  leaders_of(numbering, within)
    .map(leader => Leader { ..leader, index: offset + positions[leader.index] })
}
