// Finds the most common value in each range.

part proofs/common

import parallel
import ./frequent { BlockSize, Frequent }
import ./ids { Numbering, is_ascending }
import ./leader { Leader, is_beaten, is_leader, is_most_common }
import ./leading_ids { is_leading_id, leading_ids_of }
import ./range { Span }
import ./standing { Standing }

// A small block's Map fits in a core's own cache. Large blocks show up values that come less often.
const usual_block_sizes: List<BlockSize> = [1 << 14, 1 << 18]

// A value, and how many times it's in a range.
pub data Common<Item> { value: Item, count: Size }

// An empty slice has no most common value, and any other has one.
pub spec fn is_answer_for<Item: Key + Ordered>(answer: Common<Item>?, slice: [Item]) -> Bool {
  if answer is some(common) {
    is_most_common(common.value, common.count, slice)
  } else {
    slice.is_empty()
  }
}

pub fn most_common<Item: Key + Ordered + Copy>(
  items: [Item],
  spans: [Span],
) -> List<Common<Item>?> {
  require every span in spans { span.end <= items.size }
  claim never panics

  // A guard's proof only follows short claims, so the size has one of its own.
  claim result.size == spans.size
  claim every i, span in spans { is_answer_for(result[i], items[span.start..span.end]) }

  find_leaders(items, spans, usual_block_sizes).map(found => {
    found.map(leader => Common { value: items[leader.position], count: leader.count })
  })
}

// A survey takes a pass over the whole list, and seldom settles a range much shorter than a block.
fn is_worth_a_survey(spans: [Span], item_count: Size, block_size: BlockSize) -> Bool {
  spans.sum(span => i128(if span.size() >= block_size / 4 { span.size() } else { 0 })) > item_count
}

// Returns each range's leader, or none for an empty range. A window first slides over the frequent
// values, and only the ranges that those don't settle need all the items.
fn find_leaders<Item: Key + Ordered + Copy>(
  items: [Item],
  spans: [Span],
  block_sizes: [BlockSize],
) -> List<Leader?> {
  proved require every span in spans { span.end <= items.size }
  claim never panics
  claim result.size == spans.size
  claim are_right_so_far(result, items, spans, [])

  var leaders = List<Leader?>.filled(spans.size, none), unsettled = List<Size>()
  for index, span in spans {
    invariant every waiting in unsettled { waiting < index and spans[waiting].size() > 0 }

    if span.size() > 0 { unsettled.push(index) }
  }

  for block_size in block_sizes {
    // A survey settles some of the ranges, and leaves the rest for the next stage.
    invariant are_right_so_far(leaders, items, spans, unsettled)

    asked = unsettled.map(index => spans[index])
    if not is_worth_a_survey(asked, items.size, block_size) { continue }
    frequent = Frequent.of(items, block_size) else continue
    for place, verdict in frequent.verdicts(items, asked) {
      if verdict is :settled(leader) { leaders[unsettled[place]] = leader }
    }

    unsettled.retain(index => leaders[index] is none)
  }

  unsettled.sort_by_int(index => spans[index].start)
  clusters = clusters_of(spans, unsettled)

  // With parallel.map, an importer's release couldn't prove what the call requires.
  found = parallel.filled_by(clusters.size, number => clusters[number].leaders(items, spans))
  for number, cluster in clusters {
    for member, index in cluster.members {
      invariant are_right_so_far(leaders, items, spans, unsettled)
      invariant every earlier in clusters[..number] { are_settled(leaders, earlier.members) }
      invariant are_settled(leaders, cluster.members[..member])

      leaders[index] = found[number][member]
    }
  }

  leaders
}

// Some of a batch's ranges, and the stretch of the list that they cover, which no other overlaps.
data Cluster { members: [Size], span: Span }

// `by_start` has the indexes of the ranges to cluster, in order of their starts.
fn clusters_of(spans: [Span], by_start: [Size]) -> List<Cluster> {
  from by_start
  proved require are_by_start(spans, by_start)
  claim never panics

  // No range is left out, and each is inside its cluster's stretch.
  claim every index in by_start {
    any cluster in result { cluster.members.has(index) }
  }

  claim every cluster in result {
    cluster.covers(spans) and every index in cluster.members { by_start.has(index) }
  }

  claim every cluster in result { is_an_end(cluster.span.end, spans) }

  var clusters = List<Cluster>(), first = 0, end = 0
  for place, index in by_start {
    invariant 0 <= first <= place and (place < by_start.size or first == place)
    invariant every done in by_start[..first] {
      any cluster in clusters { cluster.members.has(done) }
    }

    invariant every cluster in clusters {
      cluster.covers(spans) and every member in cluster.members { by_start.has(member) }
    }

    invariant every done in by_start[..place] { spans[done].end <= end }
    invariant is_an_end(end, spans)
      and every cluster in clusters { is_an_end(cluster.span.end, spans) }

    end = max(end, spans[index].end)
    if by_start.get(place + 1) is some(next) and spans[next].start < end { continue }
    members = by_start[first..place + 1]
    clusters.push(Cluster { members, span: Span { start: spans[members[0]].start, end } })
    first = place + 1
  }

  clusters
}

// Finds its ranges' leaders among all the values.
fn Cluster.leaders<Item: Key + Ordered + Copy>(self, items: [Item], spans: [Span]) -> List<Leader> {
  proved require @span.end <= items.size
  proved require @covers(spans) and every index in @members { spans[index].size() > 0 }
  claim never panics
  claim result.size == @members.size
  claim every member, index in @members { is_leader(result[member], items, spans[index]) }

  offset = @span.start
  stretch = items[offset..@span.end]
  var numbering = Numbering.of(stretch)
  positions = numbering.sort(stretch)
  within = @members.map(index => Span {
    start: spans[index].start - offset,
    end: spans[index].end - offset,
  })

  by_id = leading_ids_of(numbering, within)
  prove every member, index in @members {
    by_id[member].id < positions.size
      and is_leader(
        Leader { position: offset + positions[by_id[member].id], count: by_id[member].count },
        items,
        spans[index],
      )
  } by {
    leading_id_leads(numbering.ids, stretch, positions, within[member], by_id[member])
  }

  by_id.map(leading => Leader { position: offset + positions[leading.id], count: leading.count })
}
