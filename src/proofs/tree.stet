// What the proofs of a forest and its walk keep track of.

part of tree

spec fn span_of(spans: [Span], joins: [Join], node: Size) -> Span {
  spans.get(node) else (joins.get(node - spans.size)?.span else Span.empty_at(0))
}

// The indexes of the ranges in a node's tree.
spec fn leaves_of(spans: [Span], joins: [Join], node: Size) -> [Size] {
  if joins.get(node - spans.size) is some(join) { join.leaves } else { [node] }
}

spec fn is_join(spans: [Span], joins: [Join], node: Int, join: Join) -> Bool {
  lighter = leaves_of(spans, joins, join.lighter)
  heavier = leaves_of(spans, joins, join.heavier)
  join.lighter < node
    and join.heavier < node
    and span_of(spans, joins, join.lighter).contains(join.span)
    and span_of(spans, joins, join.heavier).contains(join.span)
    and join.leaves == lighter + heavier
    and 0 < lighter.size <= heavier.size
}

spec fn is_root(spans: [Span], joins: [Join], root: Root) -> Bool {
  root.node < spans.size + joins.size
    and root.span == span_of(spans, joins, root.node)
    and root.leaves == leaves_of(spans, joins, root.node)
    and root.range_count == root.leaves.size
    and 0 < root.range_count <= spans.size
}

// How many times a range is in these trees.
spec fn times_in(roots: [Root], index: Size) -> Int {
  claim result >= 0

  roots.sum(root => root.leaves.count_of(index))
}

// The same, leaving out a gap of stale roots.
spec fn times_beside(roots: [Root], gap_start: Int, gap_end: Int, index: Size) -> Int {
  require 0 <= gap_start <= gap_end <= roots.size

  times_in(roots[..gap_start], index) + times_in(roots[gap_end..], index)
}

spec fn Walk.is_sound_so_far(self, spans: [Span]) -> Bool {
  every step, visit in @visits {
    @order.get(step) is some(index)
      and spans.get(index) is some(stop)
      and is_visit(visit, saved_after(@visits, step), @forks, stop)
      and 1 << visit.saved.size <= spans.size
  }
}

spec fn times_under(forest: Forest, nodes: [Size], index: Size) -> Int {
  claim result >= 0

  nodes.sum(node => leaves_of(forest.spans, forest.joins, node).count_of(index))
}

// Each summary that's waiting has halved the number of ranges that a node can have.
spec fn fits_depth(forest: Forest, node: Size, depth: Int) -> Bool {
  size = leaves_of(forest.spans, forest.joins, node).size
  node < forest.spans.size + forest.joins.size
    and depth >= 0
    and size > 0
    and size << depth <= forest.spans.size
}

// The last of the nodes each have a summary saved, of a slice that's inside theirs.
spec fn are_waiting(forest: Forest, nodes: [Size], saved: [Span]) -> Bool {
  root_count = nodes.size - saved.size
  root_count >= 0 and every at, node in nodes {
    fits_depth(forest, node, max(at - root_count, 0))
      and (at < root_count
        or span_of(forest.spans, forest.joins, node).contains(saved[at - root_count]))
  }
}

proof fn no_more_than_the_batch(leaves: [Size], count: Size) {
  require every index: Size {
    leaves.count_of(index) <= range_list(0, count).count_of(index)
  }

  claim leaves.size <= count

  prove every j in 0..leaves.size { not leaves[..j].has(leaves[j]) }

  pigeonhole_in_range(leaves, index => index, 0, count)
}
