// Arranges a batch as trees, in which each range grows out of a smaller one or out of a part that
// several share. This is Rao, Sadayappan, Hwang and Shor's rule for a Steiner arborescence: keep
// joining the two trees whose roots overlap most, under a new root that is their overlap.

import ./range { Span }
import ./window { overlap }

// What's saved for later ranges during one range's visit.
pub data Visit {
  // A copy of the summary is saved at each of `forks[first_fork..end_fork]`, on the way there.
  first_fork: Size,
  end_fork: Size,
  // Whether the range's own summary is saved too.
  is_kept: Bool,
}

// A walk through the trees, with a visit for each range in `order`. A visit starts from the summary
// that was saved last and not yet used, or from an empty one if there's none.
pub data Walk { order: List<Size>, visits: List<Visit>, forks: List<Span> }

// The nodes are numbered with the batch's ranges first, and then the joins. `lighter` is the side
// with fewer ranges. It's walked first, so at most log2(q) summaries are ever waiting.
data Join { span: Span, lighter: Size, heavier: Size }

data Root { span: Span, node: Size, range_count: Size }

// `roots` is in order of their starts, so the best to join are side by side.
type Forest { spans: [Span], joins: List<Join> = [], roots: List<Root> = [] }

// Adds each of these ranges as a tree of its own.
fn Forest.plant(edit self, edit indexes: [Size]) {
  indexes.sort_by_int(index => @spans[index].start)
  var unmoved = @roots.size
  @roots.grow_by(indexes.size, Root { span: Span.empty_at(0), node: 0, range_count: 0 })
  for earlier, index in reverse indexes {
    span = @spans[index]
    while unmoved > 0 and @roots[unmoved - 1].span.start > span.start {
      @roots[unmoved + earlier] = @roots[unmoved - 1]
      unmoved -= 1
    }

    @roots[unmoved + earlier] = Root { span, node: index, range_count: 1 }
  }
}

fn Forest.join(edit self, a: Root, b: Root) -> Root {
  span = Span { start: max(a.span.start, b.span.start), end: min(a.span.end, b.span.end) }
  is_a_lighter = (a.range_count, a.span.size()) <= (b.range_count, b.span.size())
  (lighter, heavier) = if is_a_lighter { (a.node, b.node) } else { (b.node, a.node) }
  @joins.push(Join { span, lighter, heavier })
  Root { span, node: @spans.size + @joins.size - 1, range_count: a.range_count + b.range_count }
}

// Joins the neighbors that share at least `least` items, unless one of them has a better match.
fn Forest.join_neighbors(edit self, least: Int) {
  // The roots before `kept` have been passed, and those from `next` on are still to come.
  var kept = 0, next = 0
  loop {
    if kept >= 2 {
      (a, b) = (@roots[kept - 2], @roots[kept - 1])
      shared = overlap(a.span, b.span)
      if shared >= least and (next == @roots.size or shared >= overlap(b.span, @roots[next].span)) {
        (kept, next) = (kept - 2, next - 1)
        @roots[next] = @join(a, b)
        continue
      }
    }

    if next == @roots.size { break }
    @roots[kept] = @roots[next]
    (kept, next) = (kept + 1, next + 1)
  }

  @roots.truncate(kept)
}

// No overlap is longer than its ranges, so they're added from the longest down, a band at a time.
//
// Each band takes a pass over the roots, so the more of those there are, the more ranges it may
// have. But their lengths have to be close, since a short one keeps its longer neighbors apart.
fn Forest.new(spans: [Span]) -> Forest {
  var longest_first = List.filled_by(spans.size, index => Size(index))
  longest_first.sort_by_int(index => -spans[index].size())

  var forest = Forest { spans }, planted = 0
  forest.joins.reserve(spans.size)
  while planted < spans.size {
    longest = spans[longest_first[planted]].size()
    shortest = longest - longest / spans.size.isqrt() - 16
    candidates = longest_first[planted..].first_items(1 + forest.roots.size / 4)
    end = planted + candidates.partition_point(index => spans[index].size() >= shortest)
    forest.plant(edit longest_first[planted..end])
    next_size = longest_first.get(end).map(index => spans[index].size()) else 0
    forest.join_neighbors(max(next_size, 1))
    planted = end
  }

  forest
}

pub fn Walk.new(spans: [Span]) -> Walk {
  forest = Forest(spans)
  var walk = Walk { order: [], visits: [], forks: [] }
  walk.order.reserve(spans.size)
  walk.visits.reserve(spans.size)
  var waiting = forest.roots.map(root => root.node)
  waiting.reverse()
  while waiting.pop() is some(top) {
    first_fork = walk.forks.size
    var node = top
    while node >= spans.size {
      join = forest.joins[node - spans.size]
      walk.forks.push(join.span)
      waiting.push(join.heavier)
      node = join.lighter
    }

    // A fork at the range itself needs no copy.
    is_kept = walk.forks[first_fork..].last() == spans[node]
    if is_kept { walk.forks.pop() }
    walk.order.push(node)
    walk.visits.push(Visit { first_fork, end_fork: walk.forks.size, is_kept })
  }

  walk
}
