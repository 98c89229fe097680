// Arranges a batch as trees, in which each range grows out of a smaller one or out of a part that
// several share. This is Rao, Sadayappan, Hwang and Shor's rule for a Steiner arborescence: keep
// joining the two trees whose roots overlap most, under a new root that is their overlap.

part proofs/tree

import ./order { visits_all }
import ./range { Span }
import ./window { overlap }

// What's saved for later ranges during one range's visit.
pub data Visit {
  // A copy of the summary is saved at each of `forks[first_fork..end_fork]`, on the way there.
  first_fork: Size,
  end_fork: Size,
  // Whether the range's own summary is saved too.
  is_kept: Bool,
  // The slices whose summaries are waiting afterward.
  saved: ProofOnly<List<Span>>,
}

// A walk through the trees, with a visit for each range in `order`. A visit starts from the summary
// that was saved last and not yet used, or from an empty one if there's none.
pub data Walk { order: List<Size>, visits: List<Visit>, forks: List<Span> }

// The slices whose summaries are waiting once the first `count` visits have been made.
pub spec fn saved_after(visits: [Visit], count: Int) -> [Span] {
  visits.get(count - 1)?.saved else []
}

pub spec fn without_last(saved: [Span]) -> [Span] { saved[..max(saved.size - 1, 0)] }

// A summary can get from the one that was saved last, through these forks, to `to` by growing
// alone.
pub spec fn only_grows(saved: [Span], forks: [Span], to: Span) -> Bool {
  (saved.is_empty() or to.contains(saved[saved.size - 1])) and every i, fork in forks {
    to.contains(fork)
      and if i > 0 {
        fork.contains(forks[i - 1])
      } else {
        saved.is_empty() or fork.contains(saved[saved.size - 1])
      }
  }
}

pub spec fn is_visit(visit: Visit, saved: [Span], forks: [Span], stop: Span) -> Bool {
  if not (visit.first_fork <= visit.end_fork <= forks.size) { return false }
  passed = forks[visit.first_fork..visit.end_fork]
  only_grows(saved, passed, stop)
    and visit.saved == without_last(saved) + passed + if visit.is_kept { [stop] } else { [] }
}

// Each visit only grows, at most log2(q) summaries are ever waiting, and none is left unused.
pub spec fn is_walk(stops: [Span], visits: [Visit], forks: [Span]) -> Bool {
  visits.size == stops.size
    and saved_after(visits, visits.size).is_empty()
    and every step, visit in visits {
      is_visit(visit, saved_after(visits, step), forks, stops[step])
        and 1 << visit.saved.size <= stops.size
    }
}

// The nodes are numbered with the batch's ranges first, and then the joins. `lighter` is the side
// with fewer ranges. It's walked first, so at most log2(q) summaries are ever waiting.
// `leaves` has the indexes of the ranges in a node's tree.
data Join { span: Span, lighter: Size, heavier: Size, leaves: ProofOnly<List<Size>> }

data Root { span: Span, node: Size, range_count: Size, leaves: ProofOnly<List<Size>> }

// `roots` is in order of their starts, so the best to join are side by side.
type Forest { spans: [Span], joins: List<Join> = [], roots: List<Root> = [] }
  claim every number, join in @joins { is_join(@spans, @joins, @spans.size + number, join) }
  claim every root in @roots { is_root(@spans, @joins, root) }
  claim every method { @spans == old @spans }

// Adds each of these ranges as a tree of its own.
fn Forest.plant(edit self, edit indexes: [Size]) {
  proved require every index in indexes { index < @spans.size }
  claim never panics
  claim terminates
  claim is_permutation(indexes, old indexes)
  claim every any_index: Size {
    times_in(@roots, any_index)
      == times_in(old @roots, any_index) + (old indexes).count_of(any_index)
  }

  indexes.sort_by_int(index => @spans[index].start)
  var unmoved = @roots.size
  blank = Root { span: Span.empty_at(0), node: 0, range_count: 0, leaves: proof_only([]) }
  @roots.grow_by(indexes.size, blank)
  for earlier, index in reverse indexes {
    invariant 0 <= unmoved <= old @roots.size and @roots.size == old @roots.size + indexes.size
    invariant every at, root in @roots {
      unmoved <= at < unmoved + earlier or is_root(@spans, @joins, root)
    }

    invariant every any_index: Size {
      times_beside(@roots, unmoved, unmoved + earlier, any_index)
        == times_in(old @roots, any_index) + indexes[earlier..].count_of(any_index)
    }

    span = @spans[index]
    while unmoved > 0 and @roots[unmoved - 1].span.start > span.start {
      invariant 0 <= unmoved <= old @roots.size and @roots.size == old @roots.size + indexes.size
      invariant every at, root in @roots {
        unmoved <= at <= unmoved + earlier or is_root(@spans, @joins, root)
      }

      invariant every any_index: Size {
        times_beside(@roots, unmoved, unmoved + earlier + 1, any_index)
          == times_in(old @roots, any_index) + indexes[earlier + 1..].count_of(any_index)
      }

      @roots[unmoved + earlier] = @roots[unmoved - 1]
      unmoved -= 1
    }

    spec (below, above) = (@roots[..unmoved], @roots[unmoved + earlier + 1..])
    @roots[unmoved + earlier] = Root {
      span,
      node: index,
      range_count: 1,
      leaves: proof_only([index]),
    }

    prove @roots[..unmoved] == below
      and @roots[unmoved + earlier..] == [@roots[unmoved + earlier]] + above
    prove indexes[earlier..] == [index] + indexes[earlier + 1..]
  }
}

fn Forest.join(edit self, a: Root, b: Root) -> Root {
  proved require is_root(@spans, @joins, a) and is_root(@spans, @joins, b)
  proved require overlap(a.span, b.span) > 0 and a.range_count + b.range_count <= @spans.size
  claim never panics
  claim terminates
  claim result.range_count == a.range_count + b.range_count
  claim @roots == old @roots and is_root(@spans, @joins, result)
  claim result.leaves == a.leaves + b.leaves or result.leaves == b.leaves + a.leaves

  span = Span { start: max(a.span.start, b.span.start), end: min(a.span.end, b.span.end) }
  is_a_lighter = (a.range_count, a.span.size()) <= (b.range_count, b.span.size())
  (lighter, heavier) = if is_a_lighter { (a.node, b.node) } else { (b.node, a.node) }
  leaves: ProofOnly<List<Size>> =
    proof_only(if is_a_lighter { a.leaves + b.leaves } else { b.leaves + a.leaves })
  @joins.push(Join { span, lighter, heavier, leaves })
  Root {
    span,
    node: @spans.size + @joins.size - 1,
    range_count: a.range_count + b.range_count,
    leaves,
  }
}

// Joins the neighbors that share at least `least` items, unless one of them has a better match.
fn Forest.join_neighbors(edit self, least: Int) {
  proved require least > 0 and every index: Size {
    times_in(@roots, index) <= range_list(0, @spans.size).count_of(index)
  }

  claim never panics
  claim terminates
  claim every index: Size { times_in(@roots, index) == times_in(old @roots, index) }

  // The roots before `kept` have been passed, and those from `next` on are still to come.
  var kept = 0, next = 0
  loop {
    decreases (kept + @roots.size - next, @roots.size - next)
    invariant 0 <= kept <= next <= @roots.size
    invariant every index: Size {
      times_beside(@roots, kept, next, index) == times_in(old @roots, index)
    }

    if kept >= 2 {
      (a, b) = (@roots[kept - 2], @roots[kept - 1])
      shared = overlap(a.span, b.span)
      if shared >= least and (next == @roots.size or shared >= overlap(b.span, @roots[next].span)) {
        spec (below, above) = (@roots[..kept - 2], @roots[next..])
        prove @roots[..kept] == below + [a, b]
        prove every index: Size {
          times_beside(@roots, kept, next, index)
            == times_in(below, index)
              + (a.leaves + b.leaves).count_of(index)
              + times_in(above, index)
        }

        proof no_more_than_the_batch(a.leaves + b.leaves, @spans.size)
        (kept, next) = (kept - 2, next - 1)
        @roots[next] = @join(a, b)
        prove @roots[..kept] == below and @roots[next..] == [@roots[next]] + above
        continue
      }
    }

    if next == @roots.size { break }
    @roots[kept] = @roots[next]
    (kept, next) = (kept + 1, next + 1)
  }

  @roots.truncate(kept)
}

// No overlap is longer than its ranges, so they're added from the longest down, a band at a time.
//
// Each band takes a pass over the roots, so the more of those there are, the more ranges it may
// have. But their lengths have to be close, since a short one keeps its longer neighbors apart.
fn Forest.new(spans: [Span]) -> Forest {
  claim never panics
  claim terminates
  claim result.spans == spans
  claim every index: Size {
    times_in(result.roots, index) == range_list(0, spans.size).count_of(index)
  }

  var longest_first = List.filled_by(spans.size, index => Size(index))
  longest_first.sort_by_int(index => -spans[index].size())

  var forest = Forest { spans }, planted = 0
  forest.joins.reserve(spans.size)
  while planted < spans.size {
    decreases spans.size - planted
    invariant 0 <= planted <= spans.size and forest.spans == spans
    invariant is_permutation(longest_first, range_list(0, spans.size))
    invariant every index: Size {
      times_in(forest.roots, index) == longest_first[..planted].count_of(index)
    }

    longest = spans[longest_first[planted]].size()
    shortest = longest - longest / spans.size.isqrt() - 16
    candidates = longest_first[planted..].first_items(1 + forest.roots.size / 4)
    end = planted + candidates.partition_point(index => spans[index].size() >= shortest)
    prove end > planted
    forest.plant(edit longest_first[planted..end])
    prove every index in longest_first { index < spans.size }
    next_size = longest_first.get(end).map(index => spans[index].size()) else 0
    prove every index: Size {
      longest_first[..end].count_of(index) <= longest_first.count_of(index)
    }

    forest.join_neighbors(max(next_size, 1))
    planted = end
  }

  forest
}

pub fn Walk.new(spans: [Span]) -> Walk {
  claim never panics
  claim terminates
  claim visits_all(result.order, spans.size)
  claim is_walk(result.order.map(index => spans[index]), result.visits, result.forks)

  forest = Forest(spans)
  var walk = Walk { order: [], visits: [], forks: [] }
  walk.order.reserve(spans.size)
  walk.visits.reserve(spans.size)
  var waiting = forest.roots.map(root => root.node)
  waiting.reverse()
  prove every index: Size {
    times_under(forest, waiting, index) == times_in(forest.roots, index)
  }

  while waiting.pop() is some(top) {
    decreases spans.size - walk.order.size
    invariant every index: Size {
      walk.order.count_of(index) + times_under(forest, waiting, index)
        == times_in(forest.roots, index)
    }

    invariant walk.visits.size == walk.order.size
    invariant are_waiting(forest, waiting, saved_after(walk.visits, walk.visits.size))
    invariant walk.is_sound_so_far(spans)

    prove every index: Size { walk.order.count_of(index) <= times_in(forest.roots, index) }
    proof no_more_than_the_batch(walk.order, spans.size)
    spec saved = saved_after(walk.visits, walk.visits.size)
    spec earlier_forks = walk.forks
    first_fork = walk.forks.size
    var node = top
    while node >= spans.size {
      decreases node
      invariant walk.forks.size >= first_fork and walk.forks[..first_fork] == earlier_forks
      invariant every index: Size {
        walk.order.count_of(index)
            + times_under(forest, waiting, index)
            + leaves_of(spans, forest.joins, node).count_of(index)
          == times_in(forest.roots, index)
      }

      invariant are_waiting(forest, waiting, without_last(saved) + walk.forks[first_fork..])
      invariant fits_depth(forest, node, without_last(saved).size + walk.forks.size - first_fork)
      invariant only_grows(saved, walk.forks[first_fork..], span_of(spans, forest.joins, node))

      prove node - spans.size < forest.joins.size
      join = forest.joins[node - spans.size]
      walk.forks.push(join.span)
      waiting.push(join.heavier)
      node = join.lighter
    }

    // A fork at the range itself needs no copy.
    now_saved: ProofOnly<List<Span>> = proof_only(without_last(saved) + walk.forks[first_fork..])
    is_kept = walk.forks[first_fork..].last() == spans[node]
    if is_kept { walk.forks.pop() }
    visit = Visit { first_fork, end_fork: walk.forks.size, is_kept, saved: now_saved }
    prove is_visit(visit, saved, walk.forks, spans[node])
    prove walk.forks[..first_fork] == earlier_forks
    walk.order.push(node)
    walk.visits.push(visit)
    prove every index: Size { walk.order.count_of(index) <= times_in(forest.roots, index) }
    proof no_more_than_the_batch(walk.order, spans.size)
  }

  prove is_permutation(walk.order, range_list(0, spans.size))
  walk
}
