// Why the search stays inside its lists, and ends.

part of tour

const longest_link = 2 * ((1 << nearest.coordinate_bits) - 1)

spec fn are_below(numbers: [u16], limit: Int) -> Bool {
  every number in numbers { number < limit }
}

// None of the first `count` flips moves an end of the path.
spec fn are_flips(flips: [Flip], count: Int, point_count: Int) -> Bool {
  0 <= count <= flips.size
    and every at in 0..count { 1 <= flips[at].low <= flips[at].high + 1 < point_count }
}

// A chain only goes on while closing it would save nothing, so its gain is at most one link's
// length. That's what stops it at a neighbor which stands for no point. One with no gain tries
// nothing.
spec fn Tour.can_extend(self, chain: Chain) -> Bool {
  size = @points.size
  0 <= chain.loose < size
    and 0 <= chain.flip_count <= @breadths.size
    and 0 <= chain.gain <= longest_link
    and -1 <= chain.anchor_place <= most_points
    and -1 <= chain.loose_place <= most_points
    and (chain.gain == 0 or (are_flips(@flips, chain.flip_count, size) and @is_gain_true(chain)))
}

spec fn Tour.is_gain_true(self, chain: Chain) -> Bool {
  require 0 <= chain.flip_count <= @flips.size

  tried = flipped(@path, @flips[..chain.flip_count])
  chain.is_on(@points, tried)
    and length(@points, tried)
        - link(@points, tried, chain.anchor_place, chain.loose_place)
        + chain.gain
      == length(@points, @path)
}

spec fn Chain.is_on(self, points: [Point], path: [u16]) -> Bool {
  path.size == points.size
    and @has_a_link(path.size)
    and path[@loose_place] == @loose
    and points.get(path[@anchor_place]) == @anchor
}

spec fn Chain.has_a_link(self, size: Int) -> Bool {
  0 <= @anchor_place < size
    and 0 <= @loose_place < size
    and (@anchor_place - @loose_place).abs() == 1
}

spec fn Chain.can_join(self, place: Int, size: Int) -> Bool {
  @has_a_link(size)
    and 0 <= place < size
    and 0 <= place + @anchor_place - @loose_place < size
    and (place - @loose_place).abs() > 1
}

// The chain's gain once its loose end has been joined to the point at `place`.
spec fn Chain.gain_at(self, place: Int, points: [Point], path: [u16]) -> Int {
  freed_place = place + @anchor_place - @loose_place
  @gain - link(points, path, @loose_place, place) + link(points, path, place, freed_place)
}

spec fn Chain.saves(self, saving: Int, place: Int, points: [Point], path: [u16]) -> Bool {
  freed_place = place + @anchor_place - @loose_place
  @gain > 0
    and @can_join(place, points.size)
    and saving == @gain_at(place, points, path) - link(points, path, @anchor_place, freed_place)
}

spec fn Chain.allows(self, choice: Choice, points: [Point], path: [u16]) -> Bool {
  place = choice.joined_place()
  @gain > 0
    and @can_join(place, points.size)
    and 0 < choice.gain() <= longest_link
    and choice.gain() == @gain_at(place, points, path)
    and choice.freed() < points.size
    and path.get(place + @anchor_place - @loose_place) is some(freed)
    and freed == choice.freed()
}

spec fn are_inverse(path: [u16], places: [u16]) -> Bool {
  path.size == places.size
    and (every place, point in path { point < places.size and places[point] == place })
    and every point, place in places { place < path.size and path[place] == point }
}

spec fn Flip.applied_to(self, path: [u16]) -> [u16] {
  opaque

  claim result.size == path.size
  claim every place, point in result {
    point == path[if @low <= place <= @high < path.size { @low + @high - place } else { place }]
  }

  if not (@low <= @high < path.size) { return path }
  path[..@low] + path[@low..@high + 1].reversed() + path[@high + 1..]
}

spec fn flipped(path: [u16], flips: [Flip]) -> [u16] {
  claim result.size == path.size

  last = flips.last() else return path
  last.applied_to(flipped(path, flips[..flips.size - 1]))
}

// The distance between the points at two places.
spec fn link(points: [Point], path: [u16], place: Int, other_place: Int) -> Int {
  claim 0 <= result <= longest_link

  one = path.get(place) else return 0
  other = path.get(other_place) else return 0
  if one < points.size and other < points.size { distance(points[one], points[other]) } else { 0 }
}

// The length of the links from place `start` to place `end`.
spec fn length_between(points: [Point], path: [u16], start: Int, end: Int) -> Int {
  decreases end - start
  claim result >= 0

  if end <= start {
    0
  } else {
    length_between(points, path, start, end - 1) + link(points, path, end - 1, end)
  }
}

spec fn length(points: [Point], path: [u16]) -> Int {
  length_between(points, path, 0, path.size - 1)
}

proof fn length_splits(points: [Point], path: [u16], start: Int, middle: Int, end: Int) {
  require start <= middle <= end
  decreases end - middle
  claim length_between(points, path, start, end)
    == length_between(points, path, start, middle) + length_between(points, path, middle, end)

  if middle < end { length_splits(points, path, start, middle, end - 1) }
}

proof fn same_stretch(points: [Point], a: [u16], b: [u16], start: Int, end: Int) {
  require 0 <= start <= end < a.size == b.size, every place in start..=end { a[place] == b[place] }
  decreases end - start
  claim length_between(points, a, start, end) == length_between(points, b, start, end)

  if start < end { same_stretch(points, a, b, start, end - 1) }
}

// The first `count` links of a flipped stretch were its last.
proof fn flipped_stretch(points: [Point], path: [u16], flip: Flip, count: Int) {
  require flip.high < path.size, 0 <= count <= flip.high - flip.low
  decreases count
  claim length_between(points, flip.applied_to(path), flip.low, flip.low + count)
    == length_between(points, path, flip.high - count, flip.high)

  if count > 0 {
    flipped_stretch(points, path, flip, count - 1)
    length_splits(points, path, flip.high - count, flip.high - count + 1, flip.high)
  }
}

// A flip swaps the two links at its ends for two others.
proof fn flip_relinks(points: [Point], path: [u16], flip: Flip) {
  require 1 <= flip.low <= flip.high < path.size - 1

  (low, high, after) = (Int(flip.low), Int(flip.high), flip.applied_to(path))
  claim length(points, after)
      + link(points, path, low - 1, low)
      + link(points, path, high, high + 1)
    == length(points, path) + link(points, path, low - 1, high) + link(points, path, low, high + 1)

  last = path.size - 1
  length_splits(points, path, 0, high + 1, last)
  length_splits(points, after, 0, high + 1, last)
  length_splits(points, path, 0, low, high)
  length_splits(points, after, 0, low, high)

  // The stretches on both sides are as they were, and the one between is as long as it was.
  same_stretch(points, path, after, 0, low - 1)
  same_stretch(points, path, after, high + 1, last)
  flipped_stretch(points, path, flip, high - low)
}

proof fn joining_relinks(chain: Chain, place: Int, points: [Point], path: [u16]) {
  require chain.is_on(points, path), chain.can_join(place, path.size), path.size <= most_points

  flip = chain.flip_to(place)
  after = flip.applied_to(path)
  freed_place = place + chain.anchor_place - chain.loose_place
  claim after[flip.moved(chain.anchor_place)] == path[chain.anchor_place]
  claim after[flip.moved(freed_place)] == path[freed_place]
  claim link(points, after, flip.moved(chain.anchor_place), flip.moved(freed_place))
    == link(points, path, chain.anchor_place, freed_place)
  claim length(points, after)
      - link(points, path, chain.anchor_place, freed_place)
      + chain.gain_at(place, points, path)
    == length(points, path) - link(points, path, chain.anchor_place, chain.loose_place) + chain.gain

  flip_relinks(points, path, flip)
}
