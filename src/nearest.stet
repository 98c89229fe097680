// Finds the points that are nearest to each of a few thousand.

// A distance and a point's number share 32 bits, so that one comparison orders them.
pub const number_bits = 13
pub const coordinate_bits = 18
pub const most_points = 1 << number_bits

pub type Coordinate = i32 where 0 <= it < 1 << coordinate_bits
pub data Point { x: Coordinate, y: Coordinate }

pub fn distance(a: Point, b: Point) -> Int { (Int(a.x) - b.x).abs() + (Int(a.y) - b.y).abs() }

pub type Neighbor { packed: u32 }

pub fn Neighbor.number(self) -> Int { Int(@packed) % most_points }
pub fn Neighbor.distance(self) -> Int { Int(@packed) / most_points }

// It's one of the points, at its true distance, or stands for none and is further than any can be.
pub spec fn Neighbor.is_seen_from(self, from: Point, points: [Point]) -> Bool {
  @packed == u32.max_value()
    or (points.get(@number()) is some(point) and @distance() == distance(from, point))
}

pub const neighbor_count = 6

// Nearest first. If there are too few points, the rest are further away than any point can be.
pub type Neighbors = [Neighbor; neighbor_count]

// This many consecutive points look for their neighbors side by side.
const lanes = 16

data Bounds { left: Coordinate, right: Coordinate, low: Coordinate, high: Coordinate }

fn Bounds.around(points: [Point]) -> Bounds {
  var bounds = Bounds { left: points[0].x, right: points[0].x, low: points[0].y, high: points[0].y }
  for point in points {
    (bounds.left, bounds.right) = (min(bounds.left, point.x), max(bounds.right, point.x))
    (bounds.low, bounds.high) = (min(bounds.low, point.y), max(bounds.high, point.y))
  }

  bounds
}

fn Bounds.gap(self, other: Bounds) -> Int {
  across = max(@left - other.right, other.left - @right)
  up = max(@low - other.high, other.low - @high)
  max(across, 0) + max(up, 0)
}

// The search for one group's neighbors. `best[rank][lane]` is a packed Neighbor.
type Search {
  xs: [Coordinate; lanes],
  ys: [Coordinate; lanes],
  // A point's nearest is itself, so there's one more rank than is wanted.
  best: [[u32; lanes]; neighbor_count + 1],
}

spec fn Search.are_true(self, row: [u32; lanes], points: [Point]) -> Bool {
  every lane, packed in row {
    Neighbor { packed }.is_seen_from(Point { x: @xs[lane], y: @ys[lane] }, points)
  }
}

spec fn Search.is_true(self, points: [Point]) -> Bool {
  every row in @best { @are_true(row, points) }
}

inline fn Search.offer(edit self, points: [Point], group: Size) {
  require points.size <= most_points
  proved require @is_true(points)
  claim @is_true(points) and @xs == old @xs and @ys == old @ys

  for number in group * lanes..min((group + 1) * lanes, points.size) {
    point = points[number]
    var offered = [u32.max_value(); lanes]
    for lane in 0..lanes {
      apart = (@xs[lane] - point.x).abs() + (@ys[lane] - point.y).abs()
      offered[lane] = (u32(apart) << number_bits) | u32(number)
    }

    for rank in 0..neighbor_count + 1 {
      invariant @is_true(points) and @are_true(offered, points)

      for lane in 0..lanes {
        held = @best[rank][lane]
        @best[rank][lane] = min(held, offered[lane])
        offered[lane] = max(held, offered[lane])
      }
    }
  }
}

// No point that's further than this from the whole group can be a neighbor of any of it.
inline fn Search.reach(self) -> Int {
  var furthest: u32 = 0
  for lane in 0..lanes { furthest = max(furthest, @best[neighbor_count][lane]) }
  Neighbor { packed: furthest }.distance()
}

spec fn Search.is_for(self, members: [Point]) -> Bool {
  members.size <= lanes
    and every lane, member in members { @xs[lane] == member.x and @ys[lane] == member.y }
}

pub spec fn are_neighbors(found: [Neighbors], points: [Point]) -> Bool {
  found.size <= points.size and every number, neighbors in found {
    every neighbor in neighbors { neighbor.is_seen_from(points[number], points) }
  }
}

// It's fast if points that are near in the list are near on the plane.
pub simd fn neighbors_of(points: [Point]) -> List<Neighbors> {
  require points.size <= most_points
  claim never panics
  claim terminates
  claim result.size == points.size and are_neighbors(result, points)

  groups = points.chunks(lanes).map(group => Bounds.around(group))
  prove groups.size == points.chunks(lanes).remaining().size
  var found = List<Neighbors>()
  found.reserve(points.size)
  for group, bounds in groups {
    invariant found.size == min(group * lanes, points.size) and are_neighbors(found, points)

    members = points.chunk_up_to(group, lanes)
    var search = Search {
      xs: [0; lanes],
      ys: [0; lanes],
      best: [[u32.max_value(); lanes]; neighbor_count + 1],
    }

    for lane in 0..lanes {
      member = members[min(lane, members.size - 1)]
      (search.xs[lane], search.ys[lane]) = (member.x, member.y)
    }

    search.offer(points, group)
    var reach = search.reach()
    for other, other_bounds in groups {
      invariant search.is_true(points) and search.is_for(members)

      if bounds.gap(other_bounds) < reach and other != group {
        search.offer(points, other)
        reach = search.reach()
      }
    }

    for lane in 0..members.size {
      invariant found.size == group * lanes + lane and are_neighbors(found, points)

      var neighbors = [Neighbor { packed: 0 }; neighbor_count]
      for rank in 0..neighbor_count { neighbors[rank].packed = search.best[rank + 1][lane] }
      found.push(neighbors)
    }
  }

  found
}
