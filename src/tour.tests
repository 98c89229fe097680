import random

fn path_length(points: [Point]) -> Int {
  var total = 0
  for i in 1..points.size { total += distance(points[i - 1], points[i]) }
  total
}

test "a path keeps its points and its ends, and never gets longer" (picks: List<(u8, u8)>) {
  side = each(4, 256)  // In the small square, many points are the same.
  points = picks.map(((x, y)) => Point { x: i32(Int(x) % side), y: i32(Int(y) % side) })
  path = shortened(points, [3, 2, 1][..each(0, 3)])
  expect path.sorted() == List.filled_by(points.size, place => u16(place))
  expect path.first() == path.min() and path.last() == path.max()
  expect path_length(path.map(number => points[number])) <= path_length(points)
}

test "longer chains find a shorter path" {
  var rng = random.new(1)
  points =
    List.filled_by(300, _ => Point { x: i32(rng.below(1 << 18)), y: i32(rng.below(1 << 18)) })
  plain = path_length(shortened(points, []).map(number => points[number]))
  expect plain < path_length(points) / 4
  expect path_length(shortened(points, [3, 2, 1]).map(number => points[number])) < plain
}
