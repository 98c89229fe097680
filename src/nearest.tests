test "a point's neighbors are the nearest there are" (picks: List<(u8, u8)>) {
  points = picks.map(((x, y)) => Point { x: i32(x) * 1028, y: i32(y) * 1028 })
  for number, neighbors in neighbors_of(points) {
    distances = points.map(other => distance(points[number], other))
    for rank, expected in distances.sorted()[1..].first_items(neighbor_count) {
      expect neighbors[rank].distance() == expected
      expect distances[neighbors[rank].number()] == expected
    }
  }
}
