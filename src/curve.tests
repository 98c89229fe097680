test "the curve visits every point once, a step at a time" {
  var points = List.filled(256 * 256, (-9, -9))
  for x in 0..256 {
    for y in 0..256 { points[distance_along(x, y, 2)] = (x, y) }
  }

  for i in 1..points.size {
    expect (points[i].0 - points[i - 1].0).abs() + (points[i].1 - points[i - 1].1).abs() == 1
  }
}
