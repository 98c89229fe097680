test "values come back in the order asked, even when they're optional" {
  spans = List.filled_by(3, at => Span.empty_at(at))
  route = Route(3, spans, [2, 0, 1])
  expect route.stops.map(stop => stop.start) == [2, 0, 1]
  expect route.in_asked_order(route.stops) == spans

  values: List<Text?> = ["c", "a", none]
  expect route.in_asked_order(values) == ["a", none, "c"]
}
