import ./helpers { ranges_from }
import ./order { curve_order }
import ./range { check_ranges }

test "each span gets its own answer, however many legs there are" (picks: List<(u8, u8)>) {
  spans = check_ranges(ranges_from(picks, 30), 30)
  answers = answer_in_legs<Text>(spans, curve_order(spans), each(1, 3, 16), "blank", stops => {
    stops.map(stop => "{stop}")
  })

  expect answers == spans.map(span => "{span}")
}
