// A batch's ranges in the order that they're visited, and the way back to the order asked.

import ./order { visits_all }
import ./range { Span, total_size }
import ./tracked { Reading }

pub type Route {
  pub readonly item_count: Size,
  pub readonly stops: List<Span>,
  pub readonly asked: ProofOnly<List<Span>>,
  // Where each stop came in the batch.
  order: List<Size>,
}
  claim visits_all(@order, @asked.size) and @stops.size == @order.size
  claim every step, stop in @stops {
    @order.get(step) is some(index) and @asked.get(index) == stop
  }
  claim every stop in @stops { stop.end <= @item_count }

// It's internal so that an importer's release won't prove its `proved require` again.
internal fn Route.new(item_count: Size, spans: [Span], take order: List<Size>) -> Route {
  require order.size == spans.size
  proved require visits_all(order, spans.size)
  proved require every span in spans { span.end <= item_count }
  claim result.item_count == item_count and result.stops.size == spans.size
  claim result.asked == spans
  claim result.stops == (old order).map(index => spans[index])
  claim total_size(result.stops) == total_size(spans)

  stops = order.map(index => spans[index])

  // With a lookup that can't fail, the prover sees that the stops are a permutation of the spans.
  prove stops == order.map(index => spans.get(index) else Span.empty_at(0))
  Route { item_count, stops, asked: proof_only(spans), order }
}

// There's a reading for each span, made while the summary held that slice and nothing else.
pub spec fn are_readings_of_spans<Item, Answer: Owned>(
  readings: [Reading<Item, Answer>],
  items: [Item],
  spans: [Span],
) -> Bool {
  readings.size == spans.size and every i, span in spans {
    span.end <= items.size and identical(readings[i].held.items, items[span.start..span.end])
  }
}

// Takes a value for each stop, and returns them in the order that their ranges were asked.
pub fn Route.in_asked_order<Value: Owned>(self, take values: List<Value>) -> List<Value> {
  require values.size == @stops.size
  claim never panics
  claim result.size == @stops.size
  claim every index, value in result {
    any step, stop in @stops {
      stop == @asked[index] and identical(value, (old values)[step])
    }
  }

  var slots = List<Value?>.filled_by(values.size, _ => none)
  for step, value in take values {
    invariant slots.size == @order.size
      and every index in @order[..step] { slots[index] is not none }
    invariant every index, slot in slots {
      if slot is some(placed) {
        any done in 0..step {
          @order[done] == index and identical(placed, (old values)[done])
        }
      }
    }

    slots[@order[step]] = some(value)
  }

  prove every index in 0..slots.size { @order.has(index) and slots[index] is not none }
  var ordered = List<Value>()
  for index, slot in take slots {
    invariant ordered.size == index

    ordered.push(slot else panic("the route left out a range"))
  }

  ordered
}

// The one panic that a batch of good ranges can meet while it's planned.
pub fn too_many_moves() -> never { panic("a batch has too many moves to count in 64 bits") }
