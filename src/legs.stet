// Cuts a route into legs, so that the package's own tallies can slide along it on all cores.
//
// It takes a bare order. A Route would gather all the stops on one core, and copy the answers more
// often, which would slow a batch of many short ranges.

import parallel
import ./chunks { chunks_are_full }
import ./order { visits_all }
import ./range { Span }

// How many legs to cut a route into, so that all cores can work on it. Each leg has to fill a
// window of its own, so there are only as many as can pay for that.
pub fn leg_count_for(moves: i128, item_count: Size) -> Int {
  Int((moves / (8 * item_count + 100_000)).clamp(1, 16))
}

// Returns an answer for each span, in the order asked. `along` is given each leg's stops, and
// answers them in turn. `blank` only holds an answer's place until it's found.
//
// This has no claims, since they'd have to hold for any `along`. A caller's proof reads its body
// instead, and so learns what that caller's own function claims of each answer.
internal inline fn answer_in_legs<Answer: Owned + Copy>(
  spans: [Span],
  order: [Size],
  leg_count: Int,
  blank: Answer,
  along: pure fn([Span]) -> List<Answer>,
) -> List<Answer> {
  legs = legs_of(order, leg_count)

  // With parallel.map, an importer's release couldn't prove what `along` requires. Gathering a
  // leg's stops first saves a wait for memory at each one.
  by_leg = parallel.filled_by(legs.size, number => along(legs[number].map(index => spans[index])))
  in_asked_order(by_leg, legs, spans.size, blank)
}

// Every index of a batch of `count` ranges is in some leg, and no other is.
spec fn cover_batch(legs: [[Size]], count: Int) -> Bool {
  (every leg in legs {
    every index in leg { index < count }
  })
    and every index in 0..count {
      any leg in legs { leg.has(index) }
    }
}

fn legs_of(order: [Size], leg_count: Int) -> List<[Size]> {
  from order
  proved require visits_all(order, order.size) and leg_count > 0
  claim never panics
  claim cover_batch(result, order.size)

  leg_size = order.size / leg_count + 1
  legs = order.chunks(leg_size).list()
  proof chunks_are_full(order, leg_size)
  prove every at, index in order { legs.get(at / leg_size) is some(leg) and leg.has(index) }

  legs
}

// It's an answer that some leg gave for the range at `index`.
spec fn is_given<Answer>(
  answer: Answer,
  index: Int,
  by_leg: [List<Answer>],
  legs: [[Size]],
) -> Bool {
  any number, leg in legs {
    any step, visited in leg {
      visited == index
        and number < by_leg.size
        and step < by_leg[number].size
        and identical(answer, by_leg[number][step])
    }
  }
}

fn in_asked_order<Answer: Owned + Copy>(
  take by_leg: List<List<Answer>>,
  legs: [[Size]],
  count: Size,
  blank: Answer,
) -> List<Answer> {
  spec given = old by_leg

  proved require cover_batch(legs, count) and by_leg.size == legs.size
  proved require every number, leg in legs { by_leg[number].size == leg.size }
  claim never panics
  claim result.size == count
  claim every index, answer in result { is_given(answer, index, given, legs) }

  var answers = List.filled(count, blank)
  for number, found in take by_leg {
    invariant answers.size == count and every leg in legs[..number] {
      every index in leg { is_given(answers[index], index, given, legs) }
    }

    for step, answer in take found {
      invariant every index in legs[number][..step] { is_given(answers[index], index, given, legs) }

      answers[legs[number][step]] = answer
    }
  }

  answers
}
