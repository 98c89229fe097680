// A caller's summary, with a record for proofs of the items that it holds.
//
// A proof can't see what a caller's functions do, but it can see what they're told. The summary is
// private to this module, so nothing can add to it or remove from it without being recorded.

// The end of the window that's changing. The front is the one nearer the start of the list.
pub type Side = front | back

// In a spec type, the items needn't be proved to fit their own, which the prover can't do for Text.
pub spec data Held<Item> { items: List<Item> }

// It's unique, so that only `new` and `copied` can make one, and a proof can count their calls.
pub unique type Tracked<Item, Summary: Owned> {
  summary: Summary,
  pub readonly held: ProofOnly<Held<Item>>,
}

// An answer, with the items that the summary held when it was read.
pub type Reading<Item, Answer: Owned> {
  pub readonly answer: Answer,
  pub readonly held: ProofOnly<Held<Item>>,
}

pub fn Tracked.new(take empty: Summary) -> Tracked<Item, Summary> {
  claim result.held.items.is_empty()

  Tracked { summary: empty, held: proof_only(Held { items: [] }) }
}

pub fn Tracked.copied<Item, Summary: Owned + Copy>(self) -> Tracked<Item, Summary> {
  claim identical(result.held.items, @held.items)

  Tracked { summary: @summary, held: @held }
}

pub inline fn Tracked.add<Item, Summary: Owned, E>(
  edit self,
  item: Item,
  side: Side,
  add: fn(edit Summary, Item, Side) fails E,
) fails E {
  add(edit @summary, item, side)
  @held = proof_only(
    Held { items: if side is :front { [item] + @held.items } else { @held.items + [item] } }
  )
}

// It's internal so that an importer's release won't prove its `proved require` again.
internal inline fn Tracked.remove<Item, Summary: Owned, E>(
  edit self,
  item: Item,
  side: Side,
  remove: fn(edit Summary, Item, Side) fails E,
) fails E {
  // An item is never removed unless it's in the window, at the end that's named.
  proved require @held.items.size > 0
  proved require identical(item, @held.items[if side is :front { 0 } else { @held.items.size - 1 }])

  remove(edit @summary, item, side)
  @held = proof_only(
    Held {
      items: if side is :front { @held.items[1..] } else { @held.items[..@held.items.size - 1] },
    }
  )
}

pub fn Tracked.read<Item, Summary: Owned, Answer: Owned, E>(
  self,
  read: fn(Summary) -> Answer fails E,
) -> Reading<Item, Answer> fails E {
  claim if succeeds { identical(result.held.items, @held.items) }

  Reading { answer: read(@summary), held: @held }
}

pub spec fn are_answers_of<Item, Answer: Owned>(
  answers: [Answer],
  readings: [Reading<Item, Answer>],
) -> Bool {
  answers.size == readings.size
    and every i, answer in answers { identical(answer, readings[i].answer) }
}

pub fn answers_of<Item, Answer: Owned>(take readings: List<Reading<Item, Answer>>) -> List<Answer> {
  // A guard's proof only follows short claims, so the size has one of its own.
  claim result.size == old readings.size
  claim are_answers_of(result, old readings)

  var answers = List<Answer>()
  for reading in take readings { answers.push(take reading.answer) }
  answers
}
