import mo { BadRange, GrowingPlan, Plan, Range }
import sim
import tasks

fn sums(items: [Int], ranges: [Range]) -> List<Int> {
  mo.answer(
    items,
    ranges,
    0,
    (edit sum, item) => { sum += item },
    (edit sum, item) => { sum -= item },
    sum => sum,
  )
}

test "answers come back in the order asked" {
  expect sums([1, 20, 300], [Range(2, 3), Range(0, 3), Range(1, 1), Range(0, 2)])
    == [300, 321, 0, 21]
}

test "a bad range is refused before any function is called" {
  ranges = [Range(0, 2), Range(1, 3)]
  expect mo.answer(
    [1, 2],
    ranges,
    0,
    (edit _, _) => panic("added"),
    (edit _, _) => panic("removed"),
    sum => sum,
  ) fails BadRange { index: 1, .. }
}

type Stage = adding | removing | reading

fn pass(stage: Stage, broken: Stage) {
  if stage == broken { fail stage }
}

test "a failure in any of the caller's functions is passed on" {
  broken = each(Stage.all)
  _ = mo.answer(
    [1, 2],
    [Range(0, 1), Range(1, 2)],
    (),
    (edit _, _) => pass(:adding, broken),
    (edit _, _) => pass(:removing, broken),
    _ => pass(:reading, broken),
  ) catch Stage(stage) {
    expect stage == broken
    return
  }

  panic("the failure was lost")
}

test "one plan serves several lists, and a summary that depends on order" {
  plan = Plan(3, [Range(1, 3), Range(0, 2), Range(0, 3)])
  word = each("cat", "dog")
  answers = plan.answer(
    word.bytes,
    List<u8>(),
    (edit letters, letter, side) => letters.insert(
      if side is :front { 0 } else { letters.size },
      letter,
    ),
    (edit letters, _, side) => {
      _ = letters.remove(if side is :front { 0 } else { letters.size - 1 })
    },
    letters => letters.utf8_lossy(),
  )

  expect answers == [word[1..], word[..2], word]
}

test "a plan can't be used with a list of another size" {
  plan = Plan(3, [Range(0, 1)])
  sim.allow_panics(1)
  expect tasks.isolated(
    () => plan.answer([1, 2], 0, (edit _, _, _) => {}, (edit _, _, _) => {}, sum => sum)
  ) fails tasks.StopReport { .. }
}

test "nor can a growing plan" {
  plan = GrowingPlan(3, [Range(0, 1)])
  sim.allow_panics(1)
  expect tasks.isolated(
    () => plan.answer([1, 2], 0, (edit _, _, _) => {}, top => top)
  ) fails tasks.StopReport { .. }
}

fn highest(items: [u8], ranges: [Range]) -> List<u8> {
  mo.answer_growing(items, ranges, u8(0), (edit top, item) => { top = max(top, item) }, top => top)
}

test "a summary that can only grow forgets the ranges before it" {
  expect highest([9, 2, 7, 1], [Range(1, 4), Range(0, 4), Range(3, 4), Range(1, 2)]) == [7, 9, 1, 2]
  expect highest([9], [Range(1, 0)]) fails BadRange { index: 0, .. }
}
