// What a caller's functions are told, seen from inside those functions.

import mo { BadRange, GrowingPlan, Plan, Range }
import /src/helpers { positions, ranges_from, scattered_ranges, slices_of }

type Mode = sliding | growing

data Calls { answers: List<List<Int>>, additions: Int, removals: Int, reads: Int }

// Each item is its own position, so a summary shows which part of the list it holds.
fn watch(mode: Mode, item_count: Size, ranges: [Range]) -> Calls {
  items = positions(item_count)
  var additions = 0, removals = 0, reads = 0
  answers = match mode {
    :sliding => mo.answer(
      items,
      ranges,
      empty: Set<Int>(),
      add: (edit held, item) => {
        additions += 1
        add_within(edit held, item, ranges)
      },
      remove: (edit held, item) => {
        removals += 1
        if not held.swap_remove(item) { panic("removed an item that wasn't in the window") }
      },
      read: held => {
        reads += 1
        held.keys().sorted()
      },
    )
    :growing => mo.answer_growing(
      items,
      ranges,
      empty: Set<Int>(),
      add: (edit held, item) => {
        additions += 1
        add_within(edit held, item, ranges)
      },
      read: held => {
        reads += 1
        held.keys().sorted()
      },
    )
  }

  Calls { answers, additions, removals, reads }
}

fn add_within(edit held: Set<Int>, item: Int, ranges: [Range]) {
  if not held.add(item) { panic("added an item twice") }
  if not ranges.any(range => held.all(at => range.start <= at < range.end)) {
    panic("the summary isn't part of any one range")
  }
}

fn check_calls(mode: Mode, item_count: Size, ranges: [Range]) {
  calls = watch(mode, item_count, ranges)
  expect calls.answers == slices_of(positions(item_count), ranges)
  expect calls.reads == ranges.size

  plan = Plan(item_count, ranges)
  expect (calls.additions, calls.removals) == match mode {
    :sliding => (plan.additions, plan.removals)
    :growing => (GrowingPlan(item_count, ranges).additions, 0)
  }
}

test "each range is read once, and a summary stays within one range" (picks: List<(u8, u8)>) {
  check_calls(each(Mode.all), 24, ranges_from(picks, 24))
}

test "an empty or repeated range is read too, and a gap's items are never added" {
  ranges = [Range(9, 12), Range(6, 6), Range(1, 4), Range(9, 12), Range(6, 6), Range(2, 5)]
  check_calls(each(Mode.all), 14, ranges)
}

test "so it is for many short ranges with gaps between them" {
  ranges = scattered_ranges(200, 500).map(range => Range(range.start, range.start + range.end % 9))
  check_calls(each(Mode.all), 510, ranges)
}

test "a growing summary isn't touched if a range is bad" {
  expect mo.answer_growing(
    [1, 2],
    [Range(0, 2), Range(1, 3)],
    0,
    (edit _, _) => panic("added"),
    top => top,
  ) fails BadRange { index: 1, .. }
}

data Refused { call: Int }

fn count_call(edit calls: Int, last: Int) {
  calls += 1
  if calls >= last { fail Refused { call: calls } }
}

test "a failure ends a growing batch at once, and is passed on" {
  ranges = [Range(0, 3), Range(1, 4), Range(4, 5)]
  last = each(1..=3)
  var additions = 0, reads = 0
  expect mo.answer_growing(
    [0; 5],
    ranges,
    (),
    (edit _, _) => count_call(edit additions, last),
    _ => (),
  ) fails Refused { .. }
  expect mo.answer_growing(
    [0; 5],
    ranges,
    (),
    (edit _, _) => {},
    _ => count_call(edit reads, last),
  ) fails Refused { .. }
  expect additions == last and reads == last
}
