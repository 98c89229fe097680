import random
import ./range { Range }
import ./tracked { Side }

// The strictest summary there is. It keeps its items in order, and refuses a wrong removal.
pub data Recorder { items: Deque<Int> = Deque(), additions: Int = 0, removals: Int = 0 }

pub fn Recorder.add(edit self, item: Int, side: Side) {
  if side is :front { @items.push_front(item) } else { @items.push_back(item) }
  @additions += 1
}

pub fn Recorder.remove(edit self, item: Int, side: Side) {
  removed = if side is :front { @items.pop_front() } else { @items.pop_back() }
  if removed != item {
    panic("removed an item that wasn't at that end of the window")
  }

  @removals += 1
}

pub fn Recorder.contents(self) -> List<Int> { @items.map(item => item) }

// A list in which each item is its own position, so that no item can pass for another.
pub fn positions(count: Size) -> List<Int> { List.filled_by(count, at => at) }

// Turns any pairs of numbers into ranges of a list with `item_count` items.
pub fn ranges_from(picks: [(u8, u8)], item_count: Size) -> List<Range> {
  picks.map(((a, b)) => between(Int(a) % (item_count + 1), Int(b) % (item_count + 1)))
}

// Ranges whose ends are spread evenly over a list with `item_count` items.
pub fn scattered_ranges(count: Size, item_count: Size) -> List<Range> {
  var rng = random.new(1)
  List.filled_by(count, _ => between(rng.below(item_count + 1), rng.below(item_count + 1)))
}

fn between(a: Int, b: Int) -> Range { Range(min(a, b), max(a, b)) }

pub fn slices_of(items: [Int], ranges: [Range]) -> List<List<Int>> {
  ranges.map(range => copy items[range.start..range.end])
}

pub fn additions_from_scratch(ranges: [Range]) -> Int {
  ranges.sum(range => range.end - range.start)
}

// With so few days, most have several rows, and some have none.
pub type Day = Int where -2 <= it <= 6
