import ./tracked { Side }

// The strictest summary there is. It keeps its items in order, and refuses a wrong removal.
pub data Recorder { items: Deque<Int> = Deque(), additions: Int = 0, removals: Int = 0 }

pub fn Recorder.add(edit self, item: Int, side: Side) {
  if side is :front { @items.push_front(item) } else { @items.push_back(item) }
  @additions += 1
}

pub fn Recorder.remove(edit self, item: Int, side: Side) {
  removed = if side is :front { @items.pop_front() } else { @items.pop_back() }
  if removed != item {
    panic("removed an item that wasn't at that end of the window")
  }

  @removals += 1
}

pub fn Recorder.contents(self) -> List<Int> { @items.map(item => item) }

// A list in which each item is its own position, so that no item can pass for another.
pub fn positions(count: Size) -> List<Int> { List.filled_by(count, at => at) }
