// The slices that a caller asks about, and the check that they lie in the list.

// The positions from `start` up to but not including `end`, as in `items[start..end]`.
pub data Range { start: Int, end: Int }

pub fn Range.new(start: Int, end: Int) -> Range { Range { start, end } }

// The range at `index` in a batch isn't a slice of a list of `item_count` items.
pub data BadRange { index: Size, range: Range, item_count: Size }

pub BadRange is Shown {
  fn text(self) -> Text {
    "range {@index} is {@range.start}..{@range.end}, which isn't a slice of 0..{@item_count}"
  }
}

// A range that has been checked, so that arithmetic on it can't overflow.
pub data Span { start: Size, end: Size } where start <= end

pub fn Span.empty_at(position: Size) -> Span { Span { start: position, end: position } }

pub fn Span.size(self) -> Size { @end - @start }

pub spec fn Span.contains(self, inner: Span) -> Bool { @start <= inner.start and inner.end <= @end }

pub spec fn total_size(spans: [Span]) -> Int { spans.sum(span => span.end - span.start) }

pub spec fn all_fit(ranges: [Range], item_count: Int) -> Bool {
  every range in ranges { 0 <= range.start <= range.end <= item_count }
}

pub spec fn are_same(spans: [Span], ranges: [Range]) -> Bool {
  spans.size == ranges.size
    and every i, span in spans { span.start == ranges[i].start and span.end == ranges[i].end }
}

// It names the batch's first range that isn't a slice of the list.
pub spec fn BadRange.is_first_in(self, ranges: [Range], item_count: Int) -> Bool {
  @item_count == item_count
    and ranges.get(@index) == @range
    and all_fit(ranges[..@index], item_count)
    and not all_fit([@range], item_count)
}

// Fails at the first range that runs backward or reaches outside the list.
pub fn check_ranges(ranges: [Range], item_count: Size) -> List<Span> fails BadRange {
  claim succeeds == all_fit(ranges, item_count)

  // A guard's proof only follows short claims, so the size has one of its own.
  claim if succeeds { result.size == ranges.size }
  claim if succeeds { are_same(result, ranges) }
  claim if succeeds {
    total_size(result) == ranges.sum(range => range.end - range.start)
  }

  claim if fails bad { bad.is_first_in(ranges, item_count) }

  var spans = List<Span>()
  for index, range in ranges {
    if not (0 <= range.start <= range.end <= item_count) {
      fail BadRange { index, range, item_count }
    }

    spans.push(Span { start: range.start, end: range.end })
  }

  spans
}
