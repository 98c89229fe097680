// Reports on each period's rows: how many there are, their different values, the regulars and the
// top few.

import parallel
import ./common { Common, are_ranks_of, id_counts_its_value }
import ./counts { Counts, MinCount }
import ./distinct { are_distinct_counts, distinct_count, distinct_ids }
import ./grouped { Grouped }
import ./ids { Numbering }
import ./legs { answer_in_legs, leg_count_for }
import ./order { moves_along, short_order }
import ./range { Span }
import ./regulars { OnceADate, are_in_order, has_whole_dates, regular_count }
import ./shortlist { TopSize }
import ./standing { Standing }
import ./tally { Tally, is_tally_of }
import ./top { are_top_ids, top_ids }

// `top` has the values with the most rows first, and ties go smallest value first.
pub data Report<Value> {
  row_count: Int,
  distinct_count: Int,
  regular_count: Int,
  top: List<Common<Value>>,
}

// It's the report on the rows that have these values and dates.
pub spec fn Report.is_for<Value: Key + Ordered, Date: Equal>(
  self,
  values: [Value],
  dates: [Date],
  top_size: Int,
  min_dates: Int,
) -> Bool {
  @row_count == values.size
    and @distinct_count == distinct_count(values)
    and @regular_count == regular_count(values, dates, min_dates)
    and is_top_of(@top, values, top_size)
}

// Each entry has its true count, they're in order, and a value is only left out if the top is full
// of better ones.
spec fn is_top_of<Value: Key + Ordered>(top: [Common<Value>], values: [Value], size: Int) -> Bool {
  top.size <= size
    and (every entry in top {
      entry.count > 0 and entry.count == values.count_of(entry.value)
    })
    and (every j, later in top {
      every i in 0..j { outranks(top[i], later.value, later.count) }
    })
    and every value in values { is_placed(value, top, values, size) }
}

spec fn is_placed<Value: Key + Ordered>(
  value: Value,
  top: [Common<Value>],
  values: [Value],
  size: Int,
) -> Bool {
  (any entry in top { entry.value == value })
    or (top.size == size and every entry in top { outranks(entry, value, values.count_of(value)) })
}

spec fn outranks<Value: Ordered>(entry: Common<Value>, value: Value, count: Int) -> Bool {
  entry.count > count or (entry.count == count and entry.value < value)
}

// A report was asked for with a `top_size` below 0, or a `min_dates` below 1.
pub type BadReportOption = top_size(Int) | min_dates(Int)

pub BadReportOption is Shown {
  fn text(self) -> Text {
    match self {
      :top_size(size) => "top_size is {size}, but has to be at least 0"
      :min_dates(count) => "min_dates is {count}, but has to be at least 1"
    }
  }
}

pub data Options { top_size: TopSize, min_dates: MinCount }

pub fn Options.new(top_size: Int, min_dates: Int) -> Options fails BadReportOption {
  if top_size < 0 { fail :top_size(top_size) }
  if min_dates < 1 { fail :min_dates(min_dates) }
  Options { top_size, min_dates }
}

// `dates` has each value's date.
//
// It's internal so that an importer's release won't prove its `proved require` again.
internal fn reports<Value: Key + Ordered + Copy, Date: Ordered>(
  values: [Value],
  dates: [Date],
  spans: [Span],
  options: Options,
) -> List<Report<Value>> {
  from values
  proved require dates.size == values.size and are_in_order(dates)
  proved require every span in spans { has_whole_dates(dates, span) }
  claim never panics except ["deep recursion"]

  // A guard's proof only follows short claims, so the size has one of its own.
  claim result.size == spans.size
  claim every i, span in spans {
    result[i].is_for(
      values[span.start..span.end],
      dates[span.start..span.end],
      options.top_size,
      options.min_dates,
    )
  }

  var numbering = Numbering.of(values)
  positions = numbering.sort(values)
  prove are_ranks_of(numbering.ids, values, positions) and numbering.matches(values)
  tallied = read_tallies(numbering, dates, spans, options)
  ids: ProofOnly<List<u32>> = proof_only(numbering.ids)
  distinct_counts = distinct_ids(numbering, spans)
  prove are_distinct_counts(distinct_counts, values, spans)
  prove every span in spans {
    regular_count(ids[span.start..span.end], dates[span.start..span.end], options.min_dates)
      == regular_count(values[span.start..span.end], dates[span.start..span.end], options.min_dates)
  } by {
    regulars.ids_have_the_same_regulars(
      ids[span.start..span.end],
      values[span.start..span.end],
      dates[span.start..span.end],
      options.min_dates,
    )
  }

  parallel.filled_by(spans.size, i => Report {
    row_count: spans[i].size(),
    distinct_count: distinct_counts[i],
    regular_count: tallied[i].regular_count,
    top: top_values(tallied[i].top, values, positions, ids, spans[i], options.top_size),
  })
}

// `positions` has a position of each id's value.
fn top_values<Value: Key + Ordered + Copy>(
  top: [Standing],
  values: [Value],
  positions: [Size],
  ids: ProofOnly<List<u32>>,
  span: Span,
  top_size: Int,
) -> List<Common<Value>> {
  from values
  proved require are_ranks_of(ids, values, positions) and span.end <= values.size
  proved require are_top_ids(top, ids[span.start..span.end], top_size)
  claim never panics
  claim is_top_of(result, values[span.start..span.end], top_size)

  prove every standing in top {
    standing.id < positions.size
      and standing.count == values[span.start..span.end].count_of(values[positions[standing.id]])
  } by {
    id_counts_its_value(ids, values, positions, span.start, span.end, u32(standing.id))
  }

  found =
    top.map(standing => Common { value: values[positions[standing.id]], count: standing.count })
  prove every at in span.start..span.end {
    is_placed(values[at], found, values[span.start..span.end], top_size)
  } by {
    id_counts_its_value(ids, values, positions, span.start, span.end, ids[at])
  }

  found
}

// What the two tallies show of a span. The top is by id.
data Tallied { regular_count: Int, top: List<Standing> }

spec fn Tallied.is_for<Date: Equal>(
  self,
  ids: [u32],
  dates: [Date],
  span: Span,
  options: Options,
) -> Bool {
  span.end <= ids.size == dates.size
    and are_top_ids(@top, ids[span.start..span.end], options.top_size)
    and @regular_count
      == regular_count(ids[span.start..span.end], dates[span.start..span.end], options.min_dates)
}

spec fn are_tallied<Date: Equal>(
  found: [Tallied],
  ids: [u32],
  dates: [Date],
  spans: [Span],
  options: Options,
) -> Bool {
  found.size == spans.size and every i, span in spans { found[i].is_for(ids, dates, span, options) }
}

// Slides the two tallies through the spans, and returns what they show of each.
fn read_tallies<Date: Ordered>(
  numbering: Numbering,
  dates: [Date],
  spans: [Span],
  options: Options,
) -> List<Tallied> {
  proved require numbering.is_in_range() and dates.size == numbering.ids.size
  proved require are_in_order(dates) and every span in spans { has_whole_dates(dates, span) }
  claim never panics except ["deep recursion"]
  claim result.size == spans.size
  claim are_tallied(result, numbering.ids, dates, spans, options)

  ids = numbering.ids
  order = short_order(spans)

  // Finding a top takes about as long as eight moves for each group of ids, and each id that it
  // lists.
  var listed: i128 = 0
  for span in spans { listed += min(span.size(), options.top_size) }

  work = moves_along(spans, order) + 8 * (i128(spans.size) * numbering.id_count.isqrt() + listed)
  (empty, once) = (Grouped(numbering), OnceADate.of(numbering, dates))
  blank = Tallied { regular_count: 0, top: [] }
  answer_in_legs(spans, order, leg_count_for(work, ids.size), blank, stops => {
    along_leg(numbering, dates, once, stops, empty, options)
  })
}

fn along_leg<Date: Equal>(
  numbering: Numbering,
  dates: [Date],
  once: OnceADate,
  stops: [Span],
  empty: Grouped,
  options: Options,
) -> List<Tallied> {
  proved require once.describes(numbering, dates) and is_tally_of(empty, numbering.ids, 0, 0)
  proved require every stop in stops { has_whole_dates(dates, stop) }
  claim never panics
  claim are_tallied(result, numbering.ids, dates, stops, options)

  ids = numbering.ids
  var rows = copy empty, by_date = Counts(numbering.id_count, options.min_dates)
  var from = Span.empty_at(0), found = List<Tallied>()
  for stop in stops {
    // Both tallies hold the last stop, and one has each id just once a date.
    invariant is_tally_of(rows, ids, from.start, from.end)
      and is_tally_of(by_date, once.ids, once.narrowed(from).start, once.narrowed(from).end)

    rows.slide(ids, from, stop)
    by_date.slide(once.ids, once.narrowed(from), once.narrowed(stop))
    from = stop
    proof regulars.total_counts_regulars(by_date, once, numbering, dates, stop)
    top = top_ids(rows, ids[stop.start..stop.end], options.top_size)
    found.push(Tallied { regular_count: by_date.total, top })
  }

  found
}
