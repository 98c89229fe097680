// Reports on each period's rows: how many there are, their different values, the regulars and the
// top few.

import parallel
import ./common { Common }
import ./distinct { distinct_ids }
import ./grouped { Grouped }
import ./ids { Numbering }
import ./leaders { Leader }
import ./order { leg_count_for, moves_along, short_order }
import ./range { Span }
import ./regulars { DateCount, OnceADate, Regulars }
import ./route { Route }
import ./shortlist { TopSize }
import ./tally { Tally }

// `top` has the values with the most rows first, and ties go smallest value first.
pub data Report<Value> {
  row_count: Int,
  distinct_count: Int,
  regular_count: Int,
  top: List<Common<Value>>,
}

// A report was asked for with a `top_size` below 0, or a `min_dates` below 1.
pub type BadReportOption = top_size(Int) | min_dates(Int)

pub BadReportOption is Shown {
  fn text(self) -> Text {
    match self {
      :top_size(size) => "top_size is {size}, but has to be at least 0"
      :min_dates(count) => "min_dates is {count}, but has to be at least 1"
    }
  }
}

pub data Options { top_size: TopSize, min_dates: DateCount }

pub fn Options.new(top_size: Int, min_dates: Int) -> Options fails BadReportOption {
  if top_size < 0 { fail :top_size(top_size) }
  if min_dates < 1 { fail :min_dates(min_dates) }
  Options { top_size, min_dates }
}

// `dates` has each value's date, in order. A span has all of a date's values or none.
internal fn reports<Value: Key + Ordered + Copy, Date: Ordered>(
  values: [Value],
  dates: [Date],
  spans: [Span],
  options: Options,
) -> List<Report<Value>> {
  var numbering = Numbering.of(values)
  positions = numbering.sort(values)
  readings = read_tallies(numbering, OnceADate.of(numbering, dates), spans, options)
  distinct_counts = distinct_ids(numbering, spans)
  List.filled_by(spans.size, i => Report {
    row_count: spans[i].size(),
    distinct_count: distinct_counts[i],
    regular_count: readings[i].regular_count,
    top: readings[i].top.map(leader => {
      Common { value: values[positions[leader.index]], count: leader.count }
    }),
  })
}

// What the two tallies show of a span. The top is by id.
data Tallied { regular_count: Int, top: List<Leader> }

// Cuts a route into legs, and slides the tallies along them on all cores.
fn read_tallies(
  numbering: Numbering,
  once: OnceADate,
  spans: [Span],
  options: Options,
) -> List<Tallied> {
  ids = numbering.ids
  order = short_order(spans)

  // Finding a top takes about as long as eight moves for each group of ids.
  work = moves_along(spans, order) + i128(spans.size) * 8 * numbering.id_count.isqrt()
  route = Route(ids.size, spans, order)
  legs = route.stops.chunks(spans.size / leg_count_for(work, ids.size) + 1).list()
  empty = Grouped(numbering)
  by_leg = parallel.filled_by(legs.size, number => {
    along_leg(numbering, once, legs[number], empty, options)
  })

  var found = List<Tallied>()
  for leg in take by_leg { found.append(leg) }
  route.in_asked_order(found)
}

fn along_leg(
  numbering: Numbering,
  once: OnceADate,
  stops: [Span],
  empty: Grouped,
  options: Options,
) -> List<Tallied> {
  ids = numbering.ids
  var rows = copy empty, regulars = Regulars(numbering.id_count, options.min_dates)
  var from = Span.empty_at(0), found = List<Tallied>()
  for stop in stops {
    rows.slide(ids, from, stop)
    regulars.slide(once.ids, once.narrowed(from), once.narrowed(stop))
    from = stop
    top = rows.top(ids[stop.start..stop.end], options.top_size)
    found.push(Tallied { regular_count: regulars.total, top })
  }

  found
}
