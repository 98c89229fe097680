// Why a tally of the ids that are kept counts the regulars.

part of regulars

// So far, an id has been kept just if it's the first of its kind on its date.
spec fn are_kept<Date: Equal>(kept: [u32], kept_before: [Size], ids: [u32], dates: [Date]) -> Bool {
  every at in 0..kept_before.size - 1 {
    if is_new_date(ids, dates, at) {
      kept_before[at + 1] == kept_before[at] + 1 and kept.get(kept_before[at]) == ids[at]
    } else {
      kept_before[at + 1] == kept_before[at]
    }
  }
}

proof fn kept_ids_count_dates<Date: Equal>(
  once: OnceADate,
  numbering: Numbering,
  dates: [Date],
  span: Span,
  done: Int,
  id: u32,
) {
  require once.describes(numbering, dates), has_whole_dates(dates, span), 0 <= done <= span.size()
  decreases done

  ids = numbering.ids[span.start..span.end]
  within = dates[span.start..span.end]
  claim once.ids[once.kept_before[span.start]..once.kept_before[span.start + done]].count_of(id)
    == range_list(0, done).count(at => ids.get(at) == id and is_new_date(ids, within, at))

  if done > 0 {
    kept_ids_count_dates(once, numbering, dates, span, done - 1, id)
  }
}

// Counting each id at its first position is counting the ids that occur.
proof fn firsts_count_ids(ids: [u32], counts: [Size], least: Int, done: Int) {
  require counts.size <= u32.max_value(), 0 <= done <= ids.size, least >= 1
  decreases done
  claim range_list(0, done).count(at => is_first_regular(ids, counts, least, at))
    == range_list(0, counts.size).count(id => is_seen_regular(ids[..done], counts, least, id))

  if done > 0 {
    firsts_count_ids(ids, counts, least, done - 1)
    if ids[done - 1] < counts.size {
      count_differs_at(
        range_list(0, counts.size),
        ids[done - 1],
        id => is_seen_regular(ids[..done], counts, least, id),
        id => is_seen_regular(ids[..done - 1], counts, least, id),
      )
    }
  }
}

spec fn is_first_regular(ids: [u32], counts: [Size], least: Int, at: Int) -> Bool {
  ids.get(at) is some(id) and not ids[..at].has(id) and (counts.get(id) else 0) >= least
}

spec fn is_seen_regular(ids: [u32], counts: [Size], least: Int, id: Int) -> Bool {
  (counts.get(id) else 0) >= least and any seen in ids { seen == id }
}

proof fn counts_give_regulars<Date: Equal>(ids: [u32], dates: [Date], counts: [Size], least: Int) {
  require counts.size <= u32.max_value(), least >= 1
  require every id: u32 { (counts.get(id) else 0) == date_count(id, ids, dates) }
  claim counts.count(count => count >= least) == regular_count(ids, dates, least)

  firsts_count_ids(ids, counts, least, ids.size)
  prove regular_count(ids, dates, least)
    == range_list(0, ids.size).count(at => is_first_regular(ids, counts, least, at))
  prove every id, count in counts { (count >= least) == is_seen_regular(ids, counts, least, id) }
}

internal proof fn total_counts_regulars<Date: Equal>(
  tally: Counts,
  once: OnceADate,
  numbering: Numbering,
  dates: [Date],
  span: Span,
) {
  require once.describes(numbering, dates), has_whole_dates(dates, span)
  require is_tally_of(tally, once.ids, once.narrowed(span).start, once.narrowed(span).end)

  ids = numbering.ids[span.start..span.end]
  claim tally.total == regular_count(ids, dates[span.start..span.end], tally.min_count)

  prove every id: u32 {
    tally.count(id) == date_count(id, ids, dates[span.start..span.end])
  } by {
    kept_ids_count_dates(once, numbering, dates, span, span.size(), id)
  }

  counts_give_regulars(ids, dates[span.start..span.end], tally.by_id, tally.min_count)
}

// Numbering the values changes neither which are equal nor the regulars.
internal proof fn ids_have_the_same_regulars<Value: Key, Date: Equal>(
  ids: [u32],
  values: [Value],
  dates: [Date],
  min_dates: Int,
) {
  require ids.size == values.size
  require every i in 0..ids.size {
    every j in 0..ids.size { (ids[i] == ids[j]) == (values[i] == values[j]) }
  }

  claim regular_count(ids, dates, min_dates) == regular_count(values, dates, min_dates)

  prove every at in 0..ids.size {
    is_new_date(ids, dates, at) == is_new_date(values, dates, at)
  }

  prove every at in 0..ids.size { ids[..at].has(ids[at]) == values[..at].has(values[at]) }
}
