test "the regulars are the values on enough dates" (rows: List<(u8, u8)>, picks: List<(u8, u8)>) {
  min_dates = each(1, 2, 3)
  visits = rows.map(((day, value)) => (day % 5, value % 4)).sorted_by(visit => visit.0)
  dates = visits.map(visit => visit.0)
  numbering = Numbering.of(visits.map(visit => visit.1))
  once = OnceADate.of(numbering, dates)
  expect once.ids.size == Set.of(visits).size

  var regulars = Counts(numbering.id_count, min_dates), from = Span.empty_at(0)
  for (a, b) in picks {
    start = dates.count(day => day < min(a % 6, b % 6))
    end = dates.count(day => day < max(a % 6, b % 6))
    to = once.narrowed(Span { start, end })
    regulars.slide(once.ids, from, to)
    from = to

    different = Set.of(visits[start..end])
    date_counts = List.filled_by(4, value => different.count(visit => visit.1 == value))
    expect regulars.total == date_counts.count(count => count >= min_dates)
  }
}
