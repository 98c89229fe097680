// Finds where late rows go among a log's old ones, from their dates alone.

import ./dates { may_precede }
import ./insertion { are_places }

pub spec fn are_sorted<Date: Ordered>(dates: [Date]) -> Bool {
  every j, later in dates {
    every i in 0..j { may_precede(dates[i], later) }
  }
}

// The dates before the place may precede this one, and no others may.
pub spec fn is_place_of<Date: Ordered>(place: Int, date: Date, dates: [Date]) -> Bool {
  0 <= place <= dates.size and every at, other in dates { may_precede(other, date) == (at < place) }
}

// Returns how many old dates go before each added one, leaving out those that go after them all.
//
// It's internal so that an importer's release won't prove its `proved require` again.
internal fn late_places<Date: Ordered>(dates: [Date], added: [Date]) -> List<Size> {
  proved require are_sorted(dates) and are_sorted(added)
  claim never panics
  claim result.size <= added.size and are_places(result, dates.size)
  claim every number, date in added { is_place_of(result.get(number) else dates.size, date, dates) }

  last = dates.last() else return []
  late = added[..added.partition_point(date => not may_precede(last, date))]
  var places = List<Size>.filled(late.size, 0), end = dates.size
  for number, date in reverse late {
    invariant places.size == late.size and end == (places.get(number) else dates.size)
    invariant are_places(places[number..], dates.size)
    invariant every done in number..late.size { is_place_of(places[done], late[done], dates) }

    end = place_of(date, dates[..end])
    places[number] = end
  }

  places
}

// Most places are near the end, so it looks back from there in steps that double.
inline fn place_of<Date: Ordered>(date: Date, dates: [Date]) -> Size {
  proved require are_sorted(dates)
  claim never panics
  claim is_place_of(result, date, dates)

  var start = dates.size, end = dates.size
  while start > 0 and not may_precede(dates[start - 1], date) {
    invariant 0 <= start <= end <= dates.size
    invariant every later in dates[end..] { not may_precede(later, date) }

    end = start - 1
    start = max(0, end - (dates.size - start))
  }

  start + dates[start..end].partition_point(earlier => may_precede(earlier, date))
}
