// Adds rows to a log, and merges in those that came late.

part of dated

// Adds rows, which may be in any order. Each goes after all the old rows that aren't dated later,
// so they're at the end unless they came late. `date` is called once for each new row, in the order
// given, and if it fails, none is added.
//
// It only moves the old rows that are dated after a new one.
pub fn DatedLog.add<Row, Date, E>(edit self, take rows: List<Row>, date: fn(Row) -> Date fails E)
    fails E {
  claim if E is nothing { succeeds }
  claim if fails { identical(self, old self) }

  // A guard's proof only follows short claims, so the size has one of its own.
  claim if succeeds { @rows.size == old @rows.size + old rows.size }

  // Every row, old or new, is kept once with its own date. Rows of one date are the old ones in
  // their order, and then the new ones in the order given.
  claim if succeeds {
    is_gathered(@rows, old @rows + old rows, @sources) and @keeps_ties()
  }

  claim if succeeds {
    every at, source in @sources {
      if source < old @rows.size { identical(@dates[at], (old @dates)[source]) }
    }
  }

  claim if succeeds {
    every at, row in @rows {
      if @sources[at] >= old @rows.size { date(row) returns own and identical(@dates[at], own) }
    }
  }

  // All that can fail comes before the log is touched.
  added = DatedLog(rows, date)
  spec sorted = added
  spec places = sources_after(@rows.size, added.sources)
  proof gathered_after(@rows, added.rows, old rows, added.sources)
  @merge(added)
  prove every at, source in @sources {
    if source < old @rows.size {
      places[source] == source and identical(@dates[at], (old @dates)[source])
    } else {
      places[source] >= old @rows.size
        and identical(@rows[at], sorted.rows[source - old @rows.size])
        and identical(@dates[at], sorted.dates[source - old @rows.size])
    }
  }

  proof gathered_twice(@rows, old @rows + sorted.rows, old @rows + old rows, @sources, places)
  @sources = proof_only(@sources.map(source => places[source]))
}

fn DatedLog.merge(edit self, take added: DatedLog<Row, Date>) {
  spec rows = old @rows + old added.rows
  spec dates = old @dates + old added.dates

  claim never panics
  claim @rows.size == old @rows.size + old added.rows.size
  claim is_gathered(@rows, rows, @sources) and is_gathered(@dates, dates, @sources)
  claim @keeps_ties()

  places = late_places(@dates, added.dates)
  proof insertion.each_goes_in_once(@rows.size, added.rows.size, places)
  @sources = proof_only(insertion.sources_for(@rows.size, added.rows.size, places))
  insert_all(edit @dates, take added.dates, places)
  insert_all(edit @rows, take added.rows, places)
}
