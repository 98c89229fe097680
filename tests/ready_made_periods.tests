import mo { Common, DatedLog, Period }
import /src/helpers { Day }
import ./log_helpers { Visit, periods_from, sample_log, short_log }

test "distinct and most common visitors" {
  log = sample_log()
  periods = [Period(1, 2), Period(3, 3), Period(8, 9)]
  expect log.distinct_counts(periods, visit => visit.visitor) == [2, 2, 0]
  expect log.most_common(periods, visit => visit.visitor)
    == [Common<Text> { value: "Bo", count: 3 }, Common<Text> { value: "Ann", count: 1 }, none]
}

test "the answers equal those from scratch" (rows: List<(Day, Day)>, picks: List<(Day, Day)>) {
  log = DatedLog(rows, row => Int(row.0))
  periods = periods_from(picks)
  distinct = log.distinct_counts(periods, row => row.1)
  common = log.most_common(periods, row => row.1)
  expect distinct.size == periods.size and common.size == periods.size
  for i, period in periods {
    values = rows.filter(row => period.first <= row.0 <= period.last).map(row => row.1)
    counted = values.map(value => Common { value, count: values.count(other => other == value) })
    expect distinct[i] == Set.of(values).size
    expect common[i] == counted.min_by(entry => (-entry.count, entry.value))
  }
}

test "a value is asked for once from each row that's in a period, and from no other" {
  var asked = List<Int>()
  _ = sample_log().distinct_counts([Period(7, 9), Period(2, 3), Period(3, 5)], visit => {
    asked.push(visit.minutes)
    visit.day
  })

  expect asked == [3, 40, 8, 9]
}

fn noted_visitor(edit asked: List<Int>, visit: Visit) -> Text {
  asked.push(visit.minutes)
  visit.visitor
}

test "a report and most_common ask for values in the log's order too" {
  (log, periods) = (short_log(), [Period(6, 9), Period(1, 2), Period(1, 1)])
  var by_report = List<Int>(), by_most_common = List<Int>()
  _ = log.report(periods, visit => noted_visitor(edit by_report, visit), 2, 2)
  _ = log.most_common(periods, visit => noted_visitor(edit by_most_common, visit))
  expect by_report == [12, 5, 3, 2] and by_most_common == [12, 5, 3, 2]
}

data Unknown {}

fn known_visitor(visit: Visit) -> Text {
  if visit.visitor == "Cy" { fail Unknown {} }
  visit.visitor
}

test "a failure to get a value is passed on" {
  log = sample_log()
  expect log.distinct_counts([Period(3, 3)], known_visitor) fails Unknown {}
  expect log.most_common([Period(3, 3)], known_visitor) fails Unknown {}
}

test "rows and values may be borrowed text" {
  log = DatedLog("bo ann cy bo".words().list(), word => word.size)
  periods = [Period(2, 2)]
  expect log.distinct_counts(periods, word => word) == [2]
  expect log.most_common(periods, word => word)[0]?.value == "bo"
  expect log.report(periods, word => word, 2, 1)[0].top[1].value == "cy"
}
