fn at(text: Str) -> Moment { time.parse(text) else panic("that's a time") }

fn touched_in_2024(period: Period) -> List<Int> {
  List
    .filled_by(12, index => index + 1)
    .filter(month => period.touches(YearMonth { year: 2024, month }))
}

test "a period includes its start, and not its end" {
  (from, until) = (at("2024-07-01T00:00:00Z"), at("2024-09-01T00:00:00Z"))
  period = Period { from, until }
  expect period.has(from) and period.has(until - 1us)
  expect not period.has(from - 1us) and not period.has(until)
  expect touched_in_2024(period) == [7, 8]
  expect touched_in_2024(Period { from: from - 1us, until: until + 1us }) == [6, 7, 8, 9]
}

test "a month begins at the site's midnight" {
  july = Period { months: [7], offset: -480 }
  year = each("1850", "2024")
  (start, end) = (at("{year}-07-01T00:00:00-08:00"), at("{year}-08-01T00:00:00-08:00"))
  expect july.has(start) and july.has(end - 1us)
  expect not july.has(start - 1us) and not july.has(end)
  expect start_of_day(time.date(start), -480) == start
}

test "an offset takes a season into the next block or the one before" {
  expect touched_in_2024(Period { months: [12, 6] }) == [6, 12]
  expect touched_in_2024(Period { months: [12, 6], offset: -1 }) == [1, 6, 7, 12]
  expect touched_in_2024(Period { months: [12, 6], offset: 1439 }) == [5, 6, 11, 12]
}

test "a month is only touched if one moment of it meets all of the limits" {
  june = Period { months: [6], offset: -480 }
  end = at("2024-07-01T08:00:00Z")
  expect touched_in_2024(Period { ..june, from: end - 1us }) == [7]
  expect touched_in_2024(Period { ..june, from: end }) == []
  expect touched_in_2024(Period { ..june, until: at("2024-06-01T08:00:00Z") }) == []
}

test "the months go on past both ends of the calendar" {
  (first, last) = (at("0000-01-01T00:00:00Z"), at("9999-12-31T23:59:59.999999Z"))
  for month in 1..=12 {
    expect Period { months: [month], offset: -1 }.has(first) == (month == 12)
    expect Period { months: [month], offset: 1 }.has(last) == (month == 1)
  }
}
