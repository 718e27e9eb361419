fn at(text: Str) -> Text {
  "{containing(time.parse(text) else panic("that isn't a time"))}"
}

test "a month begins and ends in UTC" {
  expect at("2027-03-31T23:59:59.999Z") == "2027-03" and at("2027-04-01T00:00:00Z") == "2027-04"
  expect at("2027-03-31T19:00:00-05:00") == "2027-04"
    and at("2027-04-01T00:30:00+01:00") == "2027-03"
  expect at("2027-12-31T23:59:59.999Z") == "2027-12" and at("2028-01-01T00:00:00Z") == "2028-01"
  expect at("2028-02-29T23:59:59.999Z") == "2028-02"
}

test "a month has its first moment and its last" (month: YearMonth) {
  expect containing(month.first_day().start_of_day()) == month
  expect containing(month.last_day().start_of_day() + 24h - 1ms) == month
}

test "a statement is due by the last day of the following month" {
  (billed, due) =
    each(("2027-01", "2027-02-28"), ("2028-01", "2028-02-29"), ("2026-12", "2027-01-31"))
  month = YearMonth.parse(billed) else panic("that isn't a month")
  expect "{due_date(month)}" == due
  midnight = due_date(month).start_of_day() + 24h
  expect not is_past_due(month, midnight - 1ms) and is_past_due(month, midnight)
}
