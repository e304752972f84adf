fn closed_weekdays(year: time.Year) -> Text {
  days = time.Date { year, month: 1, day: 1 }.through(time.Date { year, month: 12, day: 31 })
  closed = days.filter(day => day.weekday() <= 5 and not is_working_day(day))
  closed.map(day => "{day.day}/{day.month}").join(" ")
}

test "bank holidays, with Christmas on a Friday, a Saturday and a Monday" {
  expect closed_weekdays(2026) == "1/1 3/4 6/4 4/5 25/5 31/8 25/12 28/12"
  expect closed_weekdays(2027) == "1/1 26/3 29/3 3/5 31/5 30/8 27/12 28/12"
  expect closed_weekdays(2028) == "3/1 14/4 17/4 1/5 29/5 28/8 25/12 26/12"
}

test "Christmas and New Year on a Sunday" {
  expect closed_weekdays(2033).ends_with("29/8 26/12 27/12")
  expect closed_weekdays(2034).starts_with("2/1 7/4")
}

test "Easter at its earliest and latest, and in the years that need a correction" {
  for easter in ["2285-03-22", "2038-04-25", "2049-04-18", "2076-04-19"] {
    day = time.Date.parse(easter) else panic("that's a date")
    expect easter_sunday(day.year) == day
  }
}

test "in summer, London's day begins an hour before UTC's" {
  for (moment, day) in [
    ("2027-03-01T23:30:00Z", "2027-03-01"),
    ("2027-06-01T23:30:00Z", "2027-06-02"),
  ] {
    expect today(time.parse(moment) else panic("that's a time")).text() == day
  }
}
