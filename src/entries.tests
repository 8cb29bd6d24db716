import ./fixtures { day }

test "a window ends with the calendar" {
  eve = Date { year: 9999, month: 12, day: 30 }
  expect window_from(eve, each(1, 2, 366)) == Span { first: eve, last: last_date }
  expect window_from(day(0), 0).last == day(0)
  expect window_from(day(0), 366).last == Date { year: 2027, month: 1, day: 2 }
}
