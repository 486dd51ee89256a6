import ./fixtures { date }

test "days count from the first of this month, for two years" {
  calendar = Calendar { today: date("2027-01-08") }
  expect calendar.day(date("2027-01-01")) == 0 and calendar.day(date("2027-03-01")) == 59
  expect calendar.date(59) == date("2027-03-01")
  expect calendar.days() == 731 and calendar.last_date() == date("2028-12-31")

  leap_february = calendar.months()[13]
  expect (leap_february.first, leap_february.end) == (396, 425)
}

test "every date survives the trip to a day and back" (any_date: Date) {
  calendar = Calendar { today: date("2027-01-31") }
  expect calendar.date(calendar.day(any_date)) == any_date
}

test "a Saturday or a Sunday gives way to the Monday after, and a weekday stays" {
  calendar = Calendar { today: date(each("2027-01-08", "2027-01-31")) }

  // Day 0 is a Friday.
  expect List.filled_by(9, day => calendar.weekday_from(day)) == [0, 3, 3, 3, 4, 5, 6, 7, 10]
}

expect spread(10, 4) == [2, 3, 2, 3]
