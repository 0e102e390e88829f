import ./dates { january }

test "weekends and holidays are skipped" {
  calendar = Calendar([january(12), january(11)])
  expect calendar.nth_working_day(january(4), 5) == january(8)
  expect calendar.nth_working_day(january(4), 6) == january(13)
  expect calendar.nth_working_day(january(9), 1) == january(13)
}

test "a holiday on a weekend, or one that's listed twice, isn't taken off twice" {
  calendar = Calendar([january(9), january(5), january(5)])
  expect calendar.position(january(18)) - calendar.position(january(4)) == 9
}

test "the calendar ends with the year 9999" {
  expect time.Date.from_day_number(last_day).text() == "9999-12-31"
  expect Calendar([]).nth_working_day(last_day, 1) == last_day
  expect Calendar([]).nth_working_day(last_day, 2) is none
  expect Calendar([]).nth_working_day(last_day + 1, 1) is none
}

type Near = Int where -20 <= it <= 20  // These straddle day 0.
type Count = Int where 1 <= it <= 20

test "it agrees with walking through the dates" (offsets: List<Near>, from: Near, count: Count) {
  holidays = offsets.map(offset => Day(offset))
  var day: Day = from - 1, left: Int = count
  while left > 0 {
    day += 1
    if time.Date.from_day_number(day).weekday() <= 5 and not holidays.has(day) { left -= 1 }
  }

  expect Calendar(holidays).nth_working_day(from, count) == day
}
