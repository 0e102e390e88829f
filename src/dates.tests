// Short ways to write the dates of 2027 in tests. January 4 is a Monday.
import time
import ./calendar { Day }

pub fn date(month: Int, day: Int) -> time.Date {
  time.Date.of(2027, month, day) else panic("there's no such date")
}

pub fn january(day: Int) -> Day { date(1, day).day_number() }
