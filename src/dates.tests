// Short ways to write dates in tests. They're in 2027 unless they say so, and January 4 is a
// Monday.
import time
import ./calendar { Day }

pub fn date(month: Int, day: Int) -> time.Date {
  time.Date.of(2027, month, day) else panic("there's no such date")
}

pub fn january(day: Int) -> Day { date(1, day).day_number() }

pub fn in_2026(month: Int, day: Int) -> time.Date {
  time.Date.of(2026, month, day) else panic("there's no such date")
}
