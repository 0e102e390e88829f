// Short ways to write dates in tests. December 7, 2026 and January 4, 2027 are Mondays.
import time
import ./calendar { Day }

// In 2027.
pub fn date(month: Int, day: Int) -> time.Date {
  time.Date.of(2027, month, day) else panic("there's no such date")
}

pub fn january(day: Int) -> Day { date(1, day).day_number() }

pub fn december(day: Int) -> Day {
  (time.Date.of(2026, 12, day) else panic("there's no such date")).day_number()
}
