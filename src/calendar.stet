// Working days, which are Monday to Friday apart from holidays.
import time

// A date as a count of days from January 1, 1970.
pub type Day = time.DayNumber

// A day, or the one after the last, so that it can end a range.
pub type Boundary = Int where -719_528 <= it <= 2_932_897

pub const last_day = 2_932_896  // December 31, 9999

// Holidays on a weekend are left out of `days_off`, so that no day is taken off twice.
pub type Calendar { days_off: List<Day> }
  claim every i in 0..@days_off.size, j in 0..i { @days_off[j] < @days_off[i] }
  claim every day in @days_off { is_weekday(day) }

// Day 0 was a Thursday, so adding 3 counts from a Monday.
pub spec fn is_weekday(day: Int) -> Bool { (day + 3).floor_mod(7) < 5 }

pub spec fn Calendar.is_working(self, day: Int) -> Bool {
  is_weekday(day) and not @days_off.any(off => off == day)
}

// The working days in `from..to`, counted one by one.
pub spec fn Calendar.working_days(self, from: Int, to: Int) -> Int {
  claim result >= 0
  decreases max(to - from, 0)

  if to <= from { return 0 }
  @working_days(from, to - 1) + if @is_working(to - 1) { 1 } else { 0 }
}

pub fn is_weekend(day: Day) -> Bool { (day + 3).floor_mod(7) >= 5 }

pub fn Calendar.new(holidays: [Day]) -> Calendar {
  claim every day: Day {
    result.is_working(day) == (is_weekday(day) and not holidays.has(day))
  }

  var days_off = holidays.filter(day => not is_weekend(day))
  days_off.sort()
  days_off.dedup()
  Calendar { days_off }
}

// What `position` works out, with a plain count in place of its binary search.
spec fn Calendar.rank(self, day: Int) -> Int {
  (day + 3).floor_div(7) * 5 + min((day + 3).floor_mod(7), 5) - @days_off.count(off => off < day)
}

proof fn rank_counts_one_day(calendar: Calendar, day: Int) {
  claim calendar.rank(day + 1) - calendar.rank(day) == if calendar.is_working(day) { 1 } else { 0 }
}

proof fn rank_counts_working_days(calendar: Calendar, from: Int, to: Int) {
  require from <= to
  claim calendar.rank(to) - calendar.rank(from) == calendar.working_days(from, to)
  decreases to - from

  if from < to { rank_counts_working_days(calendar, from, to - 1) }
}

// Numbers the working days. The difference of two positions is the working days between them.
pub fn Calendar.position(self, day: Boundary) -> Int {
  claim result == @rank(day)

  weekdays = (day + 3).floor_div(7) * 5 + min((day + 3).floor_mod(7), 5)
  weekdays - @days_off.partition_point(off => off < day)
}

// The working days in `from..to`.
pub fn Calendar.days_between(self, from: Boundary, to: Boundary) -> Int {
  claim result == @working_days(from, to)

  if to <= from { return 0 }
  proof rank_counts_working_days(self, from, to)
  @position(to) - @position(from)
}

// Whether it's a weekend or a holiday.
pub fn Calendar.is_day_off(self, day: Day) -> Bool {
  claim result != @is_working(day)

  @position(day) == @position(day + 1)
}

// Returns the last of `count` working days from `from` on, or none if the calendar ends first.
pub fn Calendar.nth_working_day(self, from: Boundary, count: Int) -> Day? {
  require 1 <= count <= last_day
  claim if result is some(day) {
    day >= from and @is_working(day) and @working_days(from, day + 1) == count
  }

  claim if count == 1 and result is some(first) {
    every day in from..first { not @is_working(day) }
  }

  claim (result is none) == (@working_days(from, last_day + 1) < count)

  target = @position(from) + count
  var low: Boundary = from, high: Boundary = last_day + 1
  if @position(high) < target { return none }
  while high - low > 1 {
    invariant from <= low < high and @rank(low) < target <= @rank(high)

    middle = low + (high - low) / 2
    if @position(middle) < target { low = middle } else { high = middle }
  }

  // The rank rises between `low` and the day after it, so `low` is a working day.
  proof rank_counts_one_day(self, low)
  prove every day in from..low { count != 1 or not @is_working(day) } by {
    rank_counts_working_days(self, from, day)
    rank_counts_working_days(self, day + 1, low)
  }

  low
}
