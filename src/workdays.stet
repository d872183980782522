// Converts between dates and a hire's working days. Day 1 is their first, and weekends have no
// number, so a plan that's made in working days can't put anything on one.
import time { Date }

pub fn is_working_day(date: Date) -> Bool { date.weekday() <= 5 }

// The working day that falls on `date`, or on the Monday after if that's a weekend. It's 0 or less
// before the hire starts.
pub fn day_on(start: Date, date: Date) -> Int { weekdays_before(date) - weekdays_before(start) + 1 }

pub fn date_of(start: Date, day: Int) -> Date {
  claim result.weekday() != 6 and result.weekday() != 7
  claim if day >= 1 { result.day_number() >= start.day_number() }
  claim day_on(start, result) == day

  // No two weekdays have the same number.
  claim every other: Date {
    if other.weekday() <= 5 and day_on(start, other) == day { other == result }
  }

  weekdays = weekdays_before(start) + day - 1
  Date.from_day_number(a_monday + weekdays.floor_div(5) * 7 + weekdays.floor_mod(5))
}

// The day number of December 29, 1969, which weekdays are counted from.
const a_monday = -3

fn weekdays_before(date: Date) -> Int {
  days = date.day_number() - a_monday
  days.floor_div(7) * 5 + min(days.floor_mod(7), 5)
}
