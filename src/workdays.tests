import ./value_helpers { march }

expect date_of(march(1), 5) == march(5)
expect date_of(march(1), 6) == march(8)
expect date_of(march(4), 3) == march(8)
expect date_of(march(each(6, 7)), 1) == march(8)

expect day_on(march(1), march(each(6, 7, 8))) == 6
expect day_on(march(8), march(5)) == 0

test "working days are numbered as they would be by counting on a calendar" (offset: i16) {
  start = march(1).plus_days(offset) else panic("that's within a century")
  var day = 1
  for date in start.through(start.plus_days(30) else panic("so is that")) {
    expect day_on(start, date) == day
    if date.weekday() is 6 | 7 { continue }
    expect date_of(start, day) == date
    day += 1
  }
}
