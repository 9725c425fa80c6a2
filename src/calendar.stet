// Days, as they're counted and written.
import time { Date, DayNumber }

// A count from 1970-01-01, as `Date.day_number` gives it. It isn't a Date, since those end with the
// year 9999 and a deadline may fall after that.
pub type Day = Int

const days_in_400_years = 146_097  // The calendar then repeats.

pub fn spelling(day: Day) -> Text {
  if DayNumber.of(day) is some(number) { return "{Date.from_day_number(number)}" }
  alike = Date.from_day_number(day - days_in_400_years)
  "{alike.year + 400}-{alike.month.zero_pad(2)}-{alike.day.zero_pad(2)}"
}

// Day 0 was a Thursday, so days 2 and 3 were a weekend.
pub spec fn is_working_day(day: Int, holidays: Set<Day>) -> Bool {
  day.floor_mod(7) != 2 and day.floor_mod(7) != 3 and not holidays.has(day)
}

// The number of working days after `start` and before `end`.
pub spec fn working_days_between(start: Int, end: Int, holidays: Set<Day>) -> Int {
  decreases max(end - start, 0)
  claim result >= 0

  if end <= start + 1 { return 0 }
  working_days_between(start, end - 1, holidays)
    + if is_working_day(end - 1, holidays) { 1 } else { 0 }
}

// Returns the last of the first `count` working days after `start`.
pub fn due_day(start: Day, count: Int, holidays: Set<Day>) -> Day {
  require count >= 1
  claim result > start and is_working_day(result, holidays)

  // A day is after it just when that many whole working days have gone by.
  claim every today: Int {
    (today > result) == (working_days_between(start, today, holidays) >= count)
  }

  var day = start, passed = 0
  while passed < count {
    invariant passed == working_days_between(start, day + 1, holidays)

    day += 1
    days_since_monday = (day + 3).floor_mod(7)
    if days_since_monday < 5 and not holidays.has(day) { passed += 1 }
  }

  day
}
