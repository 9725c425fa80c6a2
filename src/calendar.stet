// Days, as they're counted and written.
import time { Date }

// A count from 1970-01-01, as `Date.day_number` gives it.
pub type Day = Int

pub fn spelling(day: Day) -> Text { "{Date.from_day_number(day)}" }
