fn day(text: Str) -> Day { (Date.parse(text) else panic("it's a date")).day_number() }

fn due(start: Str, count: Int, holidays: [Str] = []) -> Text {
  spelling(due_day(day(start), count, Set.of(holidays.map(day))))
}

test "a deadline skips weekends and holidays, and never counts its first day" {
  expect due("2027-06-07", 1) == "2027-06-08"
  expect due(each("2027-06-04", "2027-06-05", "2027-06-06"), 1) == "2027-06-07"
  expect due("2027-06-04", 1, ["2027-06-04", "2027-06-05"]) == "2027-06-07"
  expect due("2027-06-04", 2, ["2027-06-09", "2027-06-07"]) == "2027-06-10"
  expect due("2027-06-07", 365) == "2028-10-30"
}

test "a deadline may fall after the last date that can be written" {
  expect due("9999-12-30", 1) == "9999-12-31"
  expect due("9999-12-31", 1) == "10000-01-03"
  expect due("9999-12-31", 42) == "10000-02-29"
  expect due("9999-12-31", 365) == "10001-05-25"
}

test "the working days are Monday to Friday, in any year" (number: DayNumber) {
  is_weekday = Date.from_day_number(number).weekday() <= 5
  expect (due_day(number - 1, 1, Set()) == number) == is_weekday
}
