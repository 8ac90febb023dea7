// Tests write a day of January 2027 by its number. The 8th is a Friday.
pub fn january(day: Int) -> Date { shift(Date { year: 2027, month: 1, day: 1 }, day - 1) }

test "a date has its weekday, and its year if that isn't this one" {
  today = Today { date: january(8), calendar: first_calendar }
  expect today.words(january(11)) == "Monday 11 January"
  expect today.words(Date { year: 2027, month: 12, day: 31 }) == "Friday 31 December"
  expect today.words(Date { year: 2028, month: 1, day: 8 }) == "Saturday 8 January 2028"
  expect today.words(Date { year: 2026, month: 12, day: 27 }) == "Sunday 27 December 2026"
}

type Count = Int where 1 <= it <= 10_000

test "skipping weeks finds the same practice day as counting a day at a time" (
  practice_days: PracticeDays,
  start: u16,
  n: Count,
) {
  var date = january(start), counted = 0
  while counted < n {
    date = shift(date, 1)
    if practice_days.any(day => Int(day) + 1 == date.weekday()) { counted += 1 }
  }

  expect Calendar { ..first_calendar, practice_days }.practice_day(january(start), n) == date
}
