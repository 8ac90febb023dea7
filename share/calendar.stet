// When a musician practises, and how long she allows for proofreading.
import time { Date }

pub table Weekday | title: Str {
  monday          | "Monday"
  tuesday         | "Tuesday"
  wednesday       | "Wednesday"
  thursday        | "Thursday"
  friday          | "Friday"
  saturday        | "Saturday"
  sunday          | "Sunday"
}

// A form shows the message that follows each `where`.
pub type PracticeDays = List<Weekday> where 1 <= it.size <= 7, "Choose at least one practice day."

// The calendar days that are allowed for proofreading.
pub type Allowance = Int where 0 <= it <= 14, "Enter a number of days from 0 to 14."

// Only the server knows the zones, so it tests the name.
pub data Calendar { zone: Text, practice_days: PracticeDays, allowance: Allowance }

// Boards that were saved without a calendar are read with this one, so it mustn't change.
pub const first_calendar = Calendar {
  zone: "UTC",
  practice_days: [:monday, :tuesday, :wednesday, :thursday, :friday, :saturday, :sunday],
  allowance: 2,
}

// Her nth day of practice after `start`, which doesn't count itself.
pub fn Calendar.practice_day(self, start: Date, n: Int) -> Date {
  require n >= 1
  claim @is_nth_practice(start.weekday(), time.days_between(start, result), n)

  shift(start, @days_to_practice(start.weekday(), n))
}

// Whole weeks are skipped, since a long piece can take thousands of them.
fn Calendar.days_to_practice(self, weekday: Int, n: Int) -> Int {
  require 1 <= weekday <= 7 and n >= 1
  claim @is_nth_practice(weekday, result, n)

  per_week = Weekday.all.count(day => @practice_days.has(day))
  weeks = (n - 1) / per_week
  var days = weeks * 7, left = n - weeks * per_week
  proof weeks_add_up(self, weekday, weeks)
  while left > 0 {
    invariant days >= 0 and left >= 0 and @practice_count(weekday, days) + left == n
    invariant left > 0 or @is_nth_practice(weekday, days, n)

    days += 1
    if @practice_days.has(Weekday.all[(weekday - 1 + days) % 7]) { left -= 1 }
  }

  days
}

// The day that's `days` after one with this weekday is her nth day of practice since then.
pub spec fn Calendar.is_nth_practice(self, weekday: Int, days: Int, n: Int) -> Bool {
  days >= 1 and @practises(weekday + days) and @practice_count(weekday, days) == n
}

spec fn Calendar.practice_count(self, weekday: Int, days: Int) -> Int {
  if days <= 0 { return 0 }
  @practice_count(weekday, days - 1) + Int(@practises(weekday + days))
}

// Monday is 1, and so is 8.
spec fn Calendar.practises(self, weekday: Int) -> Bool {
  @practice_days.has(match weekday % 7 {
    1 => :monday
    2 => :tuesday
    3 => :wednesday
    4 => :thursday
    5 => :friday
    6 => :saturday
    else => :sunday
  })
}

proof fn weeks_add_up(calendar: Calendar, weekday: Int, weeks: Int) {
  require 1 <= weekday <= 7 and weeks >= 0
  claim calendar.practice_count(weekday, weeks * 7)
    == weeks * Weekday.all.count(day => calendar.practice_days.has(day))

  if weeks > 0 {
    weeks_add_up(calendar, weekday, weeks - 1)
    one_more_week(calendar, weekday, (weeks - 1) * 7)
  }
}

proof fn one_more_week(calendar: Calendar, weekday: Int, days: Int) {
  require weekday >= 1 and days >= 0
  claim calendar.practice_count(weekday, days + 7) - calendar.practice_count(weekday, days)
    == Weekday.all.count(day => calendar.practice_days.has(day))

  prove calendar.practice_count(weekday, days + 7) - calendar.practice_count(weekday, days)
      == [1, 2, 3, 4, 5, 6, 7].count(it => calendar.practises(weekday + days + it)) by {
    unfold calendar.practice_count(weekday, days + 7) 7
  }
}

pub fn shift(date: Date, days: Int) -> Date {
  claim time.days_between(date, result) == days

  date.plus_days(days) else panic("even the slowest piece is learned within 200 years")
}

// The date in her zone, with the calendar that her board's other dates are worked out by.
pub data Today { date: Date, calendar: Calendar }

pub const max_promise_days = 365

pub fn Today.may_promise(self, date: Date) -> Bool {
  0 <= time.days_between(@date, date) <= max_promise_days
}

pub fn Today.words(self, date: Date) -> Text {
  year: Text = if date.year == @date.year { "" } else { " {date.year}" }
  "{Weekday.all[date.weekday() - 1].title} {date.day} {time.month_names[date.month - 1]}{year}"
}
