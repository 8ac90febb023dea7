// When a musician practises, and how long she allows for proofreading.

pub table Weekday | title: Str {
  monday          | "Monday"
  tuesday         | "Tuesday"
  wednesday       | "Wednesday"
  thursday        | "Thursday"
  friday          | "Friday"
  saturday        | "Saturday"
  sunday          | "Sunday"
}

// A form shows the message that follows each `where`.
pub type PracticeDays = List<Weekday> where 1 <= it.size <= 7, "Choose at least one practice day."

// The calendar days that are allowed for proofreading.
pub type Allowance = Int where 0 <= it <= 14, "Enter a number of days from 0 to 14."

// Only the server knows the zones, so it tests the name.
pub data Calendar { zone: Text, practice_days: PracticeDays, allowance: Allowance }

// Boards that were saved without a calendar are read with this one, so it mustn't change.
pub const first_calendar = Calendar {
  zone: "UTC",
  practice_days: [:monday, :tuesday, :wednesday, :thursday, :friday, :saturday, :sunday],
  allowance: 2,
}
