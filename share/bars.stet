// Bars, and how they're counted. A form shows the message that follows each `where`.

pub const max_bar = 9_999

pub type Bar = Int where 1 <= it <= max_bar, "Enter a number from 1 to 9999."

// The last bar that she has learned, which is 0 before she begins.
pub type Place = Int
  where 0 <= it <= max_bar, "Enter the last bar that you've learned, or 0 if you haven't begun."

// Bars a day.
pub type Pace = Int where 1 <= it <= 999, "Enter a pace from 1 to 999 bars a day."
