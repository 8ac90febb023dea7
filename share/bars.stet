// Bars, and how they're counted. A form shows the message that follows each `where`.

pub const max_bar = 9_999

pub type Bar = Int where 1 <= it <= max_bar, "Enter a number from 1 to 9999."

// The last bar that she has learned, which is 0 before she begins.
pub type Place = Int
  where 0 <= it <= max_bar, "Enter the last bar that you've learned, or 0 if you haven't begun."

// Bars a day.
pub type Pace = Int where 1 <= it <= 999, "Enter a pace from 1 to 999 bars a day."

// A run of bars, which includes both of its ends.
pub data Span { first: Bar, last: Bar } where first <= last

pub fn Span.size(self) -> Int { @last - @first + 1 }
pub fn Span.has(self, bar: Int) -> Bool { @first <= bar <= @last }

pub fn Span.overlaps(self, other: Span) -> Bool {
  claim result == (any bar in @first..=@last { other.first <= bar <= other.last })

  @has(other.first) or other.has(@first)
}

// Cuts the span into runs of `size` bars. The last may be shorter.
pub fn Span.divide(self, size: Bar) -> List<Span> {
  claim every run in result { @first <= run.first and run.last <= @last }
  claim every later in 0..result.size {
    every earlier in 0..later { result[earlier].last < result[later].first }
  }

  claim every bar in @first..=@last {
    any run in result { run.first <= bar <= run.last }
  }

  var runs = List<Span>(), first: Int = @first
  while first <= @last {
    invariant every bar in @first..min(first, @last + 1) {
      any run in runs { run.first <= bar <= run.last }
    }

    runs.push(Span { first, last: min(first + size - 1, @last) })
    first += size
  }

  runs
}

// The bars before `bar`, and the rest. Gives none if either would be empty.
pub fn Span.split_at(self, bar: Int) -> (Span, Span)? {
  claim (result is not none) == (@first + 1 <= bar <= @last)
  claim if result is some((before, rest)) {
    (before.first, rest.first, rest.last) == (@first, bar, @last)
      and before.last == bar - 1
      and every it: Int { Int(before.has(it)) + Int(rest.has(it)) == Int(@has(it)) }
  }

  if bar <= @first or bar > @last { return none }
  (Span { first: @first, last: bar - 1 }, Span { first: bar, last: @last })
}

// A screen reader may read "5–8" as a subtraction, or skip the dash.
pub fn Span.words(self) -> Text {
  if @first == @last { "bar {@first}" } else { "bars {@first} to {@last}" }
}

pub fn Span.heading(self) -> Text { @words().replace("bar", "Bar") }

// What these bars are called away from their piece, as in "bars 9 to 16 of Nocturne".
pub fn Span.full_name(self, title: Str) -> Text { "{@words()} of {title}" }
pub fn Span.full_heading(self, title: Str) -> Text { "{@heading()} of {title}" }

// The runs of a piece's bars that are in none of `spans`.
pub fn left_out(spans: [Span], bar_count: Bar) -> List<Span> {
  var gaps = List<Span>(), next = 1
  for span in spans.sorted_by(it => it.first) {
    if next < span.first { gaps.push(Span { first: next, last: span.first - 1 }) }
    next = max(next, span.last + 1)
  }

  if next <= bar_count { gaps.push(Span { first: next, last: bar_count }) }
  gaps
}
