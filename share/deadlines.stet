// When a passage's next step is due. The page works this out from today's date, so that a board
// doesn't have to be read again to see whether midnight has passed.
import time { Date }
import ./calendar { Calendar, shift, Today }
import ./lead { Lead, Need }
import ./stages { Stage, Step }

// The date from which her days of practice are counted. It's `today` while she can't begin.
pub type Start = today | on(Date)

// The day on which she comes to some bars, if she first has `lead` to learn. The forecast both
// chooses its gap and dates it by this.
pub fn day_reached(her_calendar: Calendar, starting_date: Date, lead: Lead) -> Date {
  her_calendar.practice_day(starting_date, lead.days() + 1)
}

// `reached` is the day on which she comes to the passage.
pub data Deadline { step: Step, due: Date, reached: Date }

// Gives none for a passage that's proofread, learned or for later.
pub fn Deadline.of(today: Today, stage: Stage, need: Need, start: Start) -> Deadline? {
  spec from = match start {
    :today => today.date
    :on(date) => date
  }

  spec is_transcribed = stage is :to_proofread | :proofreading

  claim (result is none) == (stage == :proofread or need is :for_later | :passed)
  claim if result is some(it) and need is :ahead(ahead) {
    today.calendar.is_nth_practice(
      from.weekday(),
      time.days_between(from, it.reached),
      ahead.bars / ahead.pace + 1,
    )
      and (it.step == :proofreading) == is_transcribed
      and time.days_between(it.due, it.reached)
        == (if is_transcribed { 1 } else { 1 + today.calendar.allowance })
  }

  // Work that comes on its due date never keeps her waiting.
  claim if result is some(it) { it.due < it.reached }

  step = try stage.step()
  :ahead(lead) = need else return none
  starting_date = if start is :on(date) { date } else { today.date }
  reached = day_reached(today.calendar, starting_date, lead)
  days_before = if step == :proofreading { 1 } else { 1 + today.calendar.allowance }
  Deadline { step, due: shift(reached, -days_before), reached }
}

// How a promise stands. Each case but the first has the date that was promised.
pub type Verdict = unpromised | passed(Date) | late(Date, days: Int) | in_time(Date)

pub fn Deadline.verdict(self, promise: Date?, today: Today) -> Verdict {
  claim match result {
    :unpromised => promise is none
    :passed(date) => promise == date and date < today.date
    :late(date, days) =>
      promise == date and today.date <= date and days >= 1 and time.days_between(@due, date) == days
    :in_time(date) => promise == date and today.date <= date <= @due
  }

  date = promise else return :unpromised
  if date < today.date { return :passed(date) }
  if date > @due { :late(date, time.days_between(@due, date)) } else { :in_time(date) }
}

pub fn Verdict.sentence(self, who: Str, work: Str, today: Today) -> Text {
  match self {
    :unpromised => "Nobody has promised a date."
    :passed(date) => "{who} promised {work} by {today.words(date)}, and that has passed."
    :late(date, days) => "{who} has promised {work} by {today.words(date)}, which is {days.with_noun("day", "days")} late."
    :in_time(date) => "{who} has promised {work} by {today.words(date)}, which is in time."
  }
}
