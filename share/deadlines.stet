// When a passage's next step is due. The page works this out from today's date, so that a board
// doesn't have to be read again to see whether midnight has passed.
import time { Date }
import ./calendar { shift, Today }
import ./lead { Need }
import ./stages { Stage, Step }

// The date from which her days of practice are counted. It's `today` while she can't begin.
pub type Start = today | on(Date)

// `reached` is the day on which she comes to the passage.
pub data Deadline { step: Step, due: Date, reached: Date }

// Gives none for a passage that's proofread, learned or for later.
pub fn Deadline.of(today: Today, stage: Stage, need: Need, start: Start) -> Deadline? {
  step = try stage.step()
  :ahead(lead) = need else return none
  starting_date = if start is :on(date) { date } else { today.date }
  reached = today.calendar.practice_day(starting_date, lead.days() + 1)
  days_before = if step == :proofreading { 1 } else { 1 + today.calendar.allowance }
  Deadline { step, due: shift(reached, -days_before), reached }
}
