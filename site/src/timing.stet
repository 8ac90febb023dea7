// Whether a passage will arrive in time, and the sentences that say so.
import ../../share/calendar { Today }
import ../../share/deadlines { Deadline }
import ../../src/reports { PassageReport }

pub fn deadline(passage: PassageReport, today: Today) -> Deadline? {
  Deadline.of(today, passage.stage, passage.need, passage.start)
}

pub fn due_words(deadline: Deadline, today: Today) -> Text {
  due = if deadline.due < today.date { "was due" } else { "due" }
  "{deadline.step.title} {due} {today.words(deadline.due)}"
}
