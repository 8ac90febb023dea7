// Whether a passage will arrive in time, and the sentences that say so.
import ../../share/calendar { Today }
import ../../share/deadlines { Deadline, Verdict }
import ../../src/reports { PassageReport }

pub fn deadline(passage: PassageReport, today: Today) -> Deadline? {
  Deadline.of(today, passage.stage, passage.need, passage.start)
}

pub fn due_words(deadline: Deadline, today: Today) -> Text {
  due = if deadline.due < today.date { "was due" } else { "due" }
  "{deadline.step.title} {due} {today.words(deadline.due)}"
}

// Someone who can't sign in can't deliver, so their promise counts as none.
pub fn verdict(passage: PassageReport, deadline: Deadline, today: Today) -> Verdict {
  claim (result is :in_time(_))
    == (not passage.is_holder_disabled
      and passage.promise is some(date)
      and today.date <= date <= deadline.due)

  deadline.verdict(if passage.is_holder_disabled { none } else { passage.promise }, today)
}

pub fn promise_words(passage: PassageReport, deadline: Deadline, today: Today) -> Text {
  verdict(passage, deadline, today).sentence(passage.worker, "the {deadline.step.name}", today)
}

// What her forecast adds about the passage that will stop her first.
pub fn arrival(passage: PassageReport, today: Today) -> Text {
  found = deadline(passage, today) else panic("a passage that can stop her has a due date")
  reach = if found.reached < today.date { "You needed it" } else { "You'll reach it" }
  "{reach} on {today.words(found.reached)}. {promise_words(passage, found, today)}"
}

pub fn is_running_late(passage: PassageReport, today: Today) -> Bool {
  claim result
    == (deadline(passage, today) is some(it)
      and (it.due < today.date
        or (not passage.is_holder_disabled
          and passage.promise is some(date)
          and (date < today.date or it.due < date))))

  found = deadline(passage, today) else return false
  found.due < today.date or verdict(passage, found, today) is :passed(_) | :late(_, _)
}
