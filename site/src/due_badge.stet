// When a passage's next step is due, or else why it has no due date.
import time
import widgets/relative_time { RelativeTime }
import ../../share/calendar { Today }
import ../../src/reports { PassageReport }
import ./forecast
import ./timing

pub view DueBadge(passage: PassageReport, today: Today) {
  if timing.deadline(passage, today) is some(deadline) {
    days_left = time.days_between(today.date, deadline.due)
    tone: Literal = if days_left < 0 { "danger" } else { forecast.tone(days_left) }
    <span class="badge need {tone}">{timing.due_words(deadline, today)}</span>
  } else {
    <span class="badge need muted">
      if passage.need == :for_later { "For later" } else { "Already learned" }
    </span>
  }
}

// With no due date to go by, this says when she recorded her place, since she may have gone on.
pub view DatedNeed(passage: PassageReport, today: Today) {
  <span class="dated-need">
    <DueBadge passage={passage} today={today}/>
    if passage.need is not :ahead(_) {
      <small class="as-of muted">
        "as of " <RelativeTime at={passage.need_as_of} is_past={true}/>
      </small>
    }
  </span>
}
