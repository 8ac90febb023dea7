import ./calendar { Calendar, first_calendar, january }
import ./lead { Lead }

const eight_bars = Need.ahead(Lead { bars: 8, pace: 4 })

fn on_friday(calendar: Calendar = first_calendar) -> Today { Today { date: january(8), calendar } }

test "proofreading is due the day before she reaches a passage, and transcription before that" {
  allowance = each(0, 2, 14)
  today = on_friday(Calendar { ..first_calendar, allowance })
  expect Deadline.of(today, each(:to_proofread, :proofreading), eight_bars, :today)
    == Deadline { step: :proofreading, due: january(10), reached: january(11) }
  expect Deadline.of(today, each(:to_transcribe, :transcribing), eight_bars, :on(january(4)))
    == Deadline { step: :transcription, due: january(6 - allowance), reached: january(7) }
}

test "a passage that's proofread, learned or for later has no due date" {
  expect Deadline.of(on_friday(), :proofread, eight_bars, :today) is none
  expect Deadline.of(on_friday(), each(Stage.all), each(:passed, :for_later), :today) is none
}

test "the last bar of the longest piece has a due date, even at a bar a week" {
  today = on_friday(Calendar { ..first_calendar, practice_days: [:friday] })
  expect Deadline.of(today, :to_proofread, :ahead(Lead { bars: 9_998, pace: 1 }), :today)?.reached
    == shift(january(8), 9_999 * 7)
}
