// The mail about promises: that one is late when it's made, and that one has passed.
import time { Date }
import zone { Zone }
import server/backend { Tx }
import server/jobs
import server/saved_state { Operator }
import ../share/calendar { shift }
import ../share/deadlines { Deadline, Verdict }
import ./access { Viewer }
import ./account
import ./calendars
import ./notices { Notice }
import ./reports
import ./runway
import ./state { database, Passage, State }

// Tells her if the date that the passage's holder is promising is after its due date.
pub fn announce_if_late(
  db: State,
  edit tx: Tx,
  viewer: Viewer,
  id: Str,
  passage: Passage,
  date: Date,
  note: Str,
) {
  piece = viewer.piece_of(db, passage)
  today = calendars.today_on(db, viewer, tx.now)
  start = reports.starts_in(db, viewer, passage.piece_id, piece).of(passage.bars)
  need = runway.need(piece, passage.bars)
  deadline = Deadline.of(today, passage.progress.stage, need, start) else return
  verdict = deadline.verdict(date, today)
  if verdict is not :late(_, _) { return }

  sentence = verdict.sentence(account.name_of(db, tx.user_id), work_on(db, viewer, passage), today)
  notice = Notice { musician_id: passage.musician_id, sentence, note, passage_id: id }
  notices.send(edit tx, passage.musician_id, notice)
}

fn work_on(db: State, viewer: Viewer, passage: Passage) -> Text {
  step = passage.progress.stage.step() else panic("only a claim has a promise")
  "the {step.name} of {passage.bars.full_name(viewer.piece_of(db, passage).title)}"
}

// ## When a promise passes

// Call this for every move, with the passage as it was, and the date if the move is a promise.
pub fn replace_alarm(
  edit db: State,
  edit tx: Tx,
  viewer: Viewer,
  id: Str,
  passage: Passage,
  date: Date?,
) {
  key = (passage.musician_id, Text(id))

  // Just after midnight or a start, a move can come before `watch` does.
  if db.alarms.get(key) is some(at) and at <= tx.now {
    announce_passed(db, edit tx, viewer, id, passage)
  }

  if date is some(promised) {
    db.alarms.put(key, end_of(promised, calendars.zone_of(db, viewer)))
  } else {
    db.alarms.remove(key)
  }
}

// Moves her alarms to the midnights of her new zone, apart from any that are ringing.
pub fn follow_zone(edit db: State, viewer: Viewer, now: Moment) {
  her_zone = calendars.zone_of(db, viewer)
  for (key, at) in db.alarms.all().under(viewer.musician_id()).to_list() {
    if at <= now { continue }
    date = db.passage(viewer, key.1)?.progress.promise else panic("an alarm goes with its promise")
    db.alarms.put(key, end_of(date, her_zone))
  }
}

fn end_of(date: Date, her_zone: Zone) -> Moment { her_zone.start_of_day(shift(date, 1)) }

// Rings each alarm when its time comes, until the server stops.
pub fn watch(operator: Operator) {
  jobs.when_due(
    database,
    db => db.alarms.times(it => it.rings),
    (db, tx, key) => {
      tx.act_for(operator, key.0)
      ring(edit db, edit tx, key)
    },
  )
}

fn ring(edit db: State, edit tx: Tx, key: (Text, Text)) {
  viewer = access.acting_musician(db, tx) else panic("a board is never removed")
  passage = db.passage(viewer, key.1) else panic("a passage that's held is never removed")
  announce_passed(db, edit tx, viewer, key.1, passage)
  db.alarms.remove(key)
}

fn announce_passed(db: State, edit tx: Tx, viewer: Viewer, id: Str, passage: Passage) {
  (some(date), some(holder_id)) = (passage.progress.promise, passage.progress.holder_id())
    else panic("an alarm goes with its promise")

  (work, today) = (work_on(db, viewer, passage), calendars.today_on(db, viewer, tx.now))
  musician_id = passage.musician_id
  for (person_id, who) in [(musician_id, account.name_of(db, holder_id)), (holder_id, "You")] {
    sentence = Verdict.passed(date).sentence(who, work, today)
    notices.send(edit tx, person_id, Notice { musician_id, sentence, passage_id: id })
  }
}
