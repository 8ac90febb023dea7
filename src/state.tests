// These tests break each rule in `State.rules` on purpose. The mutations never do, so nothing else
// would notice if a rule were weakened or removed.
import ../share/calendar { january }

// Clara has a board, with a nocturne of 34 bars. Its one passage, the opening, is bars 1 to 8. Ann
// and Bo are her volunteers, and Cy has asked to be. The history says that Bo once released it.
fn sample_state(progress: Progress) -> State {
  var sample = State {}
  sample.boards.insert("clara", Board { invitation_code: "code" })
  for id in ["ann", "bo"] { sample.volunteers.insert(("clara", id), offer()) }
  sample.requests.insert(("clara", "cy"), offer())
  sample.pieces.insert("nocturne", Private("clara", nocturne()))
  sample.passages.insert("opening", passage(1, 8, progress))
  record(edit sample, "old", event("bo", :release))
  sample
}

fn event(actor_id: Str, move: Move) -> Event {
  Event { passage_id: "opening", actor_id, move, note: "See bar 3.", at: Moment.epoch() }
}

fn record(edit db: State, id: Str, saved: Event) {
  db.events.put(("clara", id), Private("clara", saved))
}

pub fn passage(first: Int, last: Int, progress: Progress = Progress {}) -> Passage {
  Passage {
    musician_id: "clara",
    piece_id: "nocturne",
    bars: Span { first, last },
    progress,
    moved_at: Moment.epoch(),
  }
}

fn offer() -> Private<Offer> { Private("clara", Offer { email: "", message: "" }) }

pub fn nocturne() -> Piece {
  Piece {
    title: "Nocturne",
    composer: "",
    bar_count: 34,
    pace: 4,
    instructions: "",
    is_for_later: false,
    place: 0,
    place_recorded_at: Moment.epoch(),
  }
}

// Returns the name of the rule that `user_id` would break by making this edit to the sample.
fn broken_rule(
  user_id: Str,
  role: Int = 0,
  opening: Progress = Progress {},
  make_edit: fn(edit State),
) -> Text? {
  rule_broken_from(sample_state(opening), user_id, role, make_edit)
}

fn rule_broken_from(before: State, user_id: Str, role: Int, make_edit: fn(edit State)) -> Text? {
  var after = copy before, tx = saved_state.fake_tx(user_id, Moment.epoch(), role)
  make_edit(edit after)
  saved_state.run_rules(before, after, edit tx)
  tx.broken_rule.map(rule => Text(rule.text()))
}

test "only staff can set someone else's name" {
  expect broken_rule("ann", db => db.names.put("ann", "Ann")) is none
  expect broken_rule("bo", db => db.names.put("ann", "Ann")) is not none
  expect broken_rule("bo", Role.staff.rank(), db => db.names.put("ann", "Ann")) is none
}

test "each person chooses whether they're emailed" {
  expect broken_rule("ann", db => db.wants_mail.put("ann", false)) is none
  expect broken_rule("bo", db => db.wants_mail.put("ann", false)) is not none
}

test "an account is only listed as disabled while it is" {
  expect broken_rule("bo", Role.admin.rank(), db => db.disabled.put("ann", ()))
    == "an account is only listed as disabled while it is"
}

test "only she can start or change her board" {
  board = each(
    Board { invitation_code: "another" },
    Board { invitation_code: "another", calendar: Calendar { ..first_calendar, allowance: 3 } },
  )
  expect broken_rule("clara", db => db.boards.put("clara", board)) is none
  expect broken_rule("bo", Role.admin.rank(), db => db.boards.put(each("clara", "ann"), board))
    == "only she can start or change her board"
}

test "only she can change her pieces, pace or place" {
  rule = "only she can change her pieces, pace or place"
  changed = each(Piece { ..nocturne(), pace: 9 }, Piece { ..nocturne(), place: 9 })
  expect broken_rule("clara", db => db.pieces.put("nocturne", Private("clara", changed))) is none
  expect broken_rule("bo", db => db.pieces.put("nocturne", Private(each("clara", "bo"), changed)))
    == rule
  expect broken_rule("bo", db => db.pieces.put("new", Private("clara", changed))) == rule
  expect broken_rule("bo", Role.admin.rank(), db => db.pieces.remove("nocturne")) == rule
}

test "a piece has the time that she last took it up" {
  rule = "a piece has the time that she last took it up"
  (now, earlier) = (some(Moment.epoch()), each(none, some(Moment.epoch() - 1h)))
  (was_for_later, is_for_later) = (each(true, false), each(true, false))
  var before = sample_state(Progress {})
  was = Piece { ..nocturne(), is_for_later: was_for_later, taken_up_at: earlier }
  before.pieces.put("nocturne", Private("clara", was))
  right_time = if was_for_later and not is_for_later { now } else { earlier }
  for taken_up_at in [now, earlier, none] {
    edited = Private("clara", Piece { ..was, pace: 9, is_for_later, taken_up_at })
    expect rule_broken_from(before, "clara", 0, db => db.pieces.put("nocturne", edited))
      == (if taken_up_at == right_time { none } else { rule })
  }
}

test "only she adds or removes her passages, and their bars never change" {
  rule = "only she adds or removes her passages, and their bars never change"
  expect broken_rule("clara", db => db.passages.put("next", passage(9, 34))) is none
  expect broken_rule("bo", db => db.passages.put("next", passage(9, 34))) == rule
  expect broken_rule("bo", db => db.passages.remove("opening")) == rule
  expect broken_rule("clara", db => db.passages.put("opening", passage(1, 9))) == rule
}

// The sample, grown to these sizes. The new passages are a bar each, 200 to a piece.
pub fn board_of(piece_count: Int, passage_count: Int) -> State {
  var db = sample_state(Progress {})
  study = Private("clara", Piece { ..nocturne(), bar_count: 200 })
  for i in 0..piece_count - 1 { db.pieces.insert("study-{i}", study) }
  for i in 0..passage_count - 1 {
    bar = i % 200 + 1
    db.passages.insert("bar-{i}", Passage { ..passage(bar, bar), piece_id: "study-{i / 200}" })
  }

  db
}

test "no addition takes a board past 500 pieces, but one that's over can do all else" {
  count = each(499, 500, 600)
  (before, piece) = (board_of(count, 1), Private("clara", Piece { ..nocturne(), place: 4 }))
  expect rule_broken_from(before, "clara", 0, db => db.pieces.put("new", piece))
    == (if count == 499 { none } else { "no addition takes a board past 500 pieces" })
  expect rule_broken_from(before, "clara", 0, db => {
    db.pieces.put("nocturne", piece)
    db.pieces.remove("study-0")
    db.passages.put("next", passage(9, 34))
  }) is none
}

test "no addition takes a board past 10,000 passages, but one that's over can do all else" {
  count = each(9_999, 10_000, 10_100)
  before = board_of(60, count)
  expect rule_broken_from(before, "clara", 0, db => db.passages.put("next", passage(9, 34)))
    == (if count == 9_999 { none } else { "no addition takes a board past 10,000 passages" })
  expect rule_broken_from(before, "clara", 0, db => {
    db.pieces.put("new", Private("clara", nocturne()))
    db.passages.remove("bar-0")
  }) is none
}

test "a passage that someone holds can't be removed" {
  held = Progress { stage: each(:transcribing, :proofreading), worker_id: "ann" }
  expect broken_rule("clara", opening: held, db => db.passages.remove("opening"))
    == "a passage that someone holds can't be removed"
}

test "a passage lies within one of its musician's pieces" {
  rule = "a passage lies within one of its musician's pieces"
  shortened = Private("clara", Piece { ..nocturne(), bar_count: 7 })
  intruder = Passage { ..passage(9, 12), musician_id: "bo" }
  expect broken_rule("clara", db => db.passages.put("next", passage(9, 35))) == rule
  expect broken_rule("clara", db => db.pieces.put("nocturne", shortened)) == rule
  expect broken_rule("clara", db => db.pieces.remove("nocturne")) == rule
  expect broken_rule("bo", db => db.passages.put("next", intruder)) == rule
}

test "no bar is in two passages" {
  expect broken_rule("clara", db => {
    for id in ["next", "again"] { db.passages.put(id, passage(9, 12)) }
  }) == "no bar is in two passages"

  clashing = each(passage(8, 12), passage(1, 8), passage(3, 4), passage(1, 34))
  expect broken_rule("clara", db => db.passages.put("next", clashing))
    == "no bar is in two passages"
}

test "a start refuses saved passages that overlap, in whichever piece" {
  var db = board_of(3, 300)
  expect db.has_no_overlaps()
  db.passages.put("next", Passage { ..passage(8, 9), piece_id: each("nocturne", "study-1") })
  expect not db.has_no_overlaps()
}

test "people ask for themselves, and only she answers" {
  rule = "people ask for themselves, and only she answers"
  expect broken_rule("di", db => db.requests.put(("clara", "di"), offer())) is none
  expect broken_rule("clara", db => db.requests.put(("clara", "di"), offer())) == rule
  expect broken_rule("bo", db => db.requests.remove(("clara", "cy"))) == rule
}

test "she chooses her volunteers from those who ask, and they may leave" {
  rule = "she chooses her volunteers from those who ask, and they may leave"
  expect broken_rule("clara", db => db.volunteers.put(("clara", "cy"), offer())) is none
  expect broken_rule(each("clara", "bo"), db => db.volunteers.remove(("clara", "bo"))) is none
  expect broken_rule("clara", db => db.volunteers.put(("clara", "di"), offer())) == rule
  expect broken_rule(each("bo", "cy"), db => db.volunteers.put(("clara", "cy"), offer())) == rule
  expect broken_rule("ann", db => db.volunteers.remove(("clara", "bo"))) == rule
}

fn set_alarm(edit db: State) { db.alarms.put(("clara", "opening"), Moment.epoch()) }

// The move is recorded in the history, if it's one that there's a name for.
fn rule_broken_by_move(user_id: Str, was: Progress, now: Progress) -> Text? {
  broken_rule(user_id, opening: was, db => {
    db.passages.put("opening", Passage { ..passage(1, 8, now), revision: 1 })
    if now.promise is not none { set_alarm(edit db) }
    if move_between(was.stage, now.stage) is some(move) {
      record(edit db, "new", Event { ..event(user_id, move), promise: now.promise })
    }
  })
}

test "a passage moves one step at a time, by the person whose step it is" {
  rule = "a passage moves one step at a time, by the person whose step it is"
  held = Progress { stage: :transcribing, worker_id: "ann" }
  delivered = Progress { stage: :to_proofread, transcriber_ids: ["ann"] }
  finished = Progress { ..delivered, stage: :proofread, worker_id: "bo" }
  expect rule_broken_by_move("ann", Progress {}, held) is none
  expect rule_broken_by_move("ann", held, delivered) is none
  expect rule_broken_by_move("clara", Progress {}, held) == rule
  expect rule_broken_by_move("cy", Progress {}, Progress { ..held, worker_id: "cy" }) == rule
  expect rule_broken_by_move(
    "bo",
    held,
    each(delivered, Progress {}, Progress { ..held, worker_id: "bo" }),
  ) == rule
  expect rule_broken_by_move("ann", held, Progress { stage: :to_proofread }) == rule
  expect rule_broken_by_move("bo", delivered, finished) == rule
  expect rule_broken_by_move("bo", finished, delivered) == rule
  expect broken_rule("clara", db => db.passages.put("next", passage(9, 12, finished))) == rule
}

test "only its holder promises a passage, and no promise outlives its claim" {
  rule = "only its holder promises a passage, and no promise outlives its claim"
  held = Progress { stage: :transcribing, worker_id: "ann" }
  promised = Progress { ..held, promise: january(9) }
  expect rule_broken_by_move("ann", each(held, promised), promised) is none
  expect rule_broken_by_move("ann", Progress {}, promised) == rule
  expect rule_broken_by_move("clara", promised, Progress { promise: january(9) }) == rule

  delivered = Progress { stage: :to_proofread, transcriber_ids: ["ann"] }
  expect rule_broken_by_move("ann", promised, delivered) is none
  expect rule_broken_by_move("ann", promised, Progress { ..delivered, promise: january(9) }) == rule

  // An earlier rule stops these first.
  steps = "a passage moves one step at a time, by the person whose step it is"
  expect rule_broken_by_move(each("bo", "clara"), held, promised) == steps
  expect rule_broken_by_move("ann", promised, held) == steps
  expect not is_holders_promise(held, promised, "bo")
}

test "a promise is recorded with its date, and only when it's made" {
  rule = "the history has only real moves, each with who made it and when"
  promised = Progress { stage: :transcribing, worker_id: "ann", promise: january(9) }
  (repeated, recorded) =
    (Passage { ..passage(1, 8, promised), revision: 1 }, event("ann", :promise))
  expect broken_rule("ann", opening: promised, db => {
    db.passages.put("opening", repeated)
    set_alarm(edit db)
  }) == "each move is recorded once"

  expect broken_rule("ann", opening: promised, db => {
    record(edit db, "new", Event { ..recorded, promise: january(9) })
  }) == rule

  expect broken_rule("ann", opening: promised, db => {
    db.passages.put("opening", repeated)
    set_alarm(edit db)
    record(edit db, "new", Event { ..recorded, promise: each(none, some(january(10))) })
  }) == rule
}

test "a move leaves an alarm just when it leaves a promise" {
  rule = "a move leaves an alarm just when it leaves a promise"
  held = Progress { stage: :transcribing, worker_id: "ann" }
  promised = Progress { ..held, promise: january(9) }
  expect broken_rule("ann", opening: held, db => {
    db.passages.put("opening", Passage { ..passage(1, 8, promised), revision: 1 })
  }) == rule

  expect broken_rule("ann", opening: promised, db => {
    set_alarm(edit db)
    db.passages.put("opening", Passage { ..passage(1, 8), revision: 1 })
  }) == rule
}

test "every move raises its passage's revision" {
  held = passage(1, 8, Progress { stage: :transcribing, worker_id: "ann" })
  expect broken_rule("ann", db => {
    db.passages.put("opening", Passage { ..held, revision: each(0, -1) })
    record(edit db, "new", event("ann", :claim_transcription))
  }) == "every move raises its passage's revision, by which a removal knows of it"
}

test "nobody proofreads their own transcription" {
  rule = "nobody proofreads their own transcription"
  delivered = Progress { stage: :to_proofread, transcriber_ids: ["ann"] }
  by_ann = Progress { ..delivered, stage: :proofreading, worker_id: "ann" }
  expect rule_broken_by_move("bo", delivered, Progress { ..by_ann, worker_id: "bo" }) is none
  expect rule_broken_by_move("ann", delivered, by_ann) == rule
  expect rule_broken_by_move("ann", delivered, Progress { ..by_ann, transcriber_ids: [] }) == rule
}

test "only her volunteers hold her passages" {
  held = Progress { stage: each(:transcribing, :proofreading), worker_id: "ann" }
  expect broken_rule("ann", opening: held, db => db.volunteers.remove(("clara", "ann")))
    == "only her volunteers hold her passages"
}

test "the history is never altered, and is only erased with its passage" {
  rule = "the history is never altered, and is only erased with its passage"
  (user_id, saved) = (each("clara", "bo"), event("bo", :release))
  altered = each(Event { ..saved, note: "" }, Event { ..saved, actor_id: "ann" })
  expect broken_rule(user_id, db => record(edit db, "old", altered)) == rule
  expect broken_rule(user_id, db => db.events.remove(("clara", "old"))) == rule
  expect broken_rule("clara", db => {
    db.events.remove(("clara", "old"))
    db.passages.remove("opening")
  }) is none
}

// Ann claims the opening, and these events are saved on this musician's board.
fn rule_broken_by_recording(saved: [Event], musician_id: Str = "clara") -> Text? {
  broken_rule("ann", db => {
    held = passage(1, 8, Progress { stage: :transcribing, worker_id: "ann" })
    db.passages.put("opening", Passage { ..held, revision: 1 })
    for i, it in saved {
      db.events.put((musician_id, "new-{i}"), Private(musician_id, it))
    }
  })
}

test "the history has only real moves, each with who made it and when" {
  rule = "the history has only real moves, each with who made it and when"
  claimed = event("ann", :claim_transcription)
  forged = each(
    Event { ..claimed, actor_id: "bo" },
    Event { ..claimed, move: :deliver_transcription },
    Event { ..claimed, at: Moment.epoch() + 1h },
    Event { ..claimed, passage_id: "another" },
  )
  expect rule_broken_by_recording([claimed]) is none
  expect rule_broken_by_recording([forged]) == rule
  expect rule_broken_by_recording([claimed], musician_id: "fanny") == rule
  expect broken_rule("ann", db => record(edit db, "new", claimed)) == rule
}

test "each move is recorded once" {
  claimed = event("ann", :claim_transcription)
  expect rule_broken_by_recording([]) == "each move is recorded once"
  expect rule_broken_by_recording([claimed, claimed]) == "each move is recorded once"
}

test "a passage can't be removed without its history" {
  expect broken_rule("clara", db => db.passages.remove("opening"))
    == "every event is about a passage on its board"
}

// Ann transcribed the opening, and it was sent back.
fn sent_back_state() -> State {
  var db = sample_state(Progress {})
  progress = Progress { transcriber_ids: ["ann"] }
  db.passages.put("opening", Passage { ..passage(1, 8, progress), revision: 4 })
  db
}

fn opening_part(first: Int, last: Int) -> Passage {
  whole = Whole { id: "opening", bars: Span { first: 1, last: 8 } }
  Passage {
    ..passage(first, last, Progress { transcriber_ids: ["ann"] }),
    wholes: Frozen.of([whole]),
  }
}

fn split_opening(edit db: State, second: Passage) {
  db.passages.remove("opening")
  db.passages.put("first", opening_part(1, 4))
  db.passages.put("second", second)
}

test "what takes a passage's place is a part of it, with its transcribers and its history" {
  (before, fair) = (sent_back_state(), opening_part(5, 8))
  expect rule_broken_from(before, "clara", 0, db => split_opening(edit db, fair)) is none
  expect rule_broken_from(before, "clara", 0, db => split_opening(edit db, passage(5, 8)))
    == "what takes a passage's place is a part of it, with its transcribers and its history"

  // Earlier rules stop these first.
  expect rule_broken_from(before, "bo", Role.admin.rank(), db => split_opening(edit db, fair))
    == "only she adds or removes her passages, and their bars never change"

  unfair = each(
    Passage { ..fair, progress: Progress {} },
    Passage { ..fair, progress: Progress { ..fair.progress, stage: :to_proofread } },
    Passage { ..fair, wholes: Frozen.of([]) },
    opening_part(5, 9),
  )
  expect rule_broken_from(before, "clara", 0, db => split_opening(edit db, unfair))
    == "a passage moves one step at a time, by the person whose step it is"
}

test "a whole's history stays while it has a part, and goes with the last" {
  var before = sent_back_state()
  split_opening(edit before, opening_part(5, 8))
  expect rule_broken_from(before, "clara", 0, db => db.passages.remove("first")) is none
  expect rule_broken_from(before, "clara", 0, db => {
    db.passages.remove("first")
    db.events.remove(("clara", "old"))
  }) == "the history is never altered, and is only erased with its passage"

  expect rule_broken_from(before, "clara", 0, db => {
    for id in ["first", "second"] { db.passages.remove(id) }
  }) == "every event is about a passage on its board"

  expect rule_broken_from(before, "clara", 0, db => {
    db.passages.put("first", Passage { ..opening_part(1, 4), wholes: Frozen.of([]) })
  }) == "only she adds or removes her passages, and their bars never change"
}

// The wholes of a passage that has come from this many splits.
fn many_wholes(count: Int) -> Frozen<List<Whole>> {
  Frozen.of(List.filled_by(count, i => Whole { id: "whole-{i}", bars: Span { first: 1, last: 8 } }))
}

test "no new passage has more than 200 wholes, but one that's over can be worked on" {
  count = each(199, 200, 2_500)
  var before = sent_back_state()
  whole = Passage {
    ..passage(1, 8, Progress { transcriber_ids: ["ann"] }),
    wholes: many_wholes(count),
  }

  before.passages.put("opening", whole)
  wholes = Frozen.of(opening_part(1, 4).wholes.value + whole.wholes.value)
  expect rule_broken_from(before, "clara", 0, db => {
    db.passages.remove("opening")
    db.passages.put("first", Passage { ..opening_part(1, 4), wholes })
    db.passages.put("second", Passage { ..opening_part(5, 8), wholes })
  }) == (if count == 199 { none } else { "no new passage has more than 200 wholes" })

  expect rule_broken_from(before, "bo", 0, db => {
    progress = Progress { ..whole.progress, stage: :transcribing, worker_id: "bo" }
    db.passages.put("opening", Passage { ..whole, progress, revision: 1 })
    record(edit db, "new", event("bo", :claim_transcription))
  }) is none
}
