// Claiming and delivering passages. workflow.stet decides which moves are allowed.
import calls { Seen }
import time { Date }
import server/backend { Tx, User }
import ../share/calendar { max_promise_days }
import ../share/stages { Move, Stage }
import ./access { Viewer }
import ./account
import ./calendars
import ./history
import ./notices { Notice }
import ./promises
import ./state { Event, Passage, State }

pub type Note = state.Note

// Only a promise has a `date`.
export mutation make_move(
  user: User,
  edit db: State,
  edit tx: Tx,
  id: Text,
  seen_revision: Seen<Int>,
  move: Move,
  note: Note,
  date: Date? = none,
) {
  spec saved = (old db).saved_passage(id)
  spec is_allowed = saved is some(it)
    and access.is_on_board(old db, user, it.musician_id)
    and it.progress.refusal(access.actor_for(user.id, it.musician_id), move) is none
    and seen_revision.value == it.revision
    and not (move is :send_back | :reopen and note.is_blank())
    and if date is some(promised) {
      move == :promise
        and calendars.date_on(old db, it.musician_id, (old tx).now) is some(today)
        and 0 <= time.days_between(today, promised) <= 365
    } else {
      move != :promise
    }

  // The store's rules can't see a request, so they'd pass if this refused everything, made another
  // move, or lost the note.
  claim if (old db).is_valid() { succeeds == is_allowed }
  claim if succeeds {
    saved is some(was)
      and db.saved_passage(id) is some(now)
      and now.progress == was.progress.after(tx.user_id, move, date)
      and now.progress.promise == date
      and now.revision > was.revision
  }

  // No move shifts her place, and a promise never makes a passage count as her material.
  claim identical(db.pieces, (old db).pieces)
  claim if succeeds and move == :promise {
    db.saved_passage(id)?.progress.stage == saved?.progress.stage
  }

  claim if succeeds {
    any key: (Text, Text) {
      (old db).events.row(key) is none
        and db.event(key)
          == Event { passage_id: id, actor_id: tx.user_id, move, note, at: tx.now, promise: date }
    }
  }

  (viewer, passage) = access.passage(db, user, id)

  // A refusal says more than that the passage has changed, so it comes first.
  if passage.progress.refusal(viewer.actor, move) is some(refusal) {
    fail calls.forbidden(refusal.message())
  }

  seen_revision.check_unchanged(passage.revision)
  if move.needs_note() and note.is_blank() {
    fail calls.invalid("Say what's wrong, so that it can be put right.", field: "note")
  }

  if move == :promise {
    today = calendars.today_on(db, viewer, tx.now)
    if date is not some(promised) or not today.may_promise(promised) {
      limits = "from today, {today.words(today.date)}, to {max_promise_days} days ahead"
      fail calls.invalid("Choose a date {limits}.", field: "date")
    }
  } else if date is not none {
    fail calls.invalid("Only a promise has a date.")
  }

  save_move(edit db, edit tx, viewer, id, passage, move, note, date)
}

const leaver_note = "Its holder is no longer on this board."

// Frees the passages that a volunteer holds on one board.
pub fn release_all(edit db: State, edit tx: Tx, viewer: Viewer, person_id: Text) {
  claim every id: Text {
    db.passage_on(viewer.musician_id(), id)?.progress.holder_id() != person_id
  }

  held = db.passages_held_by(viewer, person_id)
  for id, passage in held {
    // They still hold just the passages that are to come.
    invariant every other_id: Text {
      if _rest.has(other_id) {
        identical(db.saved_passage(other_id), (old db).saved_passage(other_id))
      } else {
        db.passage_on(viewer.musician_id(), other_id)?.progress.holder_id() != person_id
      }
    }

    // No passage comes or goes, or changes its board or its bars.
    invariant every other_id: Text {
      match ((old db).saved_passage(other_id), db.saved_passage(other_id)) {
        (some(was), some(now)) => now.musician_id == was.musician_id
          and now.piece_id == was.piece_id
          and now.bars == was.bars
        (none, none) => true
        else => false
      }
    }

    // The history has kept its rules so far.
    invariant tx.user_id == old tx.user_id and tx.now == old tx.now
    invariant if (old db).is_valid() { db.events_have_passages() }
    invariant db.keeps_events_of(old db)
    invariant db.records_each_move_since(old db)
    invariant db.records_only_moves_since(old db, tx.user_id, tx.now)

    spec earlier = db
    save_move(edit db, edit tx, viewer, id, passage, :release, leaver_note, none)
    prove db.has_new_event(earlier, id)
    prove every other_id: Text {
      if other_id == id or earlier.has_new_event(old db, other_id) {
        db.has_new_event(old db, other_id)
      }
    } by {
      state.new_events_add_up(old db, earlier, db, other_id)
    }
  }
}

// Every move is made here, so none goes unrecorded or unannounced.
fn save_move(
  edit db: State,
  edit tx: Tx,
  viewer: Viewer,
  id: Str,
  passage: Passage,
  move: Move,
  note: Note,
  date: Date?,
) {
  proved require (date is not none) == (move == :promise)

  promises.replace_alarm(edit db, edit tx, viewer, id, passage, date)
  var moved_at = tx.now
  if date is some(promised) {
    promises.announce_if_late(db, edit tx, viewer, id, passage, promised, note)
    moved_at = passage.moved_at  // A promise leaves the passage at its stage.
  } else {
    announce(db, edit tx, viewer, id, passage, move, note)
  }

  history.record(edit db, edit tx, passage.musician_id, id, move, note, date)
  progress = passage.progress.after(tx.user_id, move, date)
  db.put_passage(id, Passage { ..passage, progress, moved_at, revision: passage.revision + 1 })
}

fn announce(
  db: State,
  edit tx: Tx,
  viewer: Viewer,
  id: Str,
  passage: Passage,
  move: Move,
  note: Note,
) {
  title = viewer.piece_of(db, passage).title
  sentence = move.sentence(account.name_of(db, tx.user_id), passage.bars.full_name(title))
  notice = Notice { musician_id: passage.musician_id, sentence, note, passage_id: id }
  for person_id in concerned_by(db, move, passage, viewer.volunteer_ids(db)) {
    if person_id != tx.user_id { notices.send(edit tx, person_id, notice) }
  }
}

// Who should hear of a move, given the passage as it was before.
fn concerned_by(db: State, move: Move, passage: Passage, volunteer_ids: [Text]) -> List<Text> {
  transcriber_ids = passage.progress.transcriber_ids
  able_ids = volunteer_ids.filter(id => not db.disabled.has(id))
  match move {
    :claim_transcription | :claim_proofreading | :promise => []
    :deliver_transcription | :reopen => volunteer_ids.filter(id => not transcriber_ids.has(id))
    :deliver_proofreading => [passage.musician_id]
    :send_back if able_ids.any(id => transcriber_ids.has(id)) => transcriber_ids
    :send_back => able_ids + [passage.musician_id]
    :release => volunteer_ids.filter(id => passage.progress.worker_id == id) + [passage.musician_id]
  }
}
