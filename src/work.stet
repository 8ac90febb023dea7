// Claiming and delivering passages. workflow.stet decides which moves are allowed.
import calls { Seen }
import server/backend { Tx, User }
import ../share/stages { Move }
import ./access
import ./history
import ./state { Passage, State }

pub type Note = state.Note

export mutation make_move(
  user: User,
  edit db: State,
  edit tx: Tx,
  id: Text,
  seen_revision: Seen<Int>,
  move: Move,
  note: Note,
) {
  (viewer, passage) = access.passage(db, user, id)

  // A refusal says more than that the passage has changed, so it comes first.
  if passage.progress.refusal(viewer.actor, move) is some(refusal) {
    fail calls.forbidden(refusal.message())
  }

  seen_revision.check_unchanged(passage.revision)
  if move.needs_note() and note.is_blank() {
    fail calls.invalid("Say what's wrong, so that it can be put right.", field: "note")
  }

  save_move(edit db, edit tx, id, passage, move, note)
}

// Frees the passages that a volunteer holds on one board.
pub fn release_all(edit db: State, edit tx: Tx, musician_id: Text, person_id: Text) {
  for id, passage in db.passages.all_with_key(it => it.holder, (musician_id, person_id)).to_map() {
    save_move(edit db, edit tx, id, passage, :release, "Its holder is no longer on this board.")
  }
}

fn save_move(edit db: State, edit tx: Tx, id: Str, passage: Passage, move: Move, note: Note) {
  history.record(edit db, edit tx, passage.musician_id, id, move, note)
  progress = passage.progress.after(tx.user_id, move)
  db.passages.put(id, Passage {
    ..passage,
    progress,
    moved_at: tx.now,
    revision: passage.revision + 1,
  })
}
