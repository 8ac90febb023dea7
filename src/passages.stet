// Dividing a piece into passages.
import calls { Seen }
import server/backend { Tx, User }
import server/private_rows { Private }
import ../share/bars { Bar, Span }
import ./access { Viewer }
import ./history
import ./state { Passage, Piece, State, Whole }
import ./workflow { Progress }

// A report on a piece or a board reads all of its passages, so their number is limited.
const max_in_piece = 200
const max_on_board = 10_000

pub fn board_is_full(limit: Str) -> calls.CallError {
  calls.invalid("A board can have up to {limit}. Remove a piece that you've finished with.")
}

fn check_room_on_board(db: State, viewer: Viewer, added_count: Int) {
  if db.passage_count(viewer) + added_count > max_on_board {
    fail board_is_full("{max_on_board.with_commas()} passages")
  }
}

// Adds the bars as one passage, or as several of `size` bars each.
export mutation add(
  user: User,
  edit db: State,
  edit tx: Tx,
  piece_id: Text,
  first: Bar,
  last: Bar,
  size: Bar?,
) -> List<Span> {
  (viewer, piece) = access.own_piece(db, user, piece_id)
  if last < first {
    fail calls.invalid("The last bar can't come before the first.", field: "last")
  }

  if last > piece.bar_count {
    fail calls.invalid("This piece ends at bar {piece.bar_count}.", field: "last")
  }

  whole = Span { first, last }
  existing = db.passages_of(viewer, piece_id).values()
  if existing.first_where(other => other.bars.overlaps(whole)) is some(clash) {
    fail calls.invalid("That overlaps the passage of {clash.bars.words()}.")
  }

  parts = whole.split(size else whole.size())
  if existing.size + parts.size > max_in_piece {
    fail calls.invalid("A piece can have up to {max_in_piece} passages. Try longer ones.")
  }

  check_room_on_board(db, viewer, parts.size)
  for done, bars in parts {
    // No older passage changes, and the parts that are to come overlap none.
    invariant every other_id: Text {
      if (old db).saved_passage(other_id) is some(other) { db.saved_passage(other_id) == other }
    }

    invariant db.passage_count_on(user.id) + parts.size - done <= max_on_board
    invariant if (old db).is_valid() { db.passages_are_apart() }
    invariant if (old db).is_valid() {
      every i in done..parts.size { db.are_free(piece_id, parts[i]) }
    }

    id = tx.new_id()
    db.add_passage(id, Passage { musician_id: user.id, piece_id, bars, moved_at: tx.now })
  }

  parts
}

// The second part starts at `bar`. Both parts are new passages, so a screen that still shows the
// whole can't act on either.
export mutation split(
  user: User,
  edit db: State,
  edit tx: Tx,
  id: Text,
  seen_revision: Seen<Int>,
  bar: Int,
) -> (Span, Span) {
  whole = access.own_passage(db, user, id)
  if split_refusal(whole) is some(refusal) { fail calls.invalid(refusal) }
  seen_revision.check_unchanged(
    whole.revision,
    message: "That passage has changed, so it hasn't been split. Please look at it again.",
  )

  (first, second) = whole.bars.split_at(bar) else {
    choices = "from {whole.bars.first + 1} to {whole.bars.last}"
    fail calls.invalid("Choose a bar {choices}.", field: "bar")
  }

  viewer = access.own_board(db, user)
  if db.passages_of(viewer, whole.piece_id).size >= max_in_piece {
    fail calls.invalid("A piece can have up to {max_in_piece} passages.")
  }

  check_room_on_board(db, viewer, 1)
  (first_id, second_id) = (tx.new_id(), tx.new_id())
  db.add_passage(first_id, new_part(id, whole, first, tx.now))
  db.add_passage(second_id, new_part(id, whole, second, tx.now))
  db.remove_passage(id)
  (first, second)
}

// Says why she can't split this passage anywhere, or gives none if she can.
pub fn split_refusal(passage: Passage) -> Text? {
  if passage.progress.stage != :to_transcribe {
    return "Only a passage that's waiting for a transcriber can be split."
  }

  if passage.bars.size() < 2 { "A passage of one bar can't be split." } else { none }
}

// The whole may have been released or sent back, so its transcribers and its history carry on.
fn new_part(whole_id: Text, whole: Passage, bars: Span, now: Moment) -> Passage {
  var wholes = whole.wholes
  if whole.revision > 0 { wholes.insert(0, Whole { id: whole_id, bars: whole.bars }) }
  progress = Progress { transcriber_ids: whole.progress.transcriber_ids }
  Passage { ..whole, bars, progress, moved_at: now, revision: 0, wholes }
}

export mutation remove(user: User, edit db: State, id: Text, seen_revision: Seen<Int>) {
  passage = access.own_passage(db, user, id)
  seen_revision.check_unchanged(passage.revision)
  (_, piece) = access.own_piece(db, user, passage.piece_id)
  remove_one(edit db, id, passage)
  counted = Piece { ..piece, removed_passage_count: piece.removed_passage_count + 1 }
  db.pieces.put(passage.piece_id, Private(user.id, counted))
}

pub fn remove_all_of(edit db: State, viewer: Viewer, piece_id: Str) {
  claim every id: Text {
    if (old db).saved_passage(id) is some(it) and db.saved_passage(id) is none {
      it.piece_id == piece_id and it.musician_id == viewer.musician_id()
    }
  }

  for id, passage in db.passages_of(viewer, piece_id) {
    // Rows only go, and an event only with its passage.
    invariant every other_id: Text {
      db.saved_passage(other_id) is none
        or identical(db.saved_passage(other_id), (old db).saved_passage(other_id))
    }

    invariant every key: (Text, Text) {
      identical(db.events.row(key), (old db).events.row(key))
        or (db.events.row(key) is none
          and (old db).event(key) is some(event)
          and db.saved_passage(event.passage_id) is none)
    }

    remove_one(edit db, id, passage)
  }
}

fn remove_one(edit db: State, id: Str, passage: Passage) {
  if passage.progress.stage.is_claimed() {
    fail calls.invalid("Someone is working on {passage.bars.words()}. Release their claim first.")
  }

  db.remove_passage(id)
  history.erase_if_unused(edit db, passage.musician_id, id)
  for whole in passage.wholes {
    history.erase_if_unused(edit db, passage.musician_id, whole.id)
  }
}
