// What a musician does to her passages. This file adds them, and the two below split and remove
// them. They're all one module, since that gives their calls their names.
part passage_removal
part passage_splits

import calls { Seen }
import server/backend { Tx, User }
import server/private_rows { Private }
import ../share/bars { Bar, Span }
import ./access { Viewer }
import ./history
import ./limits
import ./state { Passage, Piece, State, Whole }
import ./workflow { Progress }

// Adds the bars as one passage, or as several of `size` bars each.
export mutation add(
  user: User,
  edit db: State,
  edit tx: Tx,
  piece_id: Text,
  first: Bar,
  last: Bar,
  size: Bar?,
) -> List<Span> {
  (viewer, piece) = access.own_piece(db, user, piece_id)
  if last < first {
    fail calls.invalid("The last bar can't come before the first.", field: "last")
  }

  if last > piece.bar_count {
    fail calls.invalid("This piece ends at bar {piece.bar_count}.", field: "last")
  }

  wanted = Span { first, last }
  existing = db.passages_of(viewer, piece_id).values()
  if existing.first_where(other => other.bars.overlaps(wanted)) is some(clash) {
    fail calls.invalid("That overlaps the passage of {clash.bars.words()}.")
  }

  runs = wanted.divide(size else wanted.size())
  limits.check_room_for_passages(db, viewer, piece_id, runs.size)
  for done, bars in runs {
    // No older passage changes, and those that are to come overlap none.
    invariant every other_id: Text {
      if (old db).saved_passage(other_id) is some(other) { db.saved_passage(other_id) == other }
    }

    invariant db.saved_board_passage_count(user.id) + runs.size - done
      <= limits.max_passages_on_board
    invariant if (old db).is_valid() { db.passages_are_apart() }
    invariant if (old db).is_valid() {
      every i in done..runs.size { db.are_free(piece_id, runs[i]) }
    }

    id = tx.new_id()
    db.add_passage(id, Passage { musician_id: user.id, piece_id, bars, moved_at: tx.now })
  }

  runs
}
