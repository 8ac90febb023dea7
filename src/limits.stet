// How much a board can hold, and what she's told when it's full. The store's rules and the claims
// give these numbers again, so that a slip here can't pass them.
import calls
import ./access { Viewer }
import ./state { Passage, State }

// A board is sent all at once, and a report on a piece or a board reads all of its passages.
const max_pieces = 500
const max_passages_in_piece = 200
pub const max_passages_on_board = 10_000

// How often the same bars can be split. Each split that counts gives the parts one more whole.
// Removing a piece takes time for each whole of each passage, and other boards wait for that.
const max_splits = 200

pub fn check_room_for_piece(db: State, viewer: Viewer) {
  if viewer.piece_count(db) >= max_pieces { fail board_is_full("{max_pieces} pieces") }
}

pub fn check_room_for_passages(db: State, viewer: Viewer, piece_id: Text, added_count: Int) {
  if db.piece_passage_count(viewer, piece_id) + added_count > max_passages_in_piece {
    fail calls.invalid("{piece_is_full} Try longer ones.")
  }

  check_room_on_board(db, viewer, added_count)
}

// Two parts take the place of the whole, so a split adds one passage.
pub fn check_room_for_split(db: State, viewer: Viewer, whole: Passage) {
  if whole.wholes.size >= max_splits {
    fail calls.invalid("The same bars can be split up to {max_splits} times, and these have been.")
  }

  if db.piece_passage_count(viewer, whole.piece_id) + 1 > max_passages_in_piece {
    fail calls.invalid(piece_is_full)
  }

  check_room_on_board(db, viewer, 1)
}

fn check_room_on_board(db: State, viewer: Viewer, added_count: Int) {
  if db.board_passage_count(viewer) + added_count > max_passages_on_board {
    fail board_is_full("{max_passages_on_board.with_commas()} passages")
  }
}

const piece_is_full: Text = "A piece can have up to {max_passages_in_piece} passages."

fn board_is_full(limit: Str) -> calls.CallError {
  calls.invalid("A board can have up to {limit}. Remove a piece that you've finished with.")
}
