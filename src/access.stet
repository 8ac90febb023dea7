// Who may see and do what. Queries and mutations get their rows from these functions, and don't
// test the user themselves.
import calls
import server/backend { User }
import server/private_rows { Reader }
import ./state { Passage, Piece, State }
import ./workflow { Actor }

// Someone who may see one board. Only `viewer_of` makes one, so a query can't skip its test.
pub check Viewer { reader: Reader, pub readonly musician_id: Text, pub readonly actor: Actor }

// Gives none unless the user is this board's musician.
pub fn viewer_of(db: State, user: User, musician_id: Str) -> Viewer? {
  claim (result is not none) == (db.boards.has(musician_id) and user.id == musician_id)
  claim if result is some(found) {
    found.reader.owner == musician_id and found.actor.id == user.id
  }

  if not db.boards.has(musician_id) or user.id != musician_id { return none }
  Viewer {
    reader: private_rows.read_as(musician_id),
    musician_id,
    actor: Actor { id: user.id, part: :musician },
  }
}

pub fn Viewer.is_musician(self) -> Bool { @actor.part == :musician }

pub fn own_board(db: State, user: User) -> Viewer {
  viewer_of(db, user, user.id) else fail calls.forbidden("You haven't started a board yet.")
}

// ## Pieces

// The board's pieces by id, oldest first.
pub fn Viewer.pieces(self, db: State) -> Map<Text, Piece> {
  var pieces = Map<Text, Piece>()
  for row in db.pieces.all_with_key(it => it.musician, @musician_id) {
    stored = row.value()
    if stored.read(@reader) is some(found) { pieces[row.key()] = found }
  }

  pieces
}

// A stranger is told the same as someone whose piece has gone, so they can't tell what exists.
const no_piece = "That piece has been removed, or isn't on a board that you can see."

pub fn piece(db: State, user: User, id: Str) -> (Viewer, Piece) {
  stored = db.pieces.get(id) else fail calls.not_found(no_piece)
  viewer = viewer_of(db, user, stored.owner) else fail calls.not_found(no_piece)
  found: Piece = copy (stored.read(viewer.reader) else fail calls.not_found(no_piece))
  (viewer, found)
}

pub fn own_piece(db: State, user: User, id: Str) -> Piece {
  (viewer, found) = piece(db, user, id)
  if not viewer.is_musician() {
    fail calls.forbidden("Only the musician can change her pieces, passages, pace or place.")
  }

  found
}

// ## Passages

const no_passage = "That passage has been removed, or isn't on a board that you can see."

pub fn passage(db: State, user: User, id: Str) -> (Viewer, Passage) {
  found = db.passages.get(id) else fail calls.not_found(no_passage)
  viewer = viewer_of(db, user, found.musician_id) else fail calls.not_found(no_passage)
  (viewer, found)
}
