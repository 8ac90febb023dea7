// Starting a board, and reading one.
import server/backend { Tx, User }
import ./access
import ./reports { PieceReport }
import ./state { Board, State }

pub data BoardReport { pieces: List<PieceReport> }

// Starting again changes nothing, so a link that she has given out goes on working.
export mutation start(edit db: State, edit tx: Tx) {
  if db.boards.has(tx.user_id) { return }
  invitation_code = tx.new_id()
  db.boards.insert(tx.user_id, Board { invitation_code })
}

export query mine(user: User, db: State) -> BoardReport? {
  viewer = try access.viewer_of(db, user, user.id)
  BoardReport { pieces: viewer.pieces(db).map((id, saved) => reports.on_piece(db, id, saved)) }
}

export query piece(user: User, db: State, id: Text) -> PieceReport {
  (_, saved) = access.piece(db, user, id)
  reports.on_piece(db, id, saved)
}
