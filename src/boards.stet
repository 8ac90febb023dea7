// Starting a board, and reading one.
import server/backend { Tx, User }
import ./access
import ./access { Viewer }
import ./account
import ./reports { PieceReport }
import ./state { Board, State }

pub data BoardReport {
  key musician_id: Text,
  musician: Text,
  is_mine: Bool,
  pieces: List<PieceReport>,
  first_stop: PieceReport?,
}

// What the user is here for. `waiting_for` names the musicians who have yet to answer them.
pub data Parts { is_musician: Bool, is_volunteer: Bool, waiting_for: List<Text> }

// Starting again changes nothing, so a link that she has given out goes on working.
export mutation start(edit db: State, edit tx: Tx) {
  if db.boards.has(tx.user_id) { return }
  invitation_code = tx.new_id()
  db.boards.insert(tx.user_id, Board { invitation_code })
}

export query my_parts(user: User, db: State) -> Parts {
  Parts {
    is_musician: access.viewer_of(db, user, user.id) is not none,
    is_volunteer: not access.helped_boards(db, user).is_empty(),
    waiting_for: access.asked_musicians(db, user).map(id => account.name_of(db, id)),
  }
}

export query mine(user: User, db: State) -> BoardReport? {
  report_on(db, try access.viewer_of(db, user, user.id))
}

export query helped(user: User, db: State) -> List<BoardReport> {
  access.helped_boards(db, user).map(viewer => report_on(db, viewer))
}

export query one(user: User, db: State, id: Text) -> BoardReport {
  report_on(db, access.board(db, user, id))
}

export query piece(user: User, db: State, id: Text) -> PieceReport {
  (viewer, saved) = access.piece(db, user, id)
  reports.on_piece(db, viewer, id, saved)
}

fn report_on(db: State, viewer: Viewer) -> BoardReport {
  pieces = viewer.pieces(db).map((id, saved) => reports.on_piece(db, viewer, id, saved))
  BoardReport {
    musician_id: viewer.musician_id,
    musician: account.name_of(db, viewer.musician_id),
    is_mine: viewer.is_musician(),
    first_stop: reports.first_to_stop(pieces),
    pieces,
  }
}
