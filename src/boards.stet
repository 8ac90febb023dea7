// Starting a board.
import server/backend { Tx, User }
import ./state { Board, State }

export query has_board(user: User, db: State) -> Bool { db.boards.has(user.id) }

// Starting again changes nothing, so a link that she has given out goes on working.
export mutation start(edit db: State, edit tx: Tx) {
  if db.boards.has(tx.user_id) { return }
  invitation_code = tx.new_id()
  db.boards.insert(tx.user_id, Board { invitation_code })
}
