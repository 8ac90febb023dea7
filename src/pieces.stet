// What a musician does to her pieces: adding, editing and removing them, and recording her place.
import calls { Edit, Seen }
import server/backend { Tx, User }
import server/private_rows { Private }
import ../share/bars { Bar, Pace, Place }
import ./access
import ./passages
import ./state { Composer, Note, Piece, State, Title }

pub data Details {
  title: Title,
  composer: Composer = "",
  bar_count: Bar,
  pace: Pace,
  instructions: Note = "",
  is_for_later: Bool = false,
}

pub fn Details.of(piece: Piece) -> Details {
  Piece { title, composer, bar_count, pace, instructions, is_for_later, .. } = piece
  Details { title, composer, bar_count, pace, instructions, is_for_later }
}

fn Details.to_piece(self, place: Place, place_recorded_at: Moment) -> Piece {
  Details { title, composer, bar_count, pace, instructions, is_for_later } = self
  if place > bar_count {
    fail calls.invalid("Your place can't be bar {place} in a piece that ends at bar {bar_count}.")
  }

  Piece { title, composer, bar_count, pace, instructions, is_for_later, place, place_recorded_at }
}

export mutation add(
  user: User,
  edit db: State,
  edit tx: Tx,
  details: Details,
  place: Place,
) -> Text {
  viewer = access.own_board(db, user)
  id = tx.new_id()
  db.pieces.insert(id, Private(viewer.musician_id(), details.to_piece(place, tx.now)))
  id
}

export query to_edit(user: User, db: State, id: Text) -> Details {
  (_, piece) = access.own_piece(db, user, id)
  Details.of(piece)
}

export mutation update(user: User, edit db: State, id: Text, change: Edit<Details>) -> Details {
  (viewer, piece) = access.own_piece(db, user, id)
  details = change.over(Details.of(piece))
  for _, passage in db.passages_of(viewer, id) {
    if passage.bars.last > details.bar_count {
      problem = "The passage of {passage.bars.words()} goes past that. Remove it first."
      fail calls.invalid(problem, field: "bar_count")
    }
  }

  db.pieces.put(id, Private(user.id, details.to_piece(piece.place, piece.place_recorded_at)))
  details
}

// Her place may go back, or past a gap, since she may forget bars or learn some by ear.
export mutation set_place(
  user: User,
  edit db: State,
  edit tx: Tx,
  id: Text,
  change: Edit<Place>,
) -> Place {
  (_, piece) = access.own_piece(db, user, id)
  place = change.over(piece.place)
  db.pieces.put(id, Private(user.id, Details.of(piece).to_piece(place, tx.now)))
  place
}

export mutation remove(user: User, edit db: State, id: Text, seen: Seen<Details>) {
  (viewer, piece) = access.own_piece(db, user, id)
  seen.check_unchanged(Details.of(piece))
  passages.remove_all_of(edit db, viewer, id)
  db.pieces.remove(id)
}
