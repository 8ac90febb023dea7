// What a musician does to her pieces: adding, editing and removing them, and recording her place.
import calls { Edit, Seen }
import server/backend { Tx, User }
import server/private_rows { Private }
import ../share/bars { Bar, Pace, Place }
import ./access { Viewer }
import ./limits
import ./passages
import ./state { Composer, Note, Piece, State, Title }

pub data Details {
  title: Title,
  composer: Composer = "",
  bar_count: Bar,
  pace: Pace,
  instructions: Note = "",
  is_for_later: Bool = false,
}

pub fn Details.of(piece: Piece) -> Details {
  Piece { title, composer, bar_count, pace, instructions, is_for_later, .. } = piece
  Details { title, composer, bar_count, pace, instructions, is_for_later }
}

fn Details.new_piece(self, place: Place, now: Moment) -> Piece {
  Details { title, composer, bar_count, pace, instructions, is_for_later } = self
  Piece {
    title,
    composer,
    bar_count,
    pace,
    instructions,
    is_for_later,
    place,
    place_recorded_at: now,
  }
}

// Whatever isn't a detail stays as it was.
fn Details.applied_to(self, piece: Piece) -> Piece {
  Details { title, composer, bar_count, pace, instructions, is_for_later } = self
  Piece { ..piece, title, composer, bar_count, pace, instructions, is_for_later }
}

fn check_place_fits(place: Place, bar_count: Bar) {
  if place > bar_count {
    fail calls.invalid("Your place can't be bar {place} in a piece that ends at bar {bar_count}.")
  }
}

export mutation add(
  user: User,
  edit db: State,
  edit tx: Tx,
  details: Details,
  place: Place,
) -> Text {
  claim if succeeds {
    db.piece_on(user.id, result) is some(saved)
      and (saved.bar_count, saved.pace, saved.place) == (details.bar_count, details.pace, place)
  }

  // Her board's size only stops a piece that would be past the 500th.
  claim if (old db).boards.has(user.id) and place <= details.bar_count {
    succeeds == ((old db).pieces.count_by(it => it.musician, user.id) < 500)
  }

  viewer = access.own_board(db, user)
  limits.check_room_for_piece(db, viewer)
  check_place_fits(place, details.bar_count)
  id = tx.new_id()
  db.pieces.insert(id, Private(viewer.musician_id(), details.new_piece(place, tx.now)))
  id
}

export query to_edit(user: User, db: State, id: Text) -> Details {
  (_, piece) = access.own_piece(db, user, id)
  Details.of(piece)
}

export mutation update(
  user: User,
  edit db: State,
  edit tx: Tx,
  id: Text,
  change: Edit<Details>,
) -> Details {
  // It saves the pace that she gave, and never moves her place or makes that look fresher.
  claim if succeeds {
    (old db).piece_on(user.id, id) is some(was)
      and db.piece_on(user.id, id) is some(now)
      and now.pace == change.over(Details.of(was)).pace
      and (now.place, now.place_recorded_at) == (was.place, was.place_recorded_at)
      and now.removed_passage_count == was.removed_passage_count
      and db.pieces.differs_only_at(old db.pieces, id)
  }

  // Only taking the piece up restarts its dates. A rule in piece_rules.stet says that of every
  // change, but its proof only knows what this function claims, so it needs this.
  claim if succeeds {
    (old db).piece_on(user.id, id) is some(was)
      and db.piece_on(user.id, id) is some(now)
      and now.taken_up_at
        == (if was.is_for_later and not now.is_for_later { some(tx.now) } else { was.taken_up_at })
  }

  // The piece is never cut shorter than its passages. The proof in rules.stet rests on this.
  claim if succeeds and (old db).is_valid() { db.passages_fit() }

  (viewer, piece) = access.own_piece(db, user, id)
  details = change.over(Details.of(piece))
  for _, passage in db.passages_of(viewer, id) {
    if passage.bars.last > details.bar_count {
      problem = "The passage of {passage.bars.words()} goes past that. Remove it first."
      fail calls.invalid(problem, field: "bar_count")
    }
  }

  check_place_fits(piece.place, details.bar_count)
  var edited = details.applied_to(piece)
  if piece.is_for_later and not edited.is_for_later { edited.taken_up_at = tx.now }
  db.pieces.put(id, Private(user.id, edited))
  details
}

// Her place may go back, or past a gap, since she may forget bars or learn some by ear.
export mutation set_place(
  user: User,
  edit db: State,
  edit tx: Tx,
  id: Text,
  change: Edit<Place>,
) -> Place {
  spec saved = (old db).piece_on(user.id, id)

  // From a screen that's up to date, she may record any place in the piece. Nothing else changes.
  claim if (old db).boards.has(user.id) and saved is some(was) {
    if change.over(was.place) returns wanted { succeeds == (wanted <= was.bar_count) }
  }

  claim if succeeds {
    saved is some(was)
      and result == change.over(was.place)
      and db.piece_on(user.id, id) == Piece { ..was, place: result, place_recorded_at: tx.now }
      and db.pieces.differs_only_at(old db.pieces, id)
  }

  (_, piece) = access.own_piece(db, user, id)
  place = change.over(piece.place)
  check_place_fits(place, piece.bar_count)
  db.pieces.put(id, Private(user.id, Piece { ..piece, place, place_recorded_at: tx.now }))
  place
}

// What would go with a piece. It changes whenever a passage has a move, or is added or removed.
pub data Contents {
  revisions: Map<Text, Int>,  // by passage id
  removed_count: Int,
}

fn Contents.of(db: State, viewer: Viewer, id: Text, piece: Piece) -> Contents {
  claim every passage_id: Text {
    if db.passage_on(viewer.musician_id(), passage_id) is some(it) and it.piece_id == id {
      result.revisions.get(passage_id) == it.revision
    }
  }

  var revisions = Map<Text, Int>()
  for passage_id, passage in db.passages_of(viewer, id) { revisions[passage_id] = passage.revision }
  Contents { revisions, removed_count: piece.removed_passage_count }
}

export query contents(user: User, db: State, id: Text) -> Contents {
  (viewer, piece) = access.own_piece(db, user, id)
  Contents.of(db, viewer, id, piece)
}

export mutation remove(
  user: User,
  edit db: State,
  id: Text,
  seen: Seen<Details>,
  seen_contents: Seen<Contents>,
) {
  // No passage goes unless she had seen it, and its latest move.
  claim every passage_id: Text {
    if (old db).saved_passage(passage_id) is some(it) and db.saved_passage(passage_id) is none {
      seen_contents.value.revisions.get(passage_id) == it.revision
    }
  }

  (viewer, piece) = access.own_piece(db, user, id)
  seen.check_unchanged(Details.of(piece))
  seen_contents.check_unchanged(
    Contents.of(db, viewer, id, piece),
    message: "That piece has changed, so it hasn't been removed. Please look at it again.",
  )

  passages.remove_all_of(edit db, viewer, id)
  db.pieces.remove(id)
}
