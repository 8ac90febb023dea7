// Starting a board, and reading one.
import calls
import server/backend { Tx, User }
import ./access { actor_for, Viewer }
import ./account
import ./history { Entry }
import ./passages
import ./pieces { Details }
import ./reports { PassageReport, PieceReport }
import ./state { Board, Event, Piece, State }
import ./true_reports { is_true_board, is_true_piece }

pub data BoardReport {
  key musician_id: Text,
  musician: Text,
  is_mine: Bool,
  volunteer_count: Int,
  disabled_count: Int,  // how many of those can't sign in, which only she is told
  asking_count: Int,
  pieces: List<PieceReport>,
  first_stop: PieceReport?,
  news: List<News>,
}

pub data News { passage_id: Text, passage_name: Text, entry: Entry }

const news_count = 6

pub data PassageStory {
  musician_id: Text,
  piece_id: Text,
  details: Details,
  passage: PassageReport,
  entries: List<Entry>,  // one page of its history, oldest first
  earlier: Text?,        // the cursor for the page before that, if there is one
  may_split: Bool,
  may_remove: Bool,
}

// What the user is here for. `waiting_for` names the musicians who have yet to answer them.
pub data Involvement { is_musician: Bool, is_volunteer: Bool, waiting_for: List<Text> }

pub data Musician { key id: Text, name: Text }

// Starting again changes nothing, so a link that she has given out goes on working.
export mutation start(edit db: State, edit tx: Tx) {
  if db.boards.has(tx.user_id) { return }
  invitation_code = tx.new_id()
  db.boards.insert(tx.user_id, Board { invitation_code })
}

// This has nothing to do with the parts of a split. It keeps its name because open pages call it.
export query my_parts(user: User, db: State) -> Involvement {
  Involvement {
    is_musician: access.viewer_of(db, user, user.id) is not none,
    is_volunteer: not access.helped_boards(db, user).is_empty(),
    waiting_for: access.asked_musicians(db, user).map(id => account.name_of(db, id)),
  }
}

export query mine(user: User, db: State) -> BoardReport? {
  claim succeeds and (result is not none) == db.boards.has(user.id)
  claim if succeeds and result is some(it) {
    it.musician_id == user.id and is_true_board(db, actor_for(user.id, user.id), it)
  }

  report_on(db, try access.viewer_of(db, user, user.id))
}

// Those whom the user helps. It reads nothing on their boards, so it works however large they are.
export query my_musicians(user: User, db: State) -> List<Musician> {
  claim Viewer.pieces never called and State.passages_of never called
  claim succeeds and every it in result { access.is_on_board(db, user, it.id) }
  claim succeeds and every id: Text {
    if db.boards.has(id) and db.volunteers.has((id, user.id)) {
      any it in result { it.id == id }
    }
  }

  access.helped_boards(db, user).map(viewer => Musician {
    id: viewer.musician_id(),
    name: account.name_of(db, viewer.musician_id()),
  })
}

// Together these can be too large to send, so no screen may wait for them.
export query helped(user: User, db: State) -> List<BoardReport> {
  claim succeeds and every it in result {
    access.is_on_board(db, user, it.musician_id)
      and is_true_board(db, actor_for(user.id, it.musician_id), it)
  }

  claim succeeds and every id: Text {
    if db.boards.has(id) and db.volunteers.has((id, user.id)) {
      any it in result { it.musician_id == id }
    }
  }

  access.helped_boards(db, user).map(viewer => report_on(db, viewer))
}

export query one(user: User, db: State, id: Text) -> BoardReport {
  claim succeeds == access.is_on_board(db, user, id)
  claim if succeeds {
    result.musician_id == id and is_true_board(db, actor_for(user.id, id), result)
  }

  report_on(db, access.board(db, user, id))
}

export query piece(user: User, db: State, id: Text) -> PieceReport {
  claim succeeds == (db.pieces.row(id) is some(it) and access.is_on_board(db, user, it.owner))
  claim if fails refusal {
    refusal is calls.CallError(it) and identical(it, calls.not_found(access.no_piece))
  }

  claim if succeeds {
    result.id == id and is_true_piece(db, actor_for(user.id, result.musician_id), result)
  }

  (viewer, saved) = access.piece(db, user, id)
  reports.on_piece(db, viewer, id, saved)
}

// With no cursor, this has the latest page of its history.
export query passage(user: User, db: State, id: Text, cursor: Text = "") -> PassageStory {
  claim if fails refusal {
    (db.saved_passage(id) is some(it) and access.is_on_board(db, user, it.musician_id))
      or (refusal is calls.CallError(said) and identical(said, calls.not_found(access.no_passage)))
  }

  claim if succeeds {
    db.saved_passage(id) is some(it)
      and access.is_on_board(db, user, it.musician_id)
      and (not db.is_valid()
        or (db.piece_on(it.musician_id, it.piece_id) is some(saved_piece)
          and true_reports.is_true_passage(
            db,
            result.passage,
            actor_for(user.id, it.musician_id),
            saved_piece,
            it,
          )
          and true_reports.is_true_start(
            db, result.passage.start, it.musician_id, it.piece_id, saved_piece, it.bars,
          )))
  }

  (viewer, saved) = access.passage(db, user, id)
  (_, its_piece) = access.piece(db, user, saved.piece_id)
  events = viewer.events_of(db, id, saved, cursor)
  starts = reports.starts_in(db, viewer, saved.piece_id, its_piece)
  PassageStory {
    musician_id: saved.musician_id,
    piece_id: saved.piece_id,
    details: Details.of(its_piece),
    passage: reports.on_passage(db, viewer, its_piece, starts, id, saved),
    entries: events.items.reversed().map(event => Entry.of(db, event, saved)),
    earlier: events.next,
    may_split: viewer.is_musician() and passages.why_split_is_not_offered(saved) is none,
    may_remove: viewer.is_musician() and not saved.progress.stage.is_claimed(),
  }
}

fn report_on(db: State, viewer: Viewer) -> BoardReport {
  claim result.musician_id == viewer.musician_id() and is_true_board(db, viewer.actor, result)

  saved = viewer.pieces(db)
  listed = saved.map((id, it) => reports.on_piece(db, viewer, id, it))
  BoardReport {
    musician_id: viewer.musician_id(),
    musician: account.name_of(db, viewer.musician_id()),
    is_mine: viewer.is_musician(),
    volunteer_count: viewer.volunteer_ids(db).size,
    disabled_count: viewer.disabled_ids(db).size,
    asking_count: viewer.asking_count(db),
    first_stop: reports.first_to_stop(listed),
    pieces: listed,
    news: viewer.latest_events(db, news_count).map(event => news_of(db, viewer, saved, event)),
  }
}

fn news_of(db: State, viewer: Viewer, her_pieces: Map<Text, Piece>, event: Event) -> News {
  (passage_id, moved) = db.passage(viewer, event.passage_id).map(it => (event.passage_id, it))
    else db.part_of(viewer, event.passage_id)
    else panic("events are erased with the last of their passage")

  title = her_pieces.get(moved.piece_id)?.title else panic("every passage is in a piece")
  entry = Entry.of(db, event, moved)
  News { passage_id, passage_name: (entry.whole else moved.bars).full_name(title), entry }
}
