// What the page is told about a piece and its passages.
import ../share/bars { Place, Span }
import ../share/stages { Stage }
import ./access { Viewer }
import ./account
import ./pieces { Details }
import ./state { Passage, Piece, State }

pub data PassageReport { key id: Text, revision: Int, bars: Span, stage: Stage, moved_at: Moment }

pub data PieceReport {
  key id: Text,
  musician_id: Text,
  musician: Text,
  is_mine: Bool,
  details: Details,
  place: Place,
  place_recorded_at: Moment,
  passages: List<PassageReport>,  // in the order of their bars
}

pub fn on_piece(db: State, viewer: Viewer, id: Text, piece: Piece) -> PieceReport {
  passages = db.passages_of(id)
  PieceReport {
    id,
    musician_id: viewer.musician_id,
    musician: account.name_of(db, viewer.musician_id),
    is_mine: viewer.is_musician(),
    details: Details.of(piece),
    place: piece.place,
    place_recorded_at: piece.place_recorded_at,
    passages: passages
      .map((passage_id, passage) => on_passage(passage_id, passage))
      .sorted_by(passage => passage.bars.first),
  }
}

fn on_passage(id: Text, passage: Passage) -> PassageReport {
  Passage { revision, bars, progress, moved_at, .. } = passage
  PassageReport { id, revision, bars, stage: progress.stage, moved_at }
}
