// What the page is told about a piece and its passages.
import ../share/bars { Place, Span }
import ../share/stages { Move, Stage }
import ./access { Viewer }
import ./account
import ./pieces { Details }
import ./state { Passage, Piece, State }

pub data PassageReport {
  key id: Text,
  revision: Int,
  bars: Span,
  stage: Stage,
  moved_at: Moment,
  worker: Text,  // The name of its holder, or of its proofreader once it's finished, or else "".
  is_my_work: Bool,
  is_my_transcription: Bool,
  moves: List<Move>,  // those that the viewer may make
}

pub data PieceReport {
  key id: Text,
  musician_id: Text,
  musician: Text,
  is_mine: Bool,
  details: Details,
  place: Place,
  place_recorded_at: Moment,
  passages: List<PassageReport>,  // in the order of their bars
}

pub fn on_piece(db: State, viewer: Viewer, id: Text, piece: Piece) -> PieceReport {
  passages = db.passages_of(id)
  PieceReport {
    id,
    musician_id: viewer.musician_id,
    musician: account.name_of(db, viewer.musician_id),
    is_mine: viewer.is_musician(),
    details: Details.of(piece),
    place: piece.place,
    place_recorded_at: piece.place_recorded_at,
    passages: passages
      .map((passage_id, passage) => on_passage(db, viewer, passage_id, passage))
      .sorted_by(passage => passage.bars.first),
  }
}

fn on_passage(db: State, viewer: Viewer, id: Text, passage: Passage) -> PassageReport {
  Passage { revision, bars, progress, moved_at, .. } = passage
  PassageReport {
    id,
    revision,
    bars,
    stage: progress.stage,
    moved_at,
    worker: account.name_of(db, progress.worker_id else ""),
    is_my_work: progress.worker_id == viewer.actor.id,
    is_my_transcription: progress.transcriber_ids.has(viewer.actor.id),
    moves: Move.all.filter(move => progress.refusal(viewer.actor, move) is none),
  }
}
