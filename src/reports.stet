// What the page is told about a piece and its passages.
import time { Date }
import ../share/bars { Place, Span }
import ../share/deadlines { Start }
import ../share/lead { Lead, Need }
import ../share/stages { Move, Stage }
import ./access { Viewer }
import ./account
import ./calendars
import ./history { Entry }
import ./pieces { Details }
import ./runway { Starts }
import ./state { Passage, Piece, State }
import ./true_reports

pub data PassageReport {
  key id: Text,
  revision: Int,
  bars: Span,
  stage: Stage,
  need: Need,
  need_as_of: Moment,  // when she recorded the place that `need` counts from
  start: Start,
  moved_at: Moment,
  worker: Text,    // The name of its holder, or of its proofreader once it's finished, or else "".
  promise: Date?,  // its holder's
  is_my_work: Bool,
  is_my_transcription: Bool,
  is_holder_disabled: Bool,  // It's always false for a volunteer, who isn't told.
  lacks_proofreader: Bool,  // It waits for one, but everyone who could has transcribed it.
  handover: Entry?,  // the last move that passed it on, whose note is for whoever comes next
  moves: List<Move>,  // those that the viewer may make
}

pub data PieceReport {
  key id: Text,
  musician_id: Text,
  musician: Text,
  is_mine: Bool,
  details: Details,
  place: Place,
  place_recorded_at: Moment,
  ready: Lead,
  gap: Span?,
  gap_date: Date?,  // when she reaches the gap, or would if the piece weren't for later
  passages: List<PassageReport>,  // in the order of their bars
} where (gap is none) == (gap_date is none)

pub fn on_piece(db: State, viewer: Viewer, id: Text, piece: Piece) -> PieceReport {
  claim result.id == id and result.musician_id == viewer.musician_id()

  // These four are steps to the last, which the queries rely on.
  claim true_reports.has_her_material(db, result)
  claim true_reports.has_her_gap(db, result)
  claim true_reports.has_her_gap_date(db, result, piece)
  claim true_reports.has_each_passage(db, result)
  claim if db.piece_on(viewer.musician_id(), id) == piece {
    true_reports.is_true_piece(db, viewer.actor, result)
  }

  passages = db.passages_of(viewer, id)
  measured = runway.measure(piece, passages.values())
  starts = starts_among(db, viewer, id, piece, passages)
  PieceReport {
    id,
    musician_id: viewer.musician_id(),
    musician: account.name_of(db, viewer.musician_id()),
    is_mine: viewer.is_musician(),
    details: Details.of(piece),
    place: piece.place,
    place_recorded_at: piece.place_recorded_at,
    ready: measured.ready,
    gap: measured.gap,
    gap_date: measured.gap_date(starts, viewer.board(db).calendar),
    passages: on_passages(db, viewer, piece, starts, passages),
  }
}

fn on_passages(
  db: State,
  viewer: Viewer,
  piece: Piece,
  starts: Starts,
  passages: Map<Text, Passage>,
) -> List<PassageReport> {
  claim every id, _ in passages {
    any it in result { it.id == id }
  }

  claim every it in result {
    passages.get(it.id) is some(passage)
      and it.start == starts.of(it.bars)
      and true_reports.is_true_passage(db, it, viewer.actor, piece, passage)
  }

  claim every i in 1..result.size { result[i - 1].bars.first <= result[i].bars.first }

  var listed = List<PassageReport>()
  for id, passage in passages {
    listed.push(on_passage(db, viewer, piece, starts, id, passage))
  }

  listed.sort_by(it => it.bars.first)
  listed
}

pub fn starts_in(db: State, viewer: Viewer, piece_id: Text, piece: Piece) -> Starts {
  starts_among(db, viewer, piece_id, piece, db.passages_of(viewer, piece_id))
}

fn starts_among(
  db: State,
  viewer: Viewer,
  piece_id: Text,
  piece: Piece,
  passages: Map<Text, Passage>,
) -> Starts {
  proved require every id: Text {
    saved = db.passage_on(viewer.musician_id(), id)
    passages.get(id) == (if saved?.piece_id == piece_id { saved } else { none })
  }

  claim every bars: Span {
    true_reports.is_true_start(db, result.of(bars), viewer.musician_id(), piece_id, piece, bars)
  }

  runway.starts(piece, passages.values(), calendars.zone_of(db, viewer))
}

pub fn on_passage(
  db: State,
  viewer: Viewer,
  piece: Piece,
  starts: Starts,
  id: Text,
  passage: Passage,
) -> PassageReport {
  claim result.id == id and true_reports.is_true_passage(db, result, viewer.actor, piece, passage)
  claim result.start == starts.of(passage.bars)

  Passage { revision, bars, progress, moved_at, .. } = passage
  PassageReport {
    id,
    revision,
    bars,
    stage: progress.stage,
    need: runway.need(piece, bars),
    need_as_of: piece.place_recorded_at,
    start: starts.of(bars),
    moved_at,
    worker: account.name_of(db, progress.worker_id else ""),
    promise: progress.promise,
    is_my_work: progress.worker_id == viewer.actor.id,
    is_my_transcription: progress.transcriber_ids.has(viewer.actor.id),
    is_holder_disabled: progress.holder_id() is some(holder_id)
      and viewer.knows_is_disabled(db, holder_id),
    lacks_proofreader: progress.stage == :to_proofread and viewer.volunteer_ids(db).all(it => {
      progress.transcriber_ids.has(it) or viewer.knows_is_disabled(db, it)
    }),
    handover: viewer.last_handover(db, id, passage).map(event => Entry.of(db, event, passage)),
    moves: Move.all.filter(move => progress.refusal(viewer.actor, move) is none),
  }
}

// Of the pieces that she's learning, the one that's stopping her, or else will soonest.
pub fn first_to_stop(pieces: [PieceReport]) -> PieceReport? {
  claim (result is none) == (every it in pieces { it.gap is none or it.details.is_for_later })
  claim if result is some(first) {
    pieces.has(first) and first.gap is not none and not first.details.is_for_later
  }

  // She's never told that she has material while a piece in progress has none, or of a gap that's
  // later than another, unless it's stopping her now.
  claim every other in pieces {
    if result is some(first)
        and first.ready.bars > 0
        and other.gap_date is some(other_date)
        and not other.details.is_for_later {
      other.ready.bars > 0 and first.gap_date is some(named_date) and named_date <= other_date
    }
  }

  claim if true_reports.are_oldest_first(pieces) { true_reports.is_first_stop(result, pieces) }

  var soonest: PieceReport? = none
  for piece in pieces {
    if piece.gap is none or piece.details.is_for_later { continue }
    if soonest is some(found) and not piece.stops_her_before(found) { continue }
    soonest = piece
  }

  soonest
}

fn PieceReport.stops_her_before(self, other: PieceReport) -> Bool {
  (some(date), some(other_date)) = (@gap_date, other.gap_date) else panic("both have a gap")
  is_stopping_her = @ready.bars == 0
  if is_stopping_her != (other.ready.bars == 0) { return is_stopping_her }
  if date != other_date { date < other_date } else { @ready.is_shorter_than(other.ready) }
}
