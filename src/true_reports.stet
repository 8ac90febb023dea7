// What it takes for a report to be true of the saved rows. The queries in boards.stet claim this of
// what they send. These read the tables by key, so they share no index or walk with that code.
import time { Date }
import ../share/bars { Span }
import ../share/deadlines { Start }
import ../share/stages { Move }
import ./boards { BoardReport }
import ./calendars
import ./reports { PassageReport, PieceReport }
import ./runway
import ./state { Passage, Piece, State }
import ./workflow { Actor }

// ## A board

pub spec fn is_true_board(db: State, actor: Actor, report: BoardReport) -> Bool {
  report.is_mine == (actor.kind == :musician)
    and has_her_pieces(db, actor, report.musician_id, report.pieces)
    and is_first_stop(report.first_stop, report.pieces)
}

// They're all of her pieces and no others, each once, and in the order of their ids. The store
// makes ids that sort by age, so that's the order in which she added them.
spec fn has_her_pieces(db: State, actor: Actor, musician_id: Text, listed: [PieceReport]) -> Bool {
  (every it in listed {
    it.musician_id == musician_id and is_true_piece(db, actor, it)
  })
    and (every id: Text {
      db.piece_on(musician_id, id) is none or any it in listed { it.id == id }
    })
    and are_oldest_first(listed)
}

pub spec fn are_oldest_first(listed: [PieceReport]) -> Bool {
  every later in 0..listed.size {
    every earlier in 0..later { listed[earlier].id < listed[later].id }
  }
}

pub spec fn is_first_stop(stop: PieceReport?, listed: [PieceReport]) -> Bool {
  first = stop else return every it in listed { not can_stop_her(it) }
  can_stop_her(first) and (any it in listed { identical(it, first) }) and every other in listed {
    if can_stop_her(other) { goes_before(first, other) }
  }
}

spec fn can_stop_her(piece: PieceReport) -> Bool {
  piece.gap is not none and not piece.details.is_for_later
}

// A piece with no material is first. Next is the earliest gap, then the least material, and then
// the piece that she added first.
spec fn goes_before(a: PieceReport, b: PieceReport) -> Bool {
  if a.ready.bars == 0 and b.ready.bars > 0 { return true }
  if a.ready.bars > 0 and b.ready.bars == 0 { return false }
  (some(a_date), some(b_date)) = (a.gap_date, b.gap_date) else return false
  if a_date != b_date { return a_date < b_date }
  (time_to_a, time_to_b) = (a.ready.bars * b.ready.pace, b.ready.bars * a.ready.pace)
  time_to_a < time_to_b or (time_to_a == time_to_b and a.id <= b.id)
}

// ## A piece

pub spec fn is_true_piece(db: State, actor: Actor, report: PieceReport) -> Bool {
  piece = db.piece_on(report.musician_id, report.id) else return false
  has_her_figures(report, piece)
    and has_her_material(db, report)
    and has_her_gap(db, report)
    and has_her_gap_date(db, report, piece)
    and has_each_passage(db, report)
    and (every i in 1..report.passages.size {
      report.passages[i - 1].bars.first <= report.passages[i].bars.first
    })
    and every listed in report.passages {
      its_passage(db, report, listed.id) is some(passage)
        and is_true_passage(db, listed, actor, piece, passage)
        and is_true_start(db, listed.start, report.musician_id, report.id, piece, listed.bars)
    }
}

spec fn has_her_figures(report: PieceReport, piece: Piece) -> Bool {
  report.place == piece.place
    and report.place_recorded_at == piece.place_recorded_at
    and report.ready.pace == piece.pace
    and report.details.pace == piece.pace
    and report.details.title == piece.title
    and report.details.bar_count == piece.bar_count
    and report.details.is_for_later == piece.is_for_later
}

// It counts the proofread bars that follow her place, up to the first that isn't.
pub spec fn has_her_material(db: State, report: PieceReport) -> Bool {
  next = report.place + report.ready.bars + 1
  not is_proofread(db, report, next)
    and every bar in report.place + 1..next { is_proofread(db, report, bar) }
}

// The gap is the passage that has the first bar she lacks. If none has, it runs from that bar up to
// the next passage, or to the piece's end.
pub spec fn has_her_gap(db: State, report: PieceReport) -> Bool {
  (next, last_bar) = (report.place + report.ready.bars + 1, report.details.bar_count)
  gap = report.gap else return next > last_bar
  if next > last_bar { return false }
  if is_in_a_passage(db, report, next) {
    return gap.first <= next <= gap.last and is_a_passage(db, report, gap)
  }

  gap.first == next
    and (is_in_a_passage(db, report, gap.last + 1) or gap.last == last_bar)
    and every bar in gap.first..=gap.last { not is_in_a_passage(db, report, bar) }
}

// With N whole days of material, she reaches the gap on practice day N + 1 after its starting date.
pub spec fn has_her_gap_date(db: State, report: PieceReport, piece: Piece) -> Bool {
  gap = report.gap else return report.gap_date is none
  reached = report.gap_date else return false
  board = db.boards.row(report.musician_id) else return false
  any from: Date {
    is_true_start(db, :on(from), report.musician_id, report.id, piece, gap)
      and board.calendar.is_nth_practice(
        from.weekday(),
        time.days_between(from, reached),
        report.ready.bars / report.ready.pace + 1,
      )
  }
}

pub spec fn has_each_passage(db: State, report: PieceReport) -> Bool {
  every id: Text {
    its_passage(db, report, id) is none or any listed in report.passages { listed.id == id }
  }
}

pub spec fn is_true_passage(
  db: State,
  report: PassageReport,
  actor: Actor,
  piece: Piece,
  passage: Passage,
) -> Bool {
  report.bars == passage.bars
    and report.stage == passage.progress.stage
    and report.need == runway.need(piece, passage.bars)
    and report.need_as_of == piece.place_recorded_at
    and report.promise == passage.progress.promise
    and report.is_my_work == (passage.progress.worker_id == actor.id)
    and report.is_holder_disabled == (actor.kind == :musician and has_disabled_holder(db, passage))
    and every move: Move {
      report.moves.has(move) == (passage.progress.refusal(actor, move) is none)
    }
}

// Her days are counted from when she recorded her place or took the piece up. Past her next bar,
// they're counted from today until that bar is proofread, and then from whichever came last.
pub spec fn is_true_start(
  db: State,
  start: Start,
  musician_id: Text,
  piece_id: Text,
  piece: Piece,
  bars: Span,
) -> Bool {
  opaque

  if bars.first <= piece.place + 1 {
    return is_on_date_of(db, start, musician_id, recorded_or_taken_up_at(piece))
  }

  if start == :today {
    return every id: Text {
      next_bar_ready_at(db.passage_on(musician_id, id), piece_id, piece) is none
    }
  }

  any id: Text {
    next_bar_ready_at(db.passage_on(musician_id, id), piece_id, piece) is some(at)
      and is_on_date_of(db, start, musician_id, max(at, recorded_or_taken_up_at(piece)))
  }
}

spec fn recorded_or_taken_up_at(piece: Piece) -> Moment {
  if piece.taken_up_at is some(at) and at > piece.place_recorded_at { return at }
  piece.place_recorded_at
}

// When this passage was proofread, if it has been and it has her next bar.
spec fn next_bar_ready_at(passage: Passage?, piece_id: Text, piece: Piece) -> Moment? {
  it = try passage
  has_next_bar = it.piece_id == piece_id and it.bars.first <= piece.place + 1 <= it.bars.last
  if has_next_bar and it.progress.stage == :proofread { it.moved_at } else { none }
}

spec fn is_on_date_of(db: State, start: Start, musician_id: Text, at: Moment) -> Bool {
  start is :on(date) and calendars.date_on(db, musician_id, at) == date
}

spec fn has_disabled_holder(db: State, passage: Passage) -> Bool {
  (passage.progress.stage is :transcribing | :proofreading)
    and passage.progress.worker_id is some(id)
    and db.disabled.row(id) is not none
}

spec fn its_passage(db: State, report: PieceReport, id: Text) -> Passage? {
  passage = try db.passage_on(report.musician_id, id)
  if passage.piece_id == report.id { passage } else { none }
}

spec fn is_proofread(db: State, report: PieceReport, bar: Int) -> Bool {
  any id: Text {
    its_passage(db, report, id) is some(it)
      and it.progress.stage == :proofread
      and it.bars.first <= bar <= it.bars.last
  }
}

spec fn is_in_a_passage(db: State, report: PieceReport, bar: Int) -> Bool {
  any id: Text {
    its_passage(db, report, id) is some(it) and it.bars.first <= bar <= it.bars.last
  }
}

spec fn is_a_passage(db: State, report: PieceReport, bars: Span) -> Bool {
  any id: Text { its_passage(db, report, id)?.bars == bars }
}
