// The sentences that say how much material she has left, and what will stop her.
import ../../share/bars { Span }
import ../../share/lead { Lead }
import ../../src/boards { BoardReport }
import ../../src/reports { PassageReport, PieceReport }

pub type Shelf = learning | for_later | learned

pub fn shelf(piece: PieceReport) -> Shelf {
  if piece.place == piece.details.bar_count { return :learned }
  if piece.details.is_for_later { :for_later } else { :learning }
}

pub fn headline(board: BoardReport) -> Text {
  claim if board.is_mine and board.first_stop is some(piece) {
    result == "You have {material(piece.ready)} left in {piece.details.title}"
  }

  has: Text = if board.is_mine { "You have" } else { "{board.musician} has" }
  if board.first_stop is some(piece) {
    return "{has} {material(piece.ready)} left in {piece.details.title}"
  }

  // She learns her pieces side by side, so the longest says when she'll have nothing left.
  learning = board.pieces.filter(it => shelf(it) == :learning)
  longest = learning.max_by(it => it.ready.days()) else return "{has} no piece in progress"
  "{has} {material(longest.ready)} left, with no gaps"
}

pub fn first_stop(board: BoardReport) -> Text {
  if board.first_stop is some(piece) and piece.gap is some(gap) {
    whom: Text = if board.is_mine { "you" } else { board.musician }
    stops = if piece.ready.bars == 0 {
      "What's stopping {whom} is"
    } else {
      "What will stop {whom} first is"
    }

    return "{stops} {gap.words()}, {why_missing(piece)}."
  }

  if board.pieces.any(it => shelf(it) == :learning) {
    return "Every piece in progress is proofread to its end."
  }

  if board.is_mine { "Add the piece that you'll learn next." } else { "Nothing is urgent." }
}

pub fn for_piece(piece: PieceReport) -> Text {
  if shelf(piece) == :learned { return "Learned to the end." }
  gap = piece.gap else return "{ready(piece)} That's the end of the piece."
  "{ready(piece)} The first gap is {gap.words()}, {why_missing(piece)}."
}

fn ready(piece: PieceReport) -> Text {
  span = next_bars(piece, piece.ready.bars) else return "No material is ready."
  "Ready to learn: {span.words()}, which is {material(piece.ready)}."
}

// Up to `count` of the bars that are ready for her.
pub fn next_bars(piece: PieceReport, count: Int) -> Span? {
  // The button that records these bars can't take her place past a gap.
  claim if result is some(bars) {
    bars.first == piece.place + 1 and bars.last <= piece.place + piece.ready.bars
  }

  size = min(count, piece.ready.bars)
  if size > 0 { Span { first: piece.place + 1, last: piece.place + size } } else { none }
}

fn material(lead: Lead) -> Text {
  // She only hears a number of days once she has a whole day's bars.
  claim if lead.bars < lead.pace {
    result == (if lead.bars == 0 { "no material" } else { "less than a day of material" })
  } else {
    result == "{lead.days().with_noun("day", "days")} of material"
  }

  if lead.bars == 0 { return "no material" }
  if lead.days() == 0 { return "less than a day of material" }
  "{lead.days().with_noun("day", "days")} of material"
}

// The passage at the piece's first gap, unless those bars are in none.
pub fn missing_passage(piece: PieceReport) -> PassageReport? {
  piece.passages.first_where(it => piece.gap == it.bars)
}

fn why_missing(piece: PieceReport) -> Text {
  passage = missing_passage(piece) else return "for which there's no passage yet"
  worker_is: Text = if passage.is_my_work { "you are" } else { "{passage.worker} is" }
  match passage.stage {
    :to_transcribe => "which nobody has claimed to transcribe"
    :transcribing => "which {worker_is} transcribing"
    :to_proofread => "which nobody has claimed to proofread"
    :proofreading => "which {worker_is} proofreading"
    :proofread => panic("a proofread passage is never a gap")
  }
}

// A class that colors what's running short. The words always say the same.
pub table tone(days: Int) -> Literal {
  0..=1 => "danger"
  2..=4 => "warning"
  else  => "success"
}
