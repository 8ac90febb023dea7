// Lists of passages in the order that they're due: a volunteer's, from all their boards, and hers
// that are running late.
import ../../share/calendar { Today }
import ../../share/deadlines { Deadline }
import ../../share/lead { Need }
import ../../src/boards { BoardReport }
import ../../src/reports { PassageReport, PieceReport }
import ./timing

pub type Job {
  pub readonly musician: Text,
  pub readonly title: Text,
  pub readonly instructions: Text,
  pub readonly passage: PassageReport,
  pub readonly today: Today,  // on its board
  pub readonly deadline: Deadline?,
}
  claim @deadline == timing.deadline(@passage, @today)

pub fn Job.name(self) -> Text { @passage.bars.full_heading(@title) }

pub fn held(boards: [BoardReport], todays: Map<Text, Today>) -> List<Job> {
  claim is_in_order(result)
  claim lists_just(
    result,
    boards,
    it => it.is_my_work and it.stage is :transcribing | :proofreading,
  )

  soonest_first(
    boards,
    piece => today_for(piece, todays),
    passage => passage.is_my_work and passage.stage.is_claimed(),
  )
}

pub fn claimable(boards: [BoardReport], todays: Map<Text, Today>) -> List<Job> {
  claim is_in_order(result)
  claim lists_just(
    result,
    boards,
    it => it.moves.any(move => move is :claim_transcription | :claim_proofreading),
  )

  soonest_first(
    boards,
    piece => today_for(piece, todays),
    passage => passage.moves.any(move => move.is_claim()),
  )
}

pub fn running_late(board: BoardReport, today: Today) -> List<Job> {
  claim is_in_order(result)
  claim lists_just(result, [board], it => timing.is_running_late(it, today))

  soonest_first([board], _ => today, passage => timing.is_running_late(passage, today))
}

fn today_for(piece: PieceReport, todays: Map<Text, Today>) -> Today {
  todays.get(piece.musician_id) else panic("a screen waits for each board's date")
}

fn soonest_first(
  boards: [BoardReport],
  today_of: fn(PieceReport) -> Today,
  is_wanted: fn(PassageReport) -> Bool,
) -> List<Job> {
  pieces = boards.flat_map(board => board.pieces)
  var jobs = List<Job>()
  for done, piece in pieces {
    invariant jobs.map(job => job.passage)
      == pieces[..done].flat_map(it => it.passages.filter(is_wanted))

    today = today_of(piece)
    jobs.append(piece.passages.filter(is_wanted).map(passage => Job {
      musician: piece.musician,
      title: piece.details.title,
      instructions: piece.details.instructions,
      passage,
      today,
      deadline: timing.deadline(passage, today),
    }))
  }

  jobs.sort_with((a, b) => a.goes_before(b))
  jobs
}

fn Job.goes_before(self, other: Job) -> Bool {
  match (@deadline, other.deadline) {
    (some(mine), some(theirs)) if mine.due != theirs.due => mine.due < theirs.due
    (some(_), none) => true
    (none, some(_)) => false
    else => @passage.need.is_sooner_than(other.passage.need)
  }
}

// The jobs have each wanted passage on these boards once, and no other.
spec fn lists_just(
  jobs: [Job],
  boards: [BoardReport],
  is_wanted: fn(PassageReport) -> Bool,
) -> Bool {
  pieces = boards.flat_map(board => board.pieces)
  is_permutation(jobs.map(job => job.passage), pieces.flat_map(it => it.passages.filter(is_wanted)))
}

spec fn is_in_order(jobs: [Job]) -> Bool {
  every later in 0..jobs.size {
    every earlier in 0..later { may_come_first(jobs[earlier], jobs[later]) }
  }
}

// Those with a due date come first, by that date. Ties, and the rest, go by need.
spec fn may_come_first(a: Job, b: Job) -> Bool {
  if a.deadline?.due == b.deadline?.due { return may_precede(a.passage.need, b.passage.need) }
  first = a.deadline else return false
  second = b.deadline else return true
  first.due < second.due
}

// This checks `Need.is_sooner_than`, so it shares none of its code.
spec fn may_precede(earlier: Need, later: Need) -> Bool {
  match (earlier, later) {
    (:ahead(a), :ahead(b)) => a.bars * b.pace <= b.bars * a.pace
    (:ahead(_), _) => true
    (:for_later, _) => later is :for_later | :passed
    (:passed, _) => later is :passed
  }
}
