// A volunteer's passages, from all their boards, in the order that they're needed.
import ../../share/lead { Need }
import ../../src/boards { BoardReport }
import ../../src/reports { PassageReport }

pub data Job { musician: Text, title: Text, instructions: Text, passage: PassageReport }

pub fn Job.name(self) -> Text { "{@passage.bars.heading()} of {@title}" }

pub fn held(boards: [BoardReport]) -> List<Job> {
  claim is_in_order_of_need(result)
  claim lists_just(
    result,
    boards,
    it => it.is_my_work and it.stage is :transcribing | :proofreading,
  )

  soonest_first(boards, passage => passage.is_my_work and passage.stage.is_claimed())
}

pub fn claimable(boards: [BoardReport]) -> List<Job> {
  claim is_in_order_of_need(result)
  claim lists_just(
    result,
    boards,
    it => it.moves.any(move => move is :claim_transcription | :claim_proofreading),
  )

  soonest_first(boards, passage => passage.moves.any(move => move.is_claim()))
}

fn soonest_first(boards: [BoardReport], is_wanted: fn(PassageReport) -> Bool) -> List<Job> {
  pieces = boards.flat_map(board => board.pieces)
  var jobs = List<Job>()
  for done, piece in pieces {
    invariant jobs.map(job => job.passage)
      == pieces[..done].flat_map(it => it.passages.filter(is_wanted))

    jobs.append(piece.passages.filter(is_wanted).map(passage => Job {
      musician: piece.musician,
      title: piece.details.title,
      instructions: piece.details.instructions,
      passage,
    }))
  }

  jobs.sort_with((a, b) => a.passage.need.is_sooner_than(b.passage.need))
  jobs
}

// The jobs have each wanted passage on these boards once, and no other.
spec fn lists_just(
  jobs: [Job],
  boards: [BoardReport],
  is_wanted: fn(PassageReport) -> Bool,
) -> Bool {
  pieces = boards.flat_map(board => board.pieces)
  is_permutation(jobs.map(job => job.passage), pieces.flat_map(it => it.passages.filter(is_wanted)))
}

spec fn is_in_order_of_need(jobs: [Job]) -> Bool {
  every later in 0..jobs.size {
    every earlier in 0..later {
      may_precede(jobs[earlier].passage.need, jobs[later].passage.need)
    }
  }
}

// This checks `Need.is_sooner_than`, so it shares none of its code.
spec fn may_precede(earlier: Need, later: Need) -> Bool {
  match (earlier, later) {
    (:ahead(a), :ahead(b)) => a.bars * b.pace <= b.bars * a.pace
    (:ahead(_), _) => true
    (:for_later, _) => later is :for_later | :passed
    (:passed, _) => later is :passed
  }
}
