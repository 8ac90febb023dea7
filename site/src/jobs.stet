// A volunteer's passages, from all their boards, in the order that they're needed.
import ../../src/boards { BoardReport }
import ../../src/reports { PassageReport }

pub data Job { musician: Text, title: Text, instructions: Text, passage: PassageReport }

pub fn Job.name(self) -> Text { "{@passage.bars.heading()} of {@title}" }

pub fn held(boards: [BoardReport]) -> List<Job> {
  soonest_first(boards, passage => passage.is_my_work and passage.stage.is_claimed())
}

pub fn claimable(boards: [BoardReport]) -> List<Job> {
  soonest_first(boards, passage => passage.moves.any(move => move.is_claim()))
}

fn soonest_first(boards: [BoardReport], is_wanted: fn(PassageReport) -> Bool) -> List<Job> {
  var jobs = List<Job>()
  for piece in boards.flat_map(board => board.pieces) {
    for passage in piece.passages {
      if not is_wanted(passage) { continue }
      jobs.push(Job {
        musician: piece.musician,
        title: piece.details.title,
        instructions: piece.details.instructions,
        passage,
      })
    }
  }

  jobs.sort_with((a, b) => a.passage.need.is_sooner_than(b.passage.need))
  jobs
}
