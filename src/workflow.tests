type Someone = clara | ann | bo | cy

fn Someone.actor(self) -> Actor {
  Actor { id: @name, kind: if self == :clara { :musician } else { :volunteer } }
}

fn after_moves(moves: [(Someone, Move)]) -> Progress {
  var progress = Progress {}
  for (who, move) in moves {
    expect progress.refusal(who.actor(), move) is none
    progress = progress.after(who.name, move)
  }

  progress
}

fn moves_for(who: Someone, progress: Progress) -> List<Move> {
  Move.all.filter(move => progress.refusal(who.actor(), move) is none)
}

test "each person has just their own moves at each stage" {
  var progress = Progress {}
  expect moves_for(:clara, progress) == []
  expect moves_for(:ann, progress) == [:claim_transcription]

  progress = progress.after("ann", :claim_transcription)
  expect moves_for(:clara, progress) == [:release]
  expect moves_for(:ann, progress) == [:deliver_transcription, :promise, :release]
  expect moves_for(:bo, progress) == []

  progress = progress.after("ann", :deliver_transcription)
  expect moves_for(:clara, progress) == [] and moves_for(:ann, progress) == []
  expect moves_for(:bo, progress) == [:claim_proofreading]

  progress = progress.after("bo", :claim_proofreading)
  expect moves_for(:clara, progress) == [:release]
  expect moves_for(:ann, progress) == [] and moves_for(:cy, progress) == []
  expect moves_for(:bo, progress) == [:deliver_proofreading, :send_back, :promise, :release]

  progress = progress.after("bo", :deliver_proofreading)
  expect moves_for(:clara, progress) == [:reopen]
  expect moves_for(:ann, progress) == [] and moves_for(:bo, progress) == []
  expect progress.after("clara", :reopen).stage == :to_proofread
}

test "neither the first transcriber nor the one who corrected it may proofread" {
  progress = after_moves([
    (:ann, :claim_transcription), (:ann, :deliver_transcription),
    (:bo, :claim_proofreading), (:bo, :send_back),
    (:bo, :claim_transcription), (:bo, :deliver_transcription),
  ])

  who: Someone = each(:ann, :bo)
  expect progress.refusal(who.actor(), :claim_proofreading) == :own_transcription
  expect moves_for(:cy, progress) == [:claim_proofreading]
}

test "a released passage waits for the same work, and whoever delivered nothing may proofread" {
  progress = after_moves([
    (:ann, :claim_transcription), (:ann, :release),
    (:bo, :claim_transcription), (:bo, :deliver_transcription),
    (:ann, :claim_proofreading), (:clara, :release),
  ])

  expect progress == Progress { stage: :to_proofread, transcriber_ids: ["bo"] }
}

// Each pick chooses among the moves that are allowed, so that a run gets far.
test "no run of moves lets one person deliver both jobs" (picks: List<(Someone, u8)>) {
  var progress = Progress {}, transcribers = List<Someone>()
  for (who, pick) in picks {
    moves = moves_for(who, progress)
    if moves.is_empty() { continue }
    move = moves[Int(pick) % moves.size]
    if move == :deliver_transcription { transcribers.push(who) }
    if move == :deliver_proofreading {
      expect not transcribers.is_empty() and not transcribers.has(who)
    }

    progress = progress.after(who.name, move)
  }
}
