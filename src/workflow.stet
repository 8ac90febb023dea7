// Who may make each move on a passage, and what the move does. Nothing here reads the store.
import time { Date }
import ../share/stages { Move, Stage }

// What someone is on one board.
pub type ActorKind = musician | volunteer

pub data Actor { id: Text, kind: ActorKind }

pub data Progress {
  stage: Stage = :to_transcribe,

  // The volunteer who holds the passage, or who proofread it once it's finished.
  worker_id: Text? = none,

  // Everyone who has ever delivered a transcription of it. A correction keeps most of the first
  // transcriber's braille, so nobody is taken off this list.
  transcriber_ids: List<Text> = [],

  // The date by which its holder has promised their step.
  promise: Date? = none,
}

pub fn Progress.holder_id(self) -> Text? {
  if @stage.is_claimed() { @worker_id } else { none }
}

pub type Refusal =
  | wrong_stage
  | taken
  | not_holder
  | own_transcription
  | volunteers_only
  | musician_only

pub table Refusal.message(self) -> Str {
  :wrong_stage       => "That passage isn't at that stage now. Please look at it again."
  :taken             => "That passage has already been claimed."
  :not_holder        => "You don't hold that passage. Your claim may have been released."
  :own_transcription => "You transcribed that passage, so someone else has to proofread it."
  :volunteers_only   => "Only your volunteers can claim your passages."
  :musician_only     => "Only the musician can report a problem in a proofread passage."
}

// Says why the actor may not make this move, or gives none if they may.
pub fn Progress.refusal(self, actor: Actor, move: Move) -> Refusal? {
  spec is_volunteer = actor.kind == :volunteer
  spec is_worker = @worker_id == actor.id
  spec is_transcriber = @transcriber_ids.has(actor.id)

  // This says exactly when each move is allowed, so refusing every move wouldn't pass. A new move
  // won't compile until it's listed.
  claim (result is none) == match move {
    :claim_transcription => @stage == :to_transcribe and is_volunteer
    :deliver_transcription => @stage == :transcribing and is_worker
    :claim_proofreading => @stage == :to_proofread and is_volunteer and not is_transcriber
    :deliver_proofreading => @stage == :proofreading and is_worker and not is_transcriber
    :send_back => @stage == :proofreading and is_worker
    :promise => (@stage is :transcribing | :proofreading) and is_worker
    :release => (@stage is :transcribing | :proofreading) and (is_worker or not is_volunteer)
    :reopen => @stage == :proofread and not is_volunteer
  }

  is_proofreading = move is :claim_proofreading | :deliver_proofreading
  if is_proofreading and @transcriber_ids.has(actor.id) { return :own_transcription }
  refusal_at(move, @stage, actor.kind, is_holder: @holder_id() == actor.id)
}

// The first row that matches wins.
table refusal_at(move: Move, stage: Stage, kind: ActorKind, is_holder: Bool) -> Refusal? {
  :claim_transcription or :claim_proofreading | _      | :musician  | _     => :volunteers_only
  :claim_transcription                | :to_transcribe | _          | _     => none
  :claim_transcription                | :transcribing  | _          | _     => :taken
  :claim_proofreading                 | :to_proofread  | _          | _     => none
  :claim_proofreading                 | :proofreading  | _          | _     => :taken
  :claim_transcription or :claim_proofreading | _      | _          | _     => :wrong_stage
  :reopen                             | _              | :volunteer | _     => :musician_only
  :reopen                             | :proofread     | _          | _     => none
  :reopen                             | _              | _          | _     => :wrong_stage
  :release                            | :transcribing  | :musician  | _     => none
  :release                            | :proofreading  | :musician  | _     => none
  :release                            | _              | :musician  | _     => :wrong_stage
  _                                   | _              | _          | false => :not_holder
  :release or :promise                | _              | _          | true  => none
  :deliver_transcription              | :transcribing  | _          | true  => none
  :deliver_proofreading or :send_back | :proofreading  | _          | true  => none
  _                                   | _              | _          | _     => :wrong_stage
}

// The progress after a move that `refusal` allows. Only a promise has a `date`, and any other move
// ends the promise.
pub fn Progress.after(self, actor_id: Text, move: Move, date: Date? = none) -> Progress {
  var transcriber_ids = @transcriber_ids
  if move == :deliver_transcription and not transcriber_ids.has(actor_id) {
    transcriber_ids.push(actor_id)
  }

  stage = stage_after(move, @stage)
  is_waiting = stage is :to_transcribe | :to_proofread
  Progress {
    stage,
    worker_id: if is_waiting { none } else { actor_id },
    transcriber_ids,
    promise: if move == :promise { date } else { none },
  }
}

table stage_after(move: Move, stage: Stage) -> Stage {
  :claim_transcription   | _             => :transcribing
  :deliver_transcription | _             => :to_proofread
  :claim_proofreading    | _             => :proofreading
  :deliver_proofreading  | _             => :proofread
  :send_back             | _             => :to_transcribe
  :promise               | _             => stage
  :release               | :proofreading => :to_proofread
  :release               | _             => :to_transcribe
  :reopen                | _             => :to_proofread
}

// A volunteer who goes quiet can't leave her stuck. Whatever has happened to an unfinished passage,
// a new volunteer may claim it, at once or after she has released it.
pub proof fn work_can_be_handed_on(progress: Progress, musician: Actor, newcomer: Actor) {
  require musician.kind == :musician and newcomer.kind == :volunteer
  require progress.stage != :proofread and not progress.transcriber_ids.has(newcomer.id)
  claim may_claim(newcomer, progress)
    or (progress.refusal(musician, :release) is none
      and may_claim(newcomer, progress.after(musician.id, :release)))
}

spec fn may_claim(actor: Actor, progress: Progress) -> Bool {
  progress.refusal(actor, :claim_transcription) is none
    or progress.refusal(actor, :claim_proofreading) is none
}
