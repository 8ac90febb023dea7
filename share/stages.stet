// The stages that a passage goes through, and the moves that take it from one to another.

pub type Stage = to_transcribe | transcribing | to_proofread | proofreading | proofread

pub fn Stage.is_claimed(self) -> Bool { self is :transcribing | :proofreading }

pub table Step  | title: Str {
  transcription | "Transcription"
  proofreading  | "Proofreading"
}

// The step at hand, whether or not anyone has claimed it.
pub table Stage.step(self) -> Step? {
  :to_transcribe or :transcribing => :transcription
  :to_proofread or :proofreading  => :proofreading
  :proofread                      => none
}

pub type Move =
  | claim_transcription
  | deliver_transcription
  | claim_proofreading
  | deliver_proofreading
  | send_back  // The proofreader has found mistakes for a transcriber to correct.
  | promise    // The holder gives a date for their step, or changes it.
  | release    // A claim is given up, or taken back by the musician.
  | reopen     // The musician has found a problem in a passage that was proofread.

pub fn Move.is_claim(self) -> Bool { self is :claim_transcription | :claim_proofreading }
pub fn Move.needs_note(self) -> Bool { self is :send_back | :reopen }

// Only a promise has a `date`.
pub fn Move.sentence(self, who: Str, passage: Str, date: Str = "") -> Text {
  match self {
    :claim_transcription => "{who} claimed {passage} to transcribe."
    :deliver_transcription => "{who} transcribed {passage}."
    :claim_proofreading => "{who} claimed {passage} to proofread."
    :deliver_proofreading => "{who} finished proofreading {passage}."
    :send_back => "{who} sent {passage} back to be corrected."
    :promise => "{who} promised {passage} by {date}."
    :release => "{who} released the claim on {passage}."
    :reopen => "{who} reported a problem in {passage}."
  }
}
