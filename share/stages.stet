// The stages that a passage goes through, and the moves that take it from one to another.

pub type Stage = to_transcribe | transcribing | to_proofread | proofreading | proofread

pub fn Stage.is_claimed(self) -> Bool { self is :transcribing | :proofreading }

pub type Move =
  | claim_transcription
  | deliver_transcription
  | claim_proofreading
  | deliver_proofreading
  | send_back  // The proofreader has found mistakes for a transcriber to correct.
  | release    // A claim is given up, or taken back by the musician.
  | reopen     // The musician has found a problem in a passage that was proofread.

pub fn Move.is_claim(self) -> Bool { self is :claim_transcription | :claim_proofreading }
