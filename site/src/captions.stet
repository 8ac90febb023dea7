// The line that goes under a piece's title, or a passage's name.
import ../../src/reports { PassageReport, PieceReport }

pub fn of_piece(piece: PieceReport) -> Text {
  details = piece.details
  composer = if details.composer.is_blank() { "" } else { "{details.composer}. " }
  place = if piece.place == 0 {
    "{details.bar_count.with_noun("bar", "bars")}, not begun"
  } else {
    "Learned through bar {piece.place} of {details.bar_count}"
  }

  "{composer}{place}, at {details.pace.with_noun("bar", "bars")} a day."
}

pub fn of_passage(passage: PassageReport) -> Text {
  worker: Text = if passage.is_my_work { "you" } else { passage.worker }
  match passage.stage {
    :to_transcribe => "Waiting for a transcriber"
    :transcribing => "Being transcribed by {worker}"
    :to_proofread if passage.is_my_transcription =>
      "Waiting for someone else to proofread your transcription"
    :to_proofread => "Transcribed, and waiting for a proofreader"
    :proofreading => "Being proofread by {worker}"
    :proofread => "Proofread by {worker}"
  }
}
