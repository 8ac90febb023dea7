// The sentences that the screens say. They're written to be heard, so they have no dashes, slashes
// or abbreviations.
import ../../src/reports { PieceReport }

pub fn byline(piece: PieceReport) -> Text {
  details = piece.details
  composer = if details.composer.is_blank() { "" } else { "{details.composer}. " }
  place = if piece.place == 0 {
    "{details.bar_count.with_noun("bar", "bars")}, not begun"
  } else {
    "Learned through bar {piece.place} of {details.bar_count}"
  }

  "{composer}{place}, at {details.pace.with_noun("bar", "bars")} a day."
}
