// What the page is told about a piece.
import ../share/bars { Place }
import ./pieces { Details }
import ./state { Piece }

pub data PieceReport { key id: Text, details: Details, place: Place, place_recorded_at: Moment }

pub fn on_piece(id: Text, piece: Piece) -> PieceReport {
  PieceReport {
    id,
    details: Details.of(piece),
    place: piece.place,
    place_recorded_at: piece.place_recorded_at,
  }
}
