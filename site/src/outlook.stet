// How one piece stands, in words and as a strip.
import widgets/relative_time { RelativeTime }
import ../../src/reports { PieceReport }
import ./bar_strip { BarStrip, Legend }
import ./forecast
import ./place_form { PlaceForm }

pub view Outlook(piece: PieceReport, has_legend: Bool = false) {
  <p class="outlook">{forecast.for_piece(piece)}</p>
  if not piece.passages.is_empty() {
    <BarStrip piece={piece}/>
    if has_legend { <Legend/> }
  }
  if piece.is_mine {
    <PlaceForm piece={piece}/>
  } else {
    <p class="muted recorded">
      "This is {piece.musician}'s place as of "
      <RelativeTime at={piece.place_recorded_at} is_past={true}/>
      "."
    </p>
  }
}
