// A passage in a piece's list.
import calls
import widgets/dialog
import widgets/toasts
import ../../src/passages
import ../../src/reports { PassageReport, PieceReport }
import ./move_buttons { MoveButtons }
import ./need_badge { NeedBadge }
import ./wording

pub view PassageRow(piece: PieceReport, passage: PassageReport) {
  <li class="passage" tabindex="-1">
    <div>
      <strong>{passage.bars.heading()}</strong>
      <small class="stage">{wording.stage(passage)}</small>
    </div>
    if passage.stage != :proofread { <NeedBadge need={passage.need}/> }
    <MoveButtons title={piece.details.title} passage={passage}/>
    if piece.is_mine and not passage.stage.is_claimed() { <RemoveButton passage={passage}/> }
  </li>
}

view RemoveButton(passage: PassageReport) {
  live decision = calls.deciding_on(passage.revision)

  <button
    class="ghost"
    aria-label="Remove {passage.bars.words()}"
    on.click={
      bars = passage.bars.words()
      if await dialog.confirm("Remove {bars}?", accept: "Remove", is_destructive: true) {
        await Server.passages.remove(passage.id, @decision.seen)
        toasts.show("Removed {bars}.")
      }
    }
  >
    "Remove"
  </button>
}
