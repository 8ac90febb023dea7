// Where a musician records how far she has learned.
import editing { Draft }
import widgets/toasts
import ../../src/pieces
import ../../src/reports { PieceReport }

pub view PlaceForm(piece: PieceReport) {
  live title = piece.details.title
  var draft = Draft.of(piece.place)

  <form
    class="place-form"
    edits={edit @draft}
    key={piece.id}
    on.submit={
      await Server.pieces.set_place(piece.id, form)
      toasts.show("Your place in {@title} is saved.")
    }
  >
    <label>
      "Learned through bar"
      <input
        aria-label="Learned through bar, in {@title}"
        inputmode="numeric"
        value={edit @draft}
        required
      />
    </label>
    <button aria-label="Save my place in {@title}">"Save my place"</button>
  </form>
}
