// Where a musician records how far she has learned.
import calls { Edit }
import editing { Draft }
import icons { Icon }
import widgets/toasts
import ../../src/boards
import ../../src/pieces
import ../../src/reports { PieceReport }
import ./forecast

pub view PlaceForm(piece: PieceReport) {
  live title = piece.details.title
  var draft = Draft.of(piece.place)

  // `piece` is still as it was last drawn, so this asks for it afresh.
  fn announce() {
    saved = await Server.boards.piece(piece.id)
    toasts.show("Saved. {forecast.for_piece(saved)}", duration: 10s)
  }

  <form
    class="place-form"
    edits={edit @draft}
    key={piece.id}
    on.submit={
      await Server.pieces.set_place(piece.id, form)
      await announce()
    }
  >
    if forecast.next_bars(piece, piece.details.pace) is some(day) {
      <button
        type="button"
        aria-label="I've learned {day.full_name(@title)}"
        on.click={
          _ = await Server.pieces.set_place(piece.id, Edit.of(piece.place, day.last))
          await announce()
        }
      >
        <Icon name={icons.check}/>
        "I've learned {day.words()}"
      </button>
    }
    <label>
      "Learned through bar"
      <input
        aria-label="Learned through bar, in {@title}"
        inputmode="numeric"
        value={edit @draft}
        required
      />
    </label>
    <button aria-label="Save my place in {@title}">"Save my place"</button>
  </form>
}
