// One piece.
import ../../src/boards
import ./layout { Shell }
import ./place_form { PlaceForm }
import ./wording

view PieceScreen(id: Text) at "/pieces/{id}" in Shell {
  live piece = await Server.boards.piece(id)
  live details = @piece.details

  <title>{@details.title}</title>
  <header>
    <hgroup>
      <h1>{@details.title}</h1>
      <p>{wording.byline(@piece)}</p>
    </hgroup>
    <a class="button" href="/pieces/{id}/edit">"Edit piece or pace"</a>
  </header>
  <PlaceForm piece={@piece}/>
  if not @details.instructions.is_blank() {
    <section>
      <h2>"Instructions for volunteers"</h2>
      <p class="note">{@details.instructions}</p>
    </section>
  }
}
