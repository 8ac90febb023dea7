// A musician's board.
import ../../src/boards { BoardReport }
import ../../src/reports { PieceReport }
import ./place_form { PlaceForm }
import ./wording

pub view Board(board: BoardReport) {
  <header>
    <h1>"Your pieces"</h1>
    <a class="button" href="/new-piece">"Add a piece"</a>
  </header>
  for piece in board.pieces { <PieceCard piece={piece}/> }
}

view PieceCard(piece: PieceReport) {
  <article class="card stack piece">
    <hgroup>
      <h3><a href="/pieces/{piece.id}">{piece.details.title}</a></h3>
      <p>{wording.byline(piece)}</p>
    </hgroup>
    <PlaceForm piece={piece}/>
  </article>
}
