// A musician's board.
import ../../src/boards { BoardReport }
import ../../src/reports { PieceReport }
import ./layout { Shell }
import ./place_form { PlaceForm }
import ./wording

view BoardScreen(id: Text) at "/boards/{id}" in Shell {
  live board = await Server.boards.one(id)

  <Board board={@board}/>
}

pub view Board(board: BoardReport) {
  <header>
    <h1>"{board.musician}'s pieces"</h1>
    if board.is_mine { <a class="button" href="/new-piece">"Add a piece"</a> }
  </header>
  for piece in board.pieces { <PieceCard piece={piece}/> }
}

view PieceCard(piece: PieceReport) {
  <article class="card stack piece">
    <hgroup>
      <h3><a href="/pieces/{piece.id}">{piece.details.title}</a></h3>
      <p>{wording.byline(piece)}</p>
    </hgroup>
    if piece.is_mine { <PlaceForm piece={piece}/> }
  </article>
}
