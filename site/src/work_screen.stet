// A volunteer's work, across all the boards that they help on.
import widgets/dialog
import ../../src/boards { BoardReport }
import ../../src/team
import ./layout { Shell }

view WorkScreen() at "/work" in Shell {
  live helped = await Server.boards.helped()

  <Work helped={@helped}/>
}

pub view Work(helped: List<BoardReport>) {
  <title>"Your work"</title>
  <h1>"Your work"</h1>
  <section tabindex="-1">
    <h2>"Your musicians"</h2>
    if helped.is_empty() {
      <p class="empty">"Ask a musician for her invitation link."</p>
    }
    <ul class="list">
      for board in helped { <Musician board={board}/> }
    </ul>
  </section>
}

view Musician(board: BoardReport) {
  <li class="musician">
    <div><a href="/boards/{board.musician_id}">"{board.musician}'s board"</a></div>
    <button
      class="ghost"
      aria-label="Leave {board.musician}'s board"
      on.click={
        detail = "Any passages that you hold will be free for others to claim."
        if await dialog.confirm("Leave {board.musician}'s board?", detail, accept: "Yes, leave") {
          await Server.team.leave(board.musician_id)
        }
      }
    >
      "Leave"
    </button>
  </li>
}
