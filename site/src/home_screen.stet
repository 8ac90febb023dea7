// The first screen, which depends on what the person is here for.
import ../../src/boards
import ../../src/calendars
import ./board_screen { Board }
import ./layout { Shell }
import ./work_screen { Work }

view Home() at "/" in Shell {
  live board = await Server.boards.mine()
  live musicians = await Server.boards.my_musicians()
  live involvement = await Server.boards.my_parts()
  live todays = await Server.calendars.todays()

  if @board is some(board) {
    <Board board={board} todays={@todays}/>
  } else if not @musicians.is_empty() {
    <Work musicians={@musicians} todays={@todays}/>
  } else {
    <Welcome/>
  }
  for i, musician in @involvement.waiting_for key i {
    <p class="alert">"You've asked to help {musician}, who hasn't answered yet."</p>
  }
}

view Welcome() {
  <title>"Welcome to Bars Ahead of the Player"</title>
  <hgroup>
    <h1>"Welcome"</h1>
    <p>"A musician lists the passages that she needs, and her volunteers keep them coming."</p>
  </hgroup>
  <div class="columns">
    <div class="card stack">
      <h2>"I learn music from braille"</h2>
      <p>"Enter your pieces and your pace, and always know how many days of material you have."</p>
      <button class="primary" on.click={await Server.boards.start()}>"Start my board"</button>
    </div>
    <div class="card stack">
      <h2>"I transcribe or proofread"</h2>
      <p>"Ask the musician for her invitation link. Once she has let you in, her work is here."</p>
    </div>
  </div>
}
