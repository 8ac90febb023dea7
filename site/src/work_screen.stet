// A volunteer's work, across all the boards that they help on.
import widgets/dialog
import ../../src/boards { BoardReport }
import ../../src/team
import ./forecast
import ./history_views { Handover }
import ./job_table { JobTable }
import ./jobs { Job }
import ./layout { Shell }
import ./move_buttons { MoveButtons }
import ./need_badge { DatedNeed }
import ./wording

view WorkScreen() at "/work" in Shell {
  live helped = await Server.boards.helped()

  <Work helped={@helped}/>
}

pub view Work(helped: List<BoardReport>) {
  live held = jobs.held(helped)
  live claimable = jobs.claimable(helped)

  <title>"Your work"</title>
  <h1>"Your work"</h1>
  <section tabindex="-1">
    <h2>"In your hands"</h2>
    if @held.is_empty() { <p class="muted">"You aren't holding any passages."</p> }
    <div class="cards">
      for job in @held key job.passage.id { <HeldJob job={job}/> }
    </div>
  </section>
  <section tabindex="-1">
    <h2>"To claim, soonest needed first"</h2>
    if @claimable.is_empty() {
      <p class="muted">"There's nothing for you to claim just now."</p>
    } else {
      <JobTable offered={@claimable}/>
    }
  </section>
  <section tabindex="-1">
    <h2>"Your musicians"</h2>
    if helped.is_empty() {
      <p class="empty">"Ask a musician for her invitation link."</p>
    }
    <ul class="list">
      for board in helped { <Musician board={board}/> }
    </ul>
  </section>
}

view HeldJob(job: Job) {
  <div class="card stack held">
    <hgroup>
      <h3><a href="/passages/{job.passage.id}">{job.name()}</a></h3>
      <p>"{wording.stage(job.passage)}, for {job.musician}."</p>
    </hgroup>
    <p><DatedNeed passage={job.passage}/></p>
    if not job.instructions.is_blank() {
      <p class="note">"{job.musician} asks: {job.instructions}"</p>
    }
    <Handover passage={job.passage}/>
    <div class="row"><MoveButtons title={job.title} passage={job.passage}/></div>
  </div>
}

view Musician(board: BoardReport) {
  <li class="musician">
    <div>
      <a href="/boards/{board.musician_id}">"{board.musician}'s board"</a>
      <small>"{forecast.headline(board)}."</small>
    </div>
    <button
      class="ghost"
      aria-label="Leave {board.musician}'s board"
      on.click={
        detail = "Any passages that you hold will be free for others to claim."
        if await dialog.confirm("Leave {board.musician}'s board?", detail, accept: "Yes, leave") {
          await Server.team.leave(board.musician_id)
        }
      }
    >
      "Leave"
    </button>
  </li>
}
