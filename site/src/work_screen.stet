// A volunteer's work, across all the boards that they help on.
import widgets/dialog
import ../../share/calendar { Today }
import ../../src/boards { BoardReport, Musician }
import ../../src/calendars
import ../../src/team
import ./captions
import ./due_badge { DatedNeed }
import ./forecast
import ./history_views { CurrentPromise, Handover }
import ./job_table { JobTable }
import ./jobs { Job }
import ./layout { Shell }
import ./move_buttons { MoveButtons }

view WorkScreen() at "/work" in Shell {
  live musicians = await Server.boards.my_musicians()
  live todays = await Server.calendars.todays()

  <Work musicians={@musicians} todays={@todays}/>
}

pub view Work(musicians: List<Musician>, todays: Map<Text, Today>) {
  // This isn't awaited, so that they can still leave a board if it's too large to send.
  live helped = Server.boards.helped()

  <title>"Your work"</title>
  <h1>"Your work"</h1>
  if @helped is some(loaded) and loaded.all(board => todays.has(board.musician_id)) {
    <Jobs helped={loaded} todays={todays}/>
  } else if @helped.failure is not none {
    <p class="alert" role="alert">
      "Your work couldn't be loaded. If that goes on, the boards that you help on may be too large "
      "to send, and you can leave any of them below."
    </p>
  } else {
    <p class="muted">"Your work is loading."</p>
  }
  <section tabindex="-1">
    <h2>"Your musicians"</h2>
    if musicians.is_empty() {
      <p class="empty">"Ask a musician for her invitation link."</p>
    }
    <ul class="list">
      for musician in musicians {
        board = @helped?.first_where(it => it.musician_id == musician.id)
        <MusicianRow musician={musician} headline={board.map(forecast.headline)}/>
      }
    </ul>
  </section>
}

view Jobs(helped: List<BoardReport>, todays: Map<Text, Today>) {
  live held = jobs.held(helped, todays)
  live claimable = jobs.claimable(helped, todays)

  <section tabindex="-1">
    <h2>"In your hands"</h2>
    if @held.is_empty() { <p class="muted">"You aren't holding any passages."</p> }
    <div class="cards">
      for job in @held key job.passage.id { <HeldJob job={job}/> }
    </div>
  </section>
  <section tabindex="-1">
    <h2>"To claim, earliest due first"</h2>
    if @claimable.is_empty() {
      <p class="muted">"There's nothing for you to claim just now."</p>
    } else {
      <JobTable offered={@claimable}/>
    }
  </section>
}

view HeldJob(job: Job) {
  <div class="card stack held">
    <hgroup>
      <h3><a href="/passages/{job.passage.id}">{job.name()}</a></h3>
      <p>"{captions.of_passage(job.passage)}, for {job.musician}."</p>
    </hgroup>
    <p><DatedNeed passage={job.passage} today={job.today}/></p>
    <CurrentPromise passage={job.passage} today={job.today}/>
    if not job.instructions.is_blank() {
      <p class="note">"{job.musician} asks: {job.instructions}"</p>
    }
    <Handover passage={job.passage}/>
    <div class="row"><MoveButtons title={job.title} passage={job.passage} today={job.today}/></div>
  </div>
}

view MusicianRow(musician: Musician, headline: Text?) {
  <li class="musician">
    <div>
      <a href="/boards/{musician.id}">"{musician.name}'s board"</a>
      if headline is some(sentence) { <small>"{sentence}."</small> }
    </div>
    <button
      aria-label="Leave {musician.name}'s board"
      on.click={
        detail = "Any passages that you hold will be free for others to claim."
        if await dialog.confirm("Leave {musician.name}'s board?", detail, accept: "Yes, leave") {
          await Server.team.leave(musician.id)
        }
      }
    >
      "Leave"
    </button>
  </li>
}
