// One passage, with all that has happened to it.
import calls
import router
import widgets/dialog
import widgets/toasts
import ../../src/boards
import ../../src/calendars
import ../../src/passages
import ../../src/reports { PassageReport }
import ./captions
import ./due_badge { DatedNeed }
import ./history_views { CurrentPromise, EntryRow }
import ./layout { Shell }
import ./move_buttons { MoveButtons }
import ./piece_screen { Instructions }
import ./split_button { SplitButton }

view PassageScreen(id: Text, cursor: Text = "") at "/passages/{id}" in Shell {
  live story = await Server.boards.passage(id, cursor)
  live todays = await Server.calendars.todays()
  live passage = @story.passage
  live title = @story.details.title
  live heading = @passage.bars.full_heading(@title)

  today = @todays.get(@story.musician_id) else return

  <title>{@heading}</title>
  <header>
    <hgroup>
      <h1>{@heading}</h1>
      <p>"{captions.of_passage(@passage)}."</p>
    </hgroup>
    <a class="button" href="/pieces/{@story.piece_id}">"The whole piece"</a>
  </header>
  if @passage.stage != :proofread { <p><DatedNeed passage={@passage} today={today}/></p> }
  <CurrentPromise passage={@passage} today={today}/>
  <div class="row">
    <MoveButtons title={@title} passage={@passage} today={today}/>
    <SplitButton story={@story}/>
    if @story.may_remove {
      <RemoveButton piece_id={@story.piece_id} passage={@passage}/>
    }
  </div>
  <Instructions text={@story.details.instructions}/>

  // This takes the focus if the link that had it goes.
  <section tabindex="-1">
    <h2>"History"</h2>
    if @story.entries.is_empty() { <p class="muted">"Nobody has claimed it yet."</p> }
    if @story.earlier is some(earlier) {
      <p><a href="/passages/{id}?cursor={earlier}">"Show earlier moves"</a></p>
    }
    <ol class="list">
      for i, entry in @story.entries key i {
        name = entry.whole.map(bars => bars.words()) else "it"
        <EntryRow entry={entry}>{history_views.sentence(entry, name, today)}</EntryRow>
      }
    </ol>
    if not cursor.is_empty() { <p><a href="/passages/{id}">"Show the latest moves"</a></p> }
  </section>
}

view RemoveButton(piece_id: Str, passage: PassageReport) {
  live decision = calls.deciding_on(passage.revision)

  <button
    class="ghost"
    on.click={
      bars = passage.bars.words()
      detail = "Any work on it, and its history, will go too."
      if await dialog.confirm("Remove {bars}?", detail, accept: "Remove", is_destructive: true) {
        await Server.passages.remove(passage.id, @decision.seen)
        router.push("/pieces/{piece_id}")
        toasts.show("Removed {bars}.")
      }
    }
  >
    "Remove this passage"
  </button>
}
