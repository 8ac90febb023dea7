// A musician's board. Its title and first heading are the forecast, so that's what she hears first.
import widgets/relative_time { RelativeTime }
import ../../share/calendar { Today }
import ../../src/boards { BoardReport, News }
import ../../src/calendars
import ../../src/reports { PieceReport }
import ./bar_strip { Legend }
import ./captions
import ./forecast { Shelf }
import ./history_views { EntryRow }
import ./layout { Shell }
import ./outlook { Outlook }
import ./reminders { Reminders }
import ./running_late { RunningLate }
import ./timing

view BoardScreen(id: Text) at "/boards/{id}" in Shell {
  live board = await Server.boards.one(id)
  live todays = await Server.calendars.todays()

  <Board board={@board} todays={@todays}/>
}

pub view Board(board: BoardReport, todays: Map<Text, Today>) {
  today = todays.get(board.musician_id) else return

  <title>{forecast.headline(board)}</title>
  <Forecast board={board} today={today}/>
  if board.is_mine {
    <RunningLate board={board} today={today}/>
    <Reminders board={board}/>
  }
  for shelf in Shelf.all {
    pieces = board.pieces.filter(it => forecast.shelf(it) == shelf)
    if pieces.is_empty() { continue }
    <section class="shelf-{shelf.name}">
      <header>
        <h2>{heading(shelf)}</h2>
        if shelf == :learning { <Legend/> }
      </header>
      for piece in pieces { <PieceCard piece={piece}/> }
    </section>
  }
  if board.is_mine {
    <p><a class="button primary" href="/new-piece">"Add a piece"</a></p>
  }
  if not board.news.is_empty() { <LatestNews news={board.news} today={today}/> }
}

view Forecast(board: BoardReport, today: Today) {
  live tone = board.first_stop.map(piece => forecast.tone(piece.ready.days())) else "primary"

  <div class="forecast tone-{@tone}">
    // This is read out whenever it changes, so the time, which ticks, is outside it.
    <hgroup aria-live="polite" aria-atomic="true">
      <h1>{forecast.headline(board)}</h1>
      <p>{forecast.first_stop(board)}</p>
      if board.is_mine
          and board.first_stop is some(piece)
          and forecast.missing_passage(piece) is some(passage) {
        <p class="arrival">{timing.arrival(passage, today)}</p>
      }
    </hgroup>
    if board.first_stop is some(piece) { <GapLink piece={piece}/> }
  </div>
}

view GapLink(piece: PieceReport) {
  <div class="row">
    if forecast.missing_passage(piece) is some(passage) {
      if passage.stage.is_claimed() { <ClaimAge key={passage.moved_at} at={passage.moved_at}/> }
      <a href="/passages/{passage.id}">"Open {passage.bars.full_name(piece.details.title)}"</a>
    } else if piece.is_mine {
      <a href="/pieces/{piece.id}">"Add passages to {piece.details.title}"</a>
    }
  </div>
}

// For the first minute, RelativeTime would say "now", and it can't be given other words.
view ClaimAge(at: Moment) {
  var is_recent = Clock.now() < at + 1m

  task age {
    run while @is_recent

    await sleep(at + 1m - Clock.now())
    @is_recent = false
  }

  <p class="since">
    "It was claimed "
    if @is_recent { "just now" } else { <RelativeTime at={at} is_past={true}/> }
    "."
  </p>
}

view LatestNews(news: List<News>, today: Today) {
  <section>
    <h2>"Latest news"</h2>
    <ol class="list">
      for i, item in news key i {
        <EntryRow entry={item.entry}>
          <a href="/passages/{item.passage_id}">
            {history_views.sentence(item.entry, item.passage_name, today)}
          </a>
        </EntryRow>
      }
    </ol>
  </section>
}

table heading(shelf: Shelf) -> Str {
  :learning  => "Pieces in progress"
  :for_later => "For later"
  :learned   => "Learned"
}

view PieceCard(piece: PieceReport) {
  <div class="card stack piece">
    <hgroup>
      <h3><a href="/pieces/{piece.id}">{piece.details.title}</a></h3>
      <p>{captions.of_piece(piece)}</p>
    </hgroup>
    if forecast.shelf(piece) != :learned { <Outlook piece={piece}/> }
  </div>
}
