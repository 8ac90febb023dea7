// One piece, with its passages in order.
import locale
import ../../share/bars
import ../../share/calendar { Today }
import ../../src/boards
import ../../src/calendars
import ../../src/reports { PieceReport }
import ./captions
import ./layout { Shell }
import ./outlook { Outlook }
import ./passage_form { PassageForm }
import ./passage_row { PassageRow }

view PieceScreen(id: Text) at "/pieces/{id}" in Shell {
  live piece = await Server.boards.piece(id)
  live todays = await Server.calendars.todays()
  live details = @piece.details

  <title>{@details.title}</title>
  <header>
    <hgroup>
      <h1>{@details.title}</h1>
      <p>{captions.of_piece(@piece)}</p>
    </hgroup>
    if @piece.is_mine {
      <a class="button" href="/pieces/{id}/edit">"Edit piece or pace"</a>
    } else {
      <a class="button" href="/boards/{@piece.musician_id}">"{@piece.musician}'s board"</a>
    }
  </header>
  <div class="card stack"><Outlook piece={@piece} has_legend={true}/></div>
  <Instructions text={@details.instructions}/>
  if @todays.get(@piece.musician_id) is some(today) { <Passages piece={@piece} today={today}/> }
}

pub view Instructions(text: Str) {
  if not text.is_blank() {
    <section>
      <h2>"Instructions for volunteers"</h2>
      <p class="note">{text}</p>
    </section>
  }
}

view Passages(piece: PieceReport, today: Today) {
  live left_out =
    bars.left_out(piece.passages.map(passage => passage.bars), piece.details.bar_count)

  // This takes the focus if the row or the form that had it goes.
  <section tabindex="-1">
    <h2>"Passages"</h2>
    if not piece.passages.is_empty() {
      <ol class="list">
        for passage in piece.passages {
          <PassageRow title={piece.details.title} passage={passage} today={today}/>
        }
      </ol>
    }
    if @left_out.first() is some(suggested) {
      <p>"Not in any passage yet: {locale.list(@left_out.map(span => span.words()))}."</p>
      if piece.is_mine { <PassageForm piece_id={piece.id} suggested={suggested}/> }
    }
  </section>
}
