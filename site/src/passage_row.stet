// A passage in a piece's list.
import ../../share/calendar { Today }
import ../../src/reports { PassageReport }
import ./captions
import ./due_badge { DueBadge }
import ./history_views { CurrentPromise, Handover }
import ./move_buttons { MoveButtons }

pub view PassageRow(title: Str, passage: PassageReport, today: Today) {
  <li class="passage" tabindex="-1">
    <div>
      <a href="/passages/{passage.id}"><strong>{passage.bars.heading()}</strong></a>
      if passage.stage != :proofread { " " <DueBadge passage={passage} today={today}/> }
      <small class="stage">{captions.of_passage(passage)}</small>
      <CurrentPromise passage={passage} today={today}/>
      <Handover passage={passage}/>
    </div>
    <MoveButtons title={title} passage={passage} today={today}/>
  </li>
}
