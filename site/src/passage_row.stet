// A passage in a piece's list.
import ../../src/reports { PassageReport }
import ./history_views { Handover }
import ./move_buttons { MoveButtons }
import ./need_badge { NeedBadge }
import ./wording

pub view PassageRow(title: Str, passage: PassageReport) {
  <li class="passage" tabindex="-1">
    <div>
      <a href="/passages/{passage.id}"><strong>{passage.bars.heading()}</strong></a>
      if passage.stage != :proofread { " " <NeedBadge need={passage.need}/> }
      <small class="stage">{wording.stage(passage)}</small>
      <Handover passage={passage}/>
    </div>
    <MoveButtons title={title} passage={passage}/>
  </li>
}
