// How soon the musician will reach a passage.
import widgets/relative_time { RelativeTime }
import ../../share/lead { Need }
import ../../src/reports { PassageReport }
import ./forecast

pub view NeedBadge(need: Need) {
  live tone: Literal = if need is :ahead(lead) { forecast.tone(lead.days()) } else { "muted" }

  <span class="badge need {@tone}">{words(need)}</span>
}

// She may have gone on since she recorded her place, so this says when that was.
pub view DatedNeed(passage: PassageReport) {
  <span class="dated-need">
    <NeedBadge need={passage.need}/>
    <small class="as-of muted">
      "as of " <RelativeTime at={passage.need_as_of} is_past={true}/>
    </small>
  </span>
}

fn words(need: Need) -> Text {
  match need {
    :ahead(lead) if lead.bars == 0 => "Needed now"
    :ahead(lead) if lead.days() == 0 => "Needed within a day"
    :ahead(lead) => "Needed in {lead.days().with_noun("day", "days")}"
    :for_later => "For later"
    :passed => "Already learned"
  }
}
