// How soon the musician will reach a passage.
import ../../share/lead { Need }
import ./forecast

pub view NeedBadge(need: Need) {
  live tone: Literal = if need is :ahead(lead) { forecast.tone(lead.days()) } else { "muted" }

  <span class="badge need {@tone}">{words(need)}</span>
}

fn words(need: Need) -> Text {
  match need {
    :ahead(lead) if lead.bars == 0 => "Needed now"
    :ahead(lead) if lead.days() == 0 => "Needed within a day"
    :ahead(lead) => "Needed in {lead.days().with_noun("day", "days")}"
    :for_later => "For later"
    :passed => "Already learned"
  }
}
