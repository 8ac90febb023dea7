// Moves and notes from a passage's history.
import widgets/relative_time { RelativeTime }
import ../../share/calendar { Today }
import ../../src/history { Entry }
import ../../src/reports { PassageReport }

pub fn sentence(entry: Entry, passage: Str, today: Today) -> Text {
  entry.move.sentence(entry.who, passage, entry.promise.map(date => today.words(date)) else "")
}

// The children say what was done.
pub view EntryRow(entry: Entry, children: view()) {
  <li class="entry">
    <div>
      <p>children()</p>
      if not entry.note.is_blank() { <p class="note quoted">"Note: {entry.note}"</p> }
    </div>
    <RelativeTime class="muted" at={entry.at} is_past={true}/>
  </li>
}

pub view Handover(passage: PassageReport) {
  if passage.handover is some(entry) and not entry.note.is_blank() {
    about: Text = if entry.whole is some(bars) { " about {bars.words()}" } else { "" }
    <p class="note quoted">"{entry.who} wrote{about}: {entry.note}"</p>
  }
}

pub view CurrentPromise(passage: PassageReport, today: Today) {
  if passage.promise is some(date) {
    who: Text = if passage.is_my_work { "You" } else { passage.worker }
    <p class="promise">"{who} promised it by {today.words(date)}."</p>
  }
}
