// Moves and notes from a passage's history.
import widgets/relative_time { RelativeTime }
import ../../src/history { Entry }
import ../../src/reports { PassageReport }

// The children say what was done.
pub view EntryRow(entry: Entry, children: view()) {
  <li class="entry">
    <div>
      <p>children()</p>
      if not entry.note.is_blank() { <p class="note quoted">"Note: {entry.note}"</p> }
    </div>
    <RelativeTime class="muted" at={entry.at} is_past={true}/>
  </li>
}

pub view Handover(passage: PassageReport) {
  if passage.handover is some(entry) and not entry.note.is_blank() {
    <p class="note quoted">"{entry.who} wrote: {entry.note}"</p>
  }
}
