// The buttons for the moves that the server says this person may make on a passage.
import calls
import time { Date }
import widgets/dialog
import widgets/toasts
import ../../share/calendar { max_promise_days, shift, Today }
import ../../share/stages { Move }
import ../../src/reports { PassageReport }
import ../../src/work { Note }
import ./timing

pub view MoveButtons(title: Str, passage: PassageReport, today: Today) {
  live decision = calls.deciding_on(passage.revision)
  live name = passage.bars.full_name(title)
  var asking: Move? = none

  fn make(move: Move, note: Note, date: Date?) {
    done = move.sentence("You", @name, date.map(it => today.words(it)) else "")
    await Server.work.make_move(passage.id, @decision.seen, move, note, date)
    @asking = none
    toasts.show(done)
  }

  for move in passage.moves {
    <button
      class.primary={move is :deliver_transcription | :deliver_proofreading}
      aria-label="{label(move)}: {@name}"
      on.click={if move.is_claim() { await make(move, "", none) } else { @asking = move }}
    >
      {label(move)}
    </button>
  }
  if @asking is some(move) {
    <dialog.AlertDialog
      class="move-dialog"
      aria-label="{label(move)}, {@name}"
      on.close={@asking = none}
    >
      // allow(unchecked-edit): The revision that's sent stops a promise from replacing a newer one.
      <form on.submit={await make(move, form)}>
        <h2>"{label(move)}: {@name}"</h2>
        <p id="move-hint">{hint(move)}</p>
        if move == :promise { <PromiseField passage={passage} today={today}/> }
        <label>
          if move.needs_note() { "What's wrong?" } else { "Note, if any" }
          <textarea
            name="note"
            rows="3"
            aria-describedby="move-hint"
            required={move.needs_note()}
            autofocus={move != :promise}
          ></textarea>
        </label>
        <footer>
          <button type="button" on.click={@asking = none}>"Cancel"</button>
          <button class="primary">"Confirm"</button>
        </footer>
      </form>
    </dialog.AlertDialog>
  }
}

view PromiseField(passage: PassageReport, today: Today) {
  <div>
    <label>
      "Promised by"
      <input
        name="date"
        type="date"
        value={passage.promise}
        min="{today.date}"
        max="{shift(today.date, max_promise_days)}"
        aria-describedby="move-hint date-hint"
        required
        autofocus
      />
    </label>
    <small id="date-hint" class="muted">
      "On this board, today is {today.words(today.date)}."
      if timing.deadline(passage, today) is some(deadline) {
        " {timing.due_words(deadline, today)}."
      }
    </small>
  </div>
}

table label(move: Move) -> Str {
  :claim_transcription   => "Transcribe"
  :claim_proofreading    => "Proofread"
  :deliver_transcription => "Mark transcribed"
  :deliver_proofreading  => "Mark proofread"
  :send_back             => "Send back"
  :promise               => "Promise a date"
  :release               => "Release"
  :reopen                => "Report a problem"
}

table hint(move: Move) -> Str {
  :deliver_transcription => "Tell the proofreader where to find the braille."
  :deliver_proofreading  => "It will count as ready to learn. Say where the braille is."
  :send_back             => "It will go back on the board for a transcriber to correct."
  :promise               => "Say when you'll deliver it. You can change that later."
  :release               => "It will be free for any volunteer to claim."
  :reopen                => "It won't count as ready until it has been proofread again."
  else                   => ""
}
