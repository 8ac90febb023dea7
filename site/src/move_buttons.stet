// The buttons for the moves that the server says this person may make on a passage.
import calls
import widgets/dialog
import widgets/toasts
import ../../share/stages { Move }
import ../../src/reports { PassageReport }
import ../../src/work { Note }

pub view MoveButtons(title: Str, passage: PassageReport) {
  live decision = calls.deciding_on(passage.revision)
  live name = "{passage.bars.words()} of {title}"
  var asking: Move? = none

  fn make(move: Move, note: Note) {
    done = move.sentence("You", @name)
    await Server.work.make_move(passage.id, @decision.seen, move, note)
    @asking = none
    toasts.show(done)
  }

  for move in passage.moves {
    <button
      class.primary={move is :deliver_transcription | :deliver_proofreading}
      aria-label="{label(move)}: {@name}"
      on.click={if move.is_claim() { await make(move, "") } else { @asking = move }}
    >
      {label(move)}
    </button>
  }
  if @asking is some(move) {
    <dialog.AlertDialog
      class="move-dialog"
      aria-label="{label(move)}, {@name}"
      on.close={@asking = none}
    >
      <form on.submit={await make(move, form)}>
        <h2>"{label(move)}: {@name}"</h2>
        <p id="move-hint">{hint(move)}</p>
        <label>
          if move.needs_note() { "What's wrong?" } else { "Note, if any" }
          <textarea
            name="note"
            rows="3"
            aria-describedby="move-hint"
            required={move.needs_note()}
            autofocus
          ></textarea>
        </label>
        <footer>
          <button type="button" on.click={@asking = none}>"Cancel"</button>
          <button class="primary">"Confirm"</button>
        </footer>
      </form>
    </dialog.AlertDialog>
  }
}

table label(move: Move) -> Str {
  :claim_transcription   => "Transcribe"
  :claim_proofreading    => "Proofread"
  :deliver_transcription => "Mark transcribed"
  :deliver_proofreading  => "Mark proofread"
  :send_back             => "Send back"
  :release               => "Release"
  :reopen                => "Report a problem"
}

table hint(move: Move) -> Str {
  :deliver_transcription => "Tell the proofreader where to find the braille."
  :deliver_proofreading  => "It will count as ready to learn. Say where the braille is."
  :send_back             => "It will go back on the board for a transcriber to correct."
  :release               => "It will be free for any volunteer to claim."
  :reopen                => "It won't count as ready until it has been proofread again."
  else                   => ""
}
