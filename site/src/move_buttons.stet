// The buttons for the moves that the server says this person may make on a passage.
import calls
import widgets/dialog
import widgets/toasts
import ../../share/stages { Move }
import ../../src/reports { PassageReport }
import ../../src/work

pub view MoveButtons(title: Str, passage: PassageReport) {
  live decision = calls.deciding_on(passage.revision)
  live name = "{passage.bars.words()} of {title}"

  fn make(move: Move) {
    done = confirmation(move, @name)
    if not move.is_claim()
        and not await dialog.confirm("{label(move)}: {@name}?", accept: "Confirm") {
      return
    }

    await Server.work.make_move(passage.id, @decision.seen, move)
    toasts.show(done)
  }

  for move in passage.moves {
    <button
      class.ghost={move is :release | :reopen}
      aria-label="{label(move)}: {@name}"
      on.click={await make(move)}
    >
      {label(move)}
    </button>
  }
}

table label(move: Move) -> Str {
  :claim_transcription   => "Transcribe"
  :claim_proofreading    => "Proofread"
  :deliver_transcription => "Mark transcribed"
  :deliver_proofreading  => "Mark proofread"
  :send_back             => "Send back"
  :release               => "Release"
  :reopen                => "Report a problem"
}

fn confirmation(move: Move, name: Str) -> Text {
  match move {
    :claim_transcription => "You're now transcribing {name}."
    :claim_proofreading => "You're now proofreading {name}."
    :deliver_transcription => "Thank you. Someone else can now proofread {name}."
    :deliver_proofreading => "Thank you. You've delivered {name}."
    :send_back => "You've sent {name} back to be corrected."
    :release => "You've released {name}."
    :reopen => "You've asked for {name} to be proofread again."
  }
}
