// What's holding up her board that only the musician can put right.
import ../../src/boards { BoardReport }

pub view Reminders(board: BoardReport) {
  live sentences = reminders(board)

  if not @sentences.is_empty() {
    <div class="alert reminders">
      <div class="stack">
        for i, sentence in @sentences key i { <p>{sentence}</p> }
        <a href="/volunteers">"Go to your volunteers"</a>
      </div>
    </div>
  }
  if board.pieces.any(piece => piece.passages.any(it => it.is_holder_disabled)) {
    <DisabledHolders board={board}/>
  }
}

view DisabledHolders(board: BoardReport) {
  <div class="alert reminders">
    <div class="stack">
      for piece in board.pieces {
        for passage in piece.passages if passage.is_holder_disabled {
          name = passage.bars.full_name(piece.details.title)
          <p>"{passage.worker} can't sign in, and holds {name}."</p>
          <a href="/passages/{passage.id}">"Open {name} to release the claim"</a>
        }
      }
    </div>
  </div>
}

fn reminders(board: BoardReport) -> List<Text> {
  var sentences = List<Text>()
  if board.asking_count > 0 {
    sentences.push("{board.asking_count.with_noun("person is", "people are")} asking to help.")
  }

  if board.volunteer_count - board.disabled_count < 2 {
    sentences.push("You need two volunteers: one to transcribe, and another to proofread.")
    return sentences
  }

  who = if board.disabled_count > 0 { "volunteers who can sign in" } else { "volunteers" }
  for piece in board.pieces {
    for passage in piece.passages.filter(it => it.lacks_proofreader) {
      name = passage.bars.full_name(piece.details.title)
      sentences.push("All your {who} have transcribed {name}. Invite another to proofread.")
    }
  }

  sentences
}
