// The store's rules about splitting a passage. These check `passages.split`, so they share none of
// its code.
//
// A split removes the whole and adds two parts, so piece_rules.stet guards it too: only she may
// make one, nobody may hold the whole, and her board must have room. By history_rules.stet, the
// whole's moves stay for as long as it has a part.
part of state

fn split_rules(before: State, after: State, edit tx: saved_state.Tx) {
  kept_splits = tx.keeps_rule(
    "what takes a passage's place is a part of it, with its transcribers and its history",
    after.passages.all_changes(before.passages, (id, was, now) => {
      (some(whole), none) = (was, now) else return true
      after.all_passages_of(whole.piece_id).all((other_id, other) => {
        is_in_its_place = not before.passages.has(other_id) and other.bars.overlaps(whole.bars)
        not is_in_its_place or before.is_part_of(other, id, whole)
      })
    }),
  )
  proved require kept_splits

  // Saving or removing a passage takes time for each of its wholes, while other changes wait.
  kept_split_limit = tx.keeps_rule(
    "no new passage has more than 200 wholes",
    after.passages.all_changes(before.passages, (_, was, now) => {
      (none, some(passage)) = (was, now) else return true
      passage.wholes.size <= 200
    }),
  )
  proved require kept_split_limit
}

// By the first rule in move_rules.stet, only a part may begin with transcribers or wholes.
fn State.is_new_or_split_off(self, passage: Passage) -> Bool {
  (passage.progress == Progress {} and passage.wholes.is_empty())
    or @all_passages_of(passage.piece_id).any((id, whole) => @is_part_of(passage, id, whole))
}

pub fn State.is_part_of(self, part: Passage, whole_id: Text, whole: Passage) -> Bool {
  has_moves = @events.count_by(it => it.passage, whole_id) > 0
  latest: List<Whole> = if has_moves { [Whole { id: whole_id, bars: whole.bars }] } else { [] }
  whole.progress.stage == :to_transcribe
    and whole.bars.first <= part.bars.first
    and part.bars.last <= whole.bars.last
    and part.progress == Progress { transcriber_ids: whole.progress.transcriber_ids }
    and part.wholes.value == latest + whole.wholes.value
}
