// The store's rules about her pieces and passages: who changes them, and how many there can be.
part of state

// ## Pieces

fn piece_rules(before: State, after: State, edit tx: saved_state.Tx) {
  (user_id, time) = (copy tx.user_id, tx.now)

  kept_pieces = tx.keeps_rule(
    "only she can change her pieces, pace or place",
    after.pieces.all_old_rows(before.pieces, piece => piece.owner == user_id)
      and after.pieces.all_new_values(before.pieces, piece => piece.owner, id => id == user_id),
  )
  proved require kept_pieces

  kept_taking_up = tx.keeps_rule(
    "a piece has the time that she last took it up",
    after.pieces.all_changes(before.pieces, (_, was, now) => {
      (some(stored), some(changed)) = (was, now) else return true
      earlier = stored.read(private_rows.read_as(stored.owner)) else return false
      piece = changed.read(private_rows.read_as(changed.owner)) else return false
      if earlier.is_for_later and not piece.is_for_later { return piece.taken_up_at == time }
      piece.taken_up_at == earlier.taken_up_at
    }),
  )
  proved require kept_taking_up
}

// ## Adding and removing passages

fn passage_rules(before: State, after: State, edit tx: saved_state.Tx) {
  user_id = copy tx.user_id

  kept_passages = tx.keeps_rule(
    "only she adds or removes her passages, and their bars never change",
    after.passages.all_changes(before.passages, (_, was, now) => keeps_her_bars(was, now, user_id)),
  )
  proved require kept_passages

  kept_claims = tx.keeps_rule(
    "a passage that someone holds can't be removed",
    after.passages.all_changes(before.passages, (_, was, now) => {
      now is not none or was?.progress.stage is not some(:transcribing | :proofreading)
    }),
  )
  proved require kept_claims
}

fn keeps_her_bars(was: Passage?, now: Passage?, user_id: Str) -> Bool {
  match (was, now) {
    (some(a), some(b)) => a.musician_id == b.musician_id
      and a.piece_id == b.piece_id
      and a.bars == b.bars
      and a.wholes == b.wholes
    (some(passage), none) | (none, some(passage)) => passage.musician_id == user_id
    (none, none) => true
  }
}

// ## A board's limits

// These aren't invariants, since a board that was saved before the limits may be over them.
fn limit_rules(before: State, after: State, edit tx: saved_state.Tx) {
  kept_piece_limit = tx.keeps_rule(
    "no addition takes a board past 500 pieces",
    after.pieces.all_new_values(
      before.pieces,
      piece => piece.owner,
      id => after.pieces.count_by(it => it.musician, id) <= 500,
    ),
  )
  proved require kept_piece_limit

  kept_passage_limit = tx.keeps_rule(
    "no addition takes a board past 10,000 passages",
    after.passages.all_new_values(
      before.passages,
      passage => passage.musician_id,
      id => after.passages.count_by(it => it.musician, id) <= 10_000,
    ),
  )
  proved require kept_passage_limit
}
