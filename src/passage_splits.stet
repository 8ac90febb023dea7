// Splitting a passage in two. split_rules.stet has what the store checks.
part of passages

// The second part starts at `bar`. Both parts are new passages, so a screen that still shows the
// whole can't act on either.
export mutation split(
  user: User,
  edit db: State,
  edit tx: Tx,
  id: Text,
  seen_revision: Seen<Int>,
  bar: Int,
) -> (Span, Span) {
  spec saved = (old db).passage_on(user.id, id)
  spec is_allowed = (old db).boards.has(user.id)
    and saved is some(it)
    and it.progress.stage == :to_transcribe
    and it.revision == seen_revision.value
    and it.bars.first < bar <= it.bars.last
    and it.wholes.size < 200
    and (old db).saved_piece_passage_count(it.piece_id) < 200
    and (old db).saved_board_passage_count(user.id) < 10_000

  claim if succeeds { saved is not none }
  claim if (old db).is_valid() { succeeds == is_allowed }

  // The whole goes, two parts come, and every other passage stays as it was.
  claim if succeeds {
    saved is some(was)
      and (result.0.first, result.0.last) == (was.bars.first, bar - 1)
      and (result.1.first, result.1.last) == (bar, was.bars.last)
      and db.saved_passage(id) is none
      and has_new_part(old db, db, was, result.0)
      and has_new_part(old db, db, was, result.1)
  }

  claim if succeeds {
    every other_id: Text {
      match ((old db).saved_passage(other_id), db.saved_passage(other_id)) {
        (some(was), now) => other_id == id or now == was
        (none, some(now)) =>
          now.piece_id == saved?.piece_id and (now.bars == result.0 or now.bars == result.1)
        (none, none) => true
      }
    }
  }

  // She neither gains nor loses a proofread bar, and keeps her pace and her place.
  claim identical(db.pieces, (old db).pieces)
  claim every other_id: Text {
    (was, now) = ((old db).saved_passage(other_id), db.saved_passage(other_id))
    if was?.progress.stage == :proofread or now?.progress.stage == :proofread { now == was }
  }

  // It isn't a move, and it erases none.
  claim identical(db.events, (old db).events)

  whole = access.own_passage(db, user, id)
  if why_split_is_not_offered(whole) is some(reason) { fail calls.invalid(reason) }
  seen_revision.check_unchanged(
    whole.revision,
    message: "That passage has changed, so it hasn't been split. Please look at it again.",
  )

  (first, second) = whole.bars.split_at(bar) else {
    choices = "from {whole.bars.first + 1} to {whole.bars.last}"
    fail calls.invalid("Choose a bar {choices}.", field: "bar")
  }

  limits.check_room_for_split(db, access.own_board(db, user), whole)
  first_part = new_part(db, id, whole, first, tx.now)
  second_part = new_part(db, id, whole, second, tx.now)
  db.add_passage(tx.new_id(), first_part)
  db.add_passage(tx.new_id(), second_part)
  db.remove_passage(id)
  (first, second)
}

spec fn has_new_part(before: State, after: State, whole: Passage, bars: Span) -> Bool {
  any id: Text {
    before.saved_passage(id) is none
      and after.passage_on(whole.musician_id, id) is some(part)
      and (part.piece_id, part.bars) == (whole.piece_id, bars)
      and part.progress.stage == :to_transcribe
  }
}

// Gives none if her screen should offer to split this passage. `split` still refuses if that screen
// is behind, if her bar is outside the passage, or if she's at a limit.
pub fn why_split_is_not_offered(passage: Passage) -> Text? {
  if passage.progress.stage != :to_transcribe {
    return "Only a passage that's waiting for a transcriber can be split."
  }

  if passage.bars.size() < 2 { "A passage of one bar can't be split." } else { none }
}

// The whole may have been released or sent back, so its transcribers and its history carry on.
fn new_part(db: State, whole_id: Text, whole: Passage, bars: Span, now: Moment) -> Passage {
  claim (result.musician_id, result.piece_id, result.bars)
    == (whole.musician_id, whole.piece_id, bars)
  claim if whole.progress.stage == :to_transcribe
      and whole.bars.first <= bars.first
      and bars.last <= whole.bars.last {
    db.is_part_of(result, whole_id, whole)
  }

  var wholes = whole.wholes.value
  if history.has_moves(db, whole_id) { wholes.insert(0, Whole { id: whole_id, bars: whole.bars }) }
  progress = Progress { transcriber_ids: whole.progress.transcriber_ids }
  Passage { ..whole, bars, progress, moved_at: now, revision: 0, wholes: Frozen.of(wholes) }
}
