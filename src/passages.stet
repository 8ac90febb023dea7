// Dividing a piece into passages.
import calls { Seen }
import server/backend { Tx, User }
import server/private_rows { Private }
import ../share/bars { Bar, Span }
import ./access { Viewer }
import ./history
import ./limits
import ./state { Passage, Piece, State, Whole }
import ./workflow { Progress }

// Adds the bars as one passage, or as several of `size` bars each.
export mutation add(
  user: User,
  edit db: State,
  edit tx: Tx,
  piece_id: Text,
  first: Bar,
  last: Bar,
  size: Bar?,
) -> List<Span> {
  (viewer, piece) = access.own_piece(db, user, piece_id)
  if last < first {
    fail calls.invalid("The last bar can't come before the first.", field: "last")
  }

  if last > piece.bar_count {
    fail calls.invalid("This piece ends at bar {piece.bar_count}.", field: "last")
  }

  wanted = Span { first, last }
  existing = db.passages_of(viewer, piece_id).values()
  if existing.first_where(other => other.bars.overlaps(wanted)) is some(clash) {
    fail calls.invalid("That overlaps the passage of {clash.bars.words()}.")
  }

  runs = wanted.divide(size else wanted.size())
  limits.check_room_for_passages(db, viewer, piece_id, runs.size)
  for done, bars in runs {
    // No older passage changes, and those that are to come overlap none.
    invariant every other_id: Text {
      if (old db).saved_passage(other_id) is some(other) { db.saved_passage(other_id) == other }
    }

    invariant db.saved_board_passage_count(user.id) + runs.size - done
      <= limits.max_passages_on_board
    invariant if (old db).is_valid() { db.passages_are_apart() }
    invariant if (old db).is_valid() {
      every i in done..runs.size { db.are_free(piece_id, runs[i]) }
    }

    id = tx.new_id()
    db.add_passage(id, Passage { musician_id: user.id, piece_id, bars, moved_at: tx.now })
  }

  runs
}

// The second part starts at `bar`. Both parts are new passages, so a screen that still shows the
// whole can't act on either.
export mutation split(
  user: User,
  edit db: State,
  edit tx: Tx,
  id: Text,
  seen_revision: Seen<Int>,
  bar: Int,
) -> (Span, Span) {
  spec saved = (old db).passage_on(user.id, id)
  spec is_allowed = (old db).boards.has(user.id)
    and saved is some(it)
    and it.progress.stage == :to_transcribe
    and it.revision == seen_revision.value
    and it.bars.first < bar <= it.bars.last
    and it.wholes.size < 200
    and (old db).saved_piece_passage_count(it.piece_id) < 200
    and (old db).saved_board_passage_count(user.id) < 10_000

  claim if succeeds { saved is not none }
  claim if (old db).is_valid() { succeeds == is_allowed }

  // The whole goes, two parts come, and every other passage stays as it was.
  claim if succeeds {
    saved is some(was)
      and (result.0.first, result.0.last) == (was.bars.first, bar - 1)
      and (result.1.first, result.1.last) == (bar, was.bars.last)
      and db.saved_passage(id) is none
      and has_new_part(old db, db, was, result.0)
      and has_new_part(old db, db, was, result.1)
  }

  claim if succeeds {
    every other_id: Text {
      match ((old db).saved_passage(other_id), db.saved_passage(other_id)) {
        (some(was), now) => other_id == id or now == was
        (none, some(now)) =>
          now.piece_id == saved?.piece_id and (now.bars == result.0 or now.bars == result.1)
        (none, none) => true
      }
    }
  }

  // She neither gains nor loses a proofread bar, and keeps her pace and her place.
  claim identical(db.pieces, (old db).pieces)
  claim every other_id: Text {
    (was, now) = ((old db).saved_passage(other_id), db.saved_passage(other_id))
    if was?.progress.stage == :proofread or now?.progress.stage == :proofread { now == was }
  }

  // It isn't a move, and it erases none.
  claim identical(db.events, (old db).events)

  whole = access.own_passage(db, user, id)
  if split_refusal(whole) is some(refusal) { fail calls.invalid(refusal) }
  seen_revision.check_unchanged(
    whole.revision,
    message: "That passage has changed, so it hasn't been split. Please look at it again.",
  )

  (first, second) = whole.bars.split_at(bar) else {
    choices = "from {whole.bars.first + 1} to {whole.bars.last}"
    fail calls.invalid("Choose a bar {choices}.", field: "bar")
  }

  limits.check_room_for_split(db, access.own_board(db, user), whole)
  first_part = new_part(db, id, whole, first, tx.now)
  second_part = new_part(db, id, whole, second, tx.now)
  db.add_passage(tx.new_id(), first_part)
  db.add_passage(tx.new_id(), second_part)
  db.remove_passage(id)
  (first, second)
}

spec fn has_new_part(before: State, after: State, whole: Passage, bars: Span) -> Bool {
  any id: Text {
    before.saved_passage(id) is none
      and after.passage_on(whole.musician_id, id) is some(part)
      and (part.piece_id, part.bars) == (whole.piece_id, bars)
      and part.progress.stage == :to_transcribe
  }
}

// Says why she can't split this passage anywhere, or gives none if she can.
pub fn split_refusal(passage: Passage) -> Text? {
  if passage.progress.stage != :to_transcribe {
    return "Only a passage that's waiting for a transcriber can be split."
  }

  if passage.bars.size() < 2 { "A passage of one bar can't be split." } else { none }
}

// The whole may have been released or sent back, so its transcribers and its history carry on.
fn new_part(db: State, whole_id: Text, whole: Passage, bars: Span, now: Moment) -> Passage {
  claim (result.musician_id, result.piece_id, result.bars)
    == (whole.musician_id, whole.piece_id, bars)
  claim if whole.progress.stage == :to_transcribe
      and whole.bars.first <= bars.first
      and bars.last <= whole.bars.last {
    db.is_part_of(result, whole_id, whole)
  }

  var wholes = whole.wholes.value
  if history.has_moves(db, whole_id) { wholes.insert(0, Whole { id: whole_id, bars: whole.bars }) }
  progress = Progress { transcriber_ids: whole.progress.transcriber_ids }
  Passage { ..whole, bars, progress, moved_at: now, revision: 0, wholes: Frozen.of(wholes) }
}

export mutation remove(user: User, edit db: State, id: Text, seen_revision: Seen<Int>) {
  passage = access.own_passage(db, user, id)
  seen_revision.check_unchanged(passage.revision)
  (_, piece) = access.own_piece(db, user, passage.piece_id)
  remove_listed(edit db, user.id, Map.of([passage], it => (id, it)))
  counted = Piece { ..piece, removed_passage_count: piece.removed_passage_count + 1 }
  db.pieces.put(passage.piece_id, Private(user.id, counted))
}

pub fn remove_all_of(edit db: State, viewer: Viewer, piece_id: Str) {
  claim every id: Text {
    if (old db).saved_passage(id) is some(it) and db.saved_passage(id) is none {
      it.piece_id == piece_id and it.musician_id == viewer.musician_id()
    }
  }

  claim if succeeds {
    every id: Text {
      db.passage_on(viewer.musician_id(), id)?.piece_id != piece_id
    }
  }

  remove_listed(edit db, viewer.musician_id(), db.passages_of(viewer, piece_id))
}

// Parts share their wholes, so the passages all go first, and then each history is looked at once.
fn remove_listed(edit db: State, musician_id: Text, listed: Map<Text, Passage>) {
  proved require every id, passage in listed { db.passage_on(musician_id, id) == passage }

  claim every id: Text {
    identical(db.saved_passage(id), (old db).saved_passage(id))
      or (listed.has(id) and db.saved_passage(id) is none)
  }

  claim if succeeds {
    (every id, it in listed {
      db.saved_passage(id) is none and not it.progress.stage.is_claimed()
    })
      and db.erases_only_unused_since(old db)
      and (not (old db).events_have_passages() or db.events_have_passages())
  }

  var history_ids = Set<Text>()
  for id, passage in listed {
    // Rows only go, and the ids of their histories are kept.
    invariant every other_id: Text {
      if listed.get(other_id) is some(it) and not _rest.has(other_id) {
        db.saved_passage(other_id) is none
          and history_ids.has(other_id)
          and every whole in it.wholes { history_ids.has(whole.id) }
      } else {
        identical(db.saved_passage(other_id), (old db).saved_passage(other_id))
      }
    }

    if passage.progress.stage.is_claimed() {
      fail calls.invalid("Someone is working on {passage.bars.words()}. Release their claim first.")
    }

    db.remove_passage(id)
    add_history_ids(edit history_ids, id, passage)
  }

  for id in history_ids {
    // An event that has lost its passage is in a history that's still to come.
    invariant db.erases_only_unused_since(old db)
    invariant every key: (Text, Text) {
      if (old db).events_have_passages() and db.event(key) is some(event) {
        db.has_any_of(key.0, event.passage_id)
          or (key.0 == musician_id and _rest.has(event.passage_id))
      }
    }

    history.erase_if_unused(edit db, musician_id, id)
  }
}

fn add_history_ids(edit ids: Set<Text>, passage_id: Text, passage: Passage) {
  claim every id: Text {
    ids.has(id)
      == ((old ids).has(id) or id == passage_id or any it in passage.wholes { it.id == id })
  }

  ids.add(passage_id)
  for whole in passage.wholes { ids.add(whole.id) }
}
