// Removing a passage, or all of a piece's, with whatever history no other passage needs.
part of passages

export mutation remove(user: User, edit db: State, id: Text, seen_revision: Seen<Int>) {
  passage = access.own_passage(db, user, id)
  seen_revision.check_unchanged(passage.revision)
  (_, piece) = access.own_piece(db, user, passage.piece_id)

  // A part may be the last of several wholes, so even one passage can take many histories with it.
  // It goes the same way as a piece's passages, so that only one function has to get that right.
  remove_listed(edit db, user.id, Map.of([passage], it => (id, it)))
  counted = Piece { ..piece, removed_passage_count: piece.removed_passage_count + 1 }
  db.pieces.put(passage.piece_id, Private(user.id, counted))
}

pub fn remove_all_of(edit db: State, viewer: Viewer, piece_id: Str) {
  claim every id: Text {
    if (old db).saved_passage(id) is some(it) and db.saved_passage(id) is none {
      it.piece_id == piece_id and it.musician_id == viewer.musician_id()
    }
  }

  claim if succeeds {
    every id: Text {
      db.passage_on(viewer.musician_id(), id)?.piece_id != piece_id
    }
  }

  remove_listed(edit db, viewer.musician_id(), db.passages_of(viewer, piece_id))
}

// Parts share their wholes, so the passages all go first, and then each history is looked at once.
fn remove_listed(edit db: State, musician_id: Text, listed: Map<Text, Passage>) {
  proved require every id, passage in listed { db.passage_on(musician_id, id) == passage }

  claim every id: Text {
    identical(db.saved_passage(id), (old db).saved_passage(id))
      or (listed.has(id) and db.saved_passage(id) is none)
  }

  claim if succeeds {
    (every id, it in listed {
      db.saved_passage(id) is none and not it.progress.stage.is_claimed()
    })
      and db.erases_only_unused_since(old db)
      and (not (old db).events_have_passages() or db.events_have_passages())
  }

  var history_ids = Set<Text>()
  for id, passage in listed {
    // Rows only go, and the ids of their histories are kept.
    invariant every other_id: Text {
      if listed.get(other_id) is some(it) and not _rest.has(other_id) {
        db.saved_passage(other_id) is none
          and history_ids.has(other_id)
          and every whole in it.wholes { history_ids.has(whole.id) }
      } else {
        identical(db.saved_passage(other_id), (old db).saved_passage(other_id))
      }
    }

    if passage.progress.stage.is_claimed() {
      fail calls.invalid("Someone is working on {passage.bars.words()}. Release their claim first.")
    }

    db.remove_passage(id)
    add_history_ids(edit history_ids, id, passage)
  }

  for id in history_ids {
    // An event that has lost its passage is in a history that's still to come.
    invariant db.erases_only_unused_since(old db)
    invariant every key: (Text, Text) {
      if (old db).events_have_passages() and db.event(key) is some(event) {
        db.has_any_of(key.0, event.passage_id)
          or (key.0 == musician_id and _rest.has(event.passage_id))
      }
    }

    history.erase_if_unused(edit db, musician_id, id)
  }
}

fn add_history_ids(edit ids: Set<Text>, passage_id: Text, passage: Passage) {
  claim every id: Text {
    ids.has(id)
      == ((old ids).has(id) or id == passage_id or any it in passage.wholes { it.id == id })
  }

  ids.add(passage_id)
  for whole in passage.wholes { ids.add(whole.id) }
}
