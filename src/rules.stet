// The rules that every change to the State follows. In their closures, `was` and `now` are a row
// before and after the change, and each is none if the row wasn't there.
part of state

pub State is saved_state.Stored {
  keeps_members = true
  keeps_jobs = true
  staff_role = Role.staff.rank()  // The lowest rank for an export that takes `Staff`.

  // This runs after every change, whichever mutation, job or sign-up made it. If a rule is broken,
  // nothing is saved. Those with `proved require` are also proved for every mutation.
  fn rules(before: State, after: State, edit tx: saved_state.Tx) {
    State {
      names,
      wants_mail,
      disabled,
      boards,
      requests,
      volunteers,
      pieces,
      passages,
      events,
      alarms,
    } = after

    user_id = copy tx.user_id

    own_name = names.all_changes(before.names, (id, _, _) => id == user_id)
    tx.guard_rule(
      "only staff can set someone else's name",
      own_name or tx.role >= Role.staff.rank(),
    )

    tx.guard_rule(
      "each person chooses whether they're emailed",
      wants_mail.all_changes(before.wants_mail, (id, _, _) => id == user_id),
    )

    is_true_copy = disabled.all_changes(before.disabled, (id, _, now) => {
      (now is not none) == (tx.members.get(id)?.disabled == true)
    })

    tx.guard_rule("an account is only listed as disabled while it is", is_true_copy)

    kept_boards = tx.keeps_rule(
      "only she can start or change her board",
      boards.all_changes(before.boards, (id, _, _) => id == user_id),
    )
    proved require kept_boards

    kept_requests = tx.keeps_rule(
      "people ask for themselves, and only she answers",
      requests.all_changes(before.requests, ((musician_id, person_id), _, now) => {
        user_id == (if now is none { musician_id } else { person_id })
      }),
    )
    proved require kept_requests

    kept_team = tx.keeps_rule(
      "she chooses her volunteers from those who ask, and they may leave",
      volunteers.all_changes(before.volunteers, ((musician_id, person_id), _, now) => {
        if now is none { return user_id == musician_id or user_id == person_id }
        user_id == musician_id and before.requests.has((musician_id, person_id))
      }),
    )
    proved require kept_team

    kept_pieces = tx.keeps_rule(
      "only she can change her pieces, pace or place",
      pieces.all_old_rows(before.pieces, piece => piece.owner == user_id)
        and pieces.all_new_values(before.pieces, piece => piece.owner, id => id == user_id),
    )
    proved require kept_pieces

    time = tx.now
    kept_taking_up = tx.keeps_rule(
      "a piece has the time that she last took it up",
      pieces.all_changes(before.pieces, (_, was, now) => {
        (some(stored), some(changed)) = (was, now) else return true
        earlier = stored.read(private_rows.read_as(stored.owner)) else return false
        piece = changed.read(private_rows.read_as(changed.owner)) else return false
        if earlier.is_for_later and not piece.is_for_later { return piece.taken_up_at == time }
        piece.taken_up_at == earlier.taken_up_at
      }),
    )
    proved require kept_taking_up

    kept_passages = tx.keeps_rule(
      "only she adds or removes her passages, and their bars never change",
      passages.all_changes(before.passages, (_, was, now) => keeps_her_bars(was, now, user_id)),
    )
    proved require kept_passages

    // These aren't invariants, since a board that was saved before the limits may be over them.
    kept_piece_limit = tx.keeps_rule(
      "no addition takes a board past 500 pieces",
      pieces.all_new_values(
        before.pieces,
        piece => piece.owner,
        id => pieces.count_by(it => it.musician, id) <= 500,
      ),
    )
    proved require kept_piece_limit

    kept_passage_limit = tx.keeps_rule(
      "no addition takes a board past 10,000 passages",
      passages.all_new_values(
        before.passages,
        passage => passage.musician_id,
        id => passages.count_by(it => it.musician, id) <= 10_000,
      ),
    )
    proved require kept_passage_limit

    // Saving or removing a passage takes time for each of its wholes, while other changes wait.
    kept_split_limit = tx.keeps_rule(
      "no new passage has more than 200 wholes",
      passages.all_changes(before.passages, (_, was, now) => {
        (none, some(passage)) = (was, now) else return true
        passage.wholes.size <= 200
      }),
    )
    proved require kept_split_limit

    kept_claims = tx.keeps_rule(
      "a passage that someone holds can't be removed",
      passages.all_changes(before.passages, (_, was, now) => {
        now is not none or was?.progress.stage is not some(:transcribing | :proofreading)
      }),
    )
    proved require kept_claims

    kept_steps = tx.keeps_rule(
      "a passage moves one step at a time, by the person whose step it is",
      passages.all_changes(before.passages, (_, was, now) => {
        passage = now else return true
        earlier = was else return before.is_new_or_split_off(passage)
        actor = before.actor_on(passage.musician_id, user_id) else return false
        is_their_step(earlier.progress, passage.progress, actor)
      }),
    )
    proved require kept_steps

    kept_promises = tx.keeps_rule(
      "only its holder promises a passage, and no promise outlives its claim",
      passages.all_changes(before.passages, (_, was, now) => {
        (some(earlier), some(passage)) = (was, now) else return true
        is_holders_promise(earlier.progress, passage.progress, user_id)
      }),
    )
    proved require kept_promises

    tx.guard_rule(
      "a move leaves an alarm just when it leaves a promise",
      passages.all_changes(before.passages, (id, was, now) => {
        (some(earlier), some(passage)) = (was, now) else return true
        not has_moved(earlier, passage)
          or alarms.has((passage.musician_id, id)) == (passage.progress.promise is not none)
      }),
    )

    kept_revisions = tx.keeps_rule(
      "every move raises its passage's revision, by which a removal knows of it",
      passages.all_changes(before.passages, (_, was, now) => {
        (some(earlier), some(passage)) = (was, now) else return true
        passage.revision > earlier.revision or passage == earlier
      }),
    )
    proved require kept_revisions

    kept_second_reader = tx.keeps_rule(
      "nobody proofreads their own transcription",
      passages.all_changes(before.passages, (_, was, now) => {
        (some(earlier), some(passage)) = (was, now) else return true
        has_second_reader(earlier.progress, passage.progress)
      }),
    )
    proved require kept_second_reader

    kept_splits = tx.keeps_rule(
      "what takes a passage's place is a part of it, with its transcribers and its history",
      passages.all_changes(before.passages, (id, was, now) => {
        (some(whole), none) = (was, now) else return true
        after.all_passages_of(whole.piece_id).all((other_id, other) => {
          is_in_its_place = not before.passages.has(other_id) and other.bars.overlaps(whole.bars)
          not is_in_its_place or before.is_part_of(other, id, whole)
        })
      }),
    )
    proved require kept_splits

    kept_history = tx.keeps_rule(
      "the history is never altered, and is only erased with its passage",
      events.all_changes(before.events, ((musician_id, _), was, now) => {
        stored = was else return true
        event = stored.read(private_rows.read_as(stored.owner)) else return false
        now is none and not after.has_passage_or_part(musician_id, event.passage_id)
      }),
    )
    proved require kept_history

    kept_honest = tx.keeps_rule(
      "the history has only real moves, each with who made it and when",
      events.all_changes(before.events, ((musician_id, _), _, now) => {
        stored = now else return true
        event = stored.read(private_rows.read_as(musician_id)) else return false
        id = event.passage_id
        is_real_move(before.passages.get(id), passages.get(id), musician_id, event)
          and event.actor_id == user_id
          and event.at == time
      }),
    )
    proved require kept_honest

    // It's proved that each move is recorded. That it isn't recorded twice is only guarded.
    tx.guard_rule(
      "each move is recorded once",
      passages.all_changes(before.passages, (id, was, now) => {
        (some(earlier), some(passage)) = (was, now) else return true
        if not has_moved(earlier, passage) { return true }
        events.count_by(it => it.passage, id) == before.events.count_by(it => it.passage, id) + 1
      }),
    )
    if not tx.skips_proof {
      proved require after.records_each_move_since(before)
    }

    // No change ever needs the invariants to stop it. The first lines are steps to the last.
    if not tx.skips_proof {
      proved require if before.is_valid() { after.passages_fit() }
      proved require if before.is_valid() { after.passages_are_apart() }
      proved require if before.is_valid() { after.holders_are_volunteers() }
      proved require if before.is_valid() { after.is_valid() }
    }
  }

  // These are about how rows agree with one another, and a new release tests them on every row.
  fn invariants(before: State, after: State, edit checks: saved_state.Checks) {
    State { volunteers, pieces, passages, events, .. } = after

    // This can be broken by saving a passage, or by shortening or removing its piece.
    saved_ones_fit = passages.all_changes(before.passages, (_, _, now) => {
      passage = now else return true
      after.has_room_for(passage, private_rows.read_as(passage.musician_id))
    })

    others_still_fit = pieces.all_changes(before.pieces, (id, _, _) => {
      after.all_passages_of(id).all((_, passage) => {
        after.has_room_for(passage, private_rows.read_as(passage.musician_id))
      })
    })

    checks.guard_rule(
      "a passage lies within one of its musician's pieces",
      saved_ones_fit and others_still_fit,
    )

    // At a start, `before` is empty, and every row is tested while requests wait.
    are_apart = if before.passages.size() == 0 {
      after.has_no_overlaps()
    } else {
      passages.all_changes(before.passages, (id, was, now) => {
        passage = now else return true
        has_same_bars = was?.piece_id == passage.piece_id and was?.bars == passage.bars
        has_same_bars or after.is_alone(id, passage)
      })
    }

    checks.guard_rule("no bar is in two passages", are_apart)

    held_by_volunteers = passages.all_new_values(
      before.passages,
      passage => (passage.musician_id, passage.progress.holder_id()),
      ((musician_id, holder)) => if holder is some(id) {
        volunteers.has((musician_id, id))
      } else {
        true
      },
    )
    leavers_hold_none = volunteers.all_changes(before.volunteers, (key, _, now) => {
      now is not none or passages.count_by(it => it.holder, key) == 0
    })

    checks.guard_rule(
      "only her volunteers hold her passages",
      held_by_volunteers and leavers_hold_none,
    )

    // Her board's news would panic on an event that had lost its passage.
    events_have_passages = if before.events.size() == 0 {
      after.has_no_stray_events()
    } else {
      events.all_changes(before.events, ((musician_id, _), _, now) => {
        stored = now else return true
        after.has_passage_for(musician_id, stored)
      })
    }

    none_left_behind = passages.all_changes(before.passages, (id, was, now) => {
      earlier = was else return true
      if now?.musician_id == earlier.musician_id and now?.wholes == earlier.wholes { return true }
      after.leaves_no_history(earlier.musician_id, id)
        and earlier.wholes.all(whole => after.leaves_no_history(earlier.musician_id, whole.id))
    })

    checks.guard_rule(
      "every event is about a passage on its board",
      events_have_passages and none_left_behind,
    )

    // Those guards are enough, so a server only starts on rows that are valid.
    spec has_passed = before.is_valid() and checks.have_passed()
    proved require if has_passed { after.passages_fit() }
    proved require if has_passed { after.passages_are_apart() }
    proved require if has_passed { after.holders_are_volunteers() }
    proved require if has_passed { after.is_valid() }
  }
}

fn State.has_room_for(self, passage: Passage, reader: Reader) -> Bool {
  stored = @pieces.get(passage.piece_id) else return false
  stored.read(reader) is some(piece) and passage.bars.last <= piece.bar_count
}

fn State.has_passage_for(self, musician_id: Text, stored: Private<Event>) -> Bool {
  event = stored.read(private_rows.read_as(musician_id)) else return false
  @has_passage_or_part(musician_id, event.passage_id)
}

// For a start, where the proof needs a loop in place of `all_changes`.
fn State.has_no_stray_events(self) -> Bool {
  claim if result { @events_have_passages() }

  for row in @events.all() {
    if not @has_passage_for(row.key().0, row.value()) { return false }
  }

  true
}

// Counting parts is slow once a change has removed many, so this first asks if any moves are left.
fn State.leaves_no_history(self, musician_id: Text, passage_id: Text) -> Bool {
  @events.count_by(it => it.passage, passage_id) == 0
    or @has_passage_or_part(musician_id, passage_id)
    or @events.all_with_key(it => it.passage, passage_id).keys().all(key => key.0 != musician_id)
}

// This reads each piece's passages once, where `is_alone` would read them again for each of them.
fn State.has_no_overlaps(self) -> Bool {
  claim if result { @passages_are_apart() }

  piece_ids = Set.of(@passages.all().values().map(it => it.piece_id))
  prove every id: Text {
    if @passages.row(id) is some(it) { piece_ids.has(it.piece_id) }
  }

  piece_ids.all(piece_id => @has_no_overlaps_in(piece_id))
}

fn State.has_no_overlaps_in(self, piece_id: Text) -> Bool {
  claim every id: Text {
    every other_id: Text {
      if result
          and id != other_id
          and @passages.row(id) is some(a)
          and @passages.row(other_id) is some(b) {
        a.piece_id != piece_id or b.piece_id != piece_id or are_disjoint(a.bars, b.bars)
      }
    }
  }

  neighbors = @all_passages_of(piece_id)
  neighbors.all((id, passage) => {
    neighbors.all((other_id, other) => not other.bars.overlaps(passage.bars) or other_id == id)
  })
}

// No other passage has any of this one's bars.
fn State.is_alone(self, id: Text, passage: Passage) -> Bool {
  claim every other_id: Text {
    if result and other_id != id and @passages.row(other_id) is some(other) {
      other.piece_id != passage.piece_id or are_disjoint(passage.bars, other.bars)
    }
  }

  neighbors = @all_passages_of(passage.piece_id)
  neighbors.all((other_id, other) => other_id == id or not other.bars.overlaps(passage.bars))
}

fn keeps_her_bars(was: Passage?, now: Passage?, user_id: Str) -> Bool {
  match (was, now) {
    (some(a), some(b)) => a.musician_id == b.musician_id
      and a.piece_id == b.piece_id
      and a.bars == b.bars
      and a.wholes == b.wholes
    (some(passage), none) | (none, some(passage)) => passage.musician_id == user_id
    (none, none) => true
  }
}

fn State.is_new_or_split_off(self, passage: Passage) -> Bool {
  (passage.progress == Progress {} and passage.wholes.is_empty())
    or @all_passages_of(passage.piece_id).any((id, whole) => @is_part_of(passage, id, whole))
}

// This checks `passages.split`, so it shares none of its code.
pub fn State.is_part_of(self, part: Passage, whole_id: Text, whole: Passage) -> Bool {
  has_moves = @events.count_by(it => it.passage, whole_id) > 0
  latest: List<Whole> = if has_moves { [Whole { id: whole_id, bars: whole.bars }] } else { [] }
  whole.progress.stage == :to_transcribe
    and whole.bars.first <= part.bars.first
    and part.bars.last <= whole.bars.last
    and part.progress == Progress { transcriber_ids: whole.progress.transcriber_ids }
    and part.wholes.value == latest + whole.wholes.value
}

// This and the next three functions check the moves in workflow.stet, so they share none of its
// code.
fn is_their_step(was: Progress, now: Progress, actor: Actor) -> Bool {
  (held_it, has_it) = (was.worker_id == actor.id, now.worker_id == actor.id)
  match (was.stage, now.stage) {
    (:to_transcribe, :transcribing) | (:to_proofread, :proofreading) =>
      has_it and actor.part == :volunteer
    (:transcribing, :to_proofread) => held_it and now.transcriber_ids.has(actor.id)
    (:proofreading, :proofread) => held_it and has_it
    (:proofreading, :to_transcribe) => held_it
    (:transcribing, :transcribing) | (:proofreading, :proofreading) =>
      now == was or (held_it and is_only_promised(was, now))
    (:transcribing, :to_transcribe) | (:proofreading, :to_proofread) =>
      held_it or actor.part == :musician
    (:proofread, :to_proofread) => actor.part == :musician
    else => now == was
  }
}

fn is_only_promised(was: Progress, now: Progress) -> Bool {
  now.promise is not none and now == Progress { ..was, promise: now.promise }
}

// A passage that changes is left with no promise, unless its holder has just made one.
fn is_holders_promise(was: Progress, now: Progress, user_id: Str) -> Bool {
  if now == was or now.promise is none { return true }
  (was.stage is :transcribing | :proofreading)
    and was.worker_id == user_id
    and (now.stage, now.worker_id) == (was.stage, was.worker_id)
}

// No transcriber is forgotten, and the proofreader isn't one of them.
fn has_second_reader(was: Progress, now: Progress) -> Bool {
  if not was.transcriber_ids.all(id => now.transcriber_ids.has(id)) { return false }
  if now == was or is_only_promised(was, now) { return true }
  if now.stage is not :proofreading | :proofread { return true }
  now.worker_id is some(id) and not now.transcriber_ids.has(id)
}
