// The rules that every change to the State follows. Each subject's are in a file of its own, with
// the helpers that they need. The rules share no code with the mutations that they check.
part of state

pub State is saved_state.Stored {
  keeps_members = true
  keeps_jobs = true
  staff_role = Role.staff.rank()  // The lowest rank for an export that takes `Staff`.

  // This runs after every change, whichever mutation, job or sign-up made it. If a rule is broken,
  // nothing is saved. Those with `proved require` are also proved for every mutation. In their
  // closures, `was` and `now` are a row before and after the change.
  fn rules(before: State, after: State, edit tx: saved_state.Tx) {
    // A new table won't compile until it's listed here, as a reminder to give it rules.
    State {
      names: _,
      wants_mail: _,
      disabled: _,
      boards: _,
      requests: _,
      volunteers: _,
      pieces: _,
      passages: _,
      events: _,
      alarms: _,
    } = after

    account_rules(before, after, edit tx)  // people_rules.stet
    team_rules(before, after, edit tx)     // people_rules.stet
    piece_rules(before, after, edit tx)    // piece_rules.stet
    passage_rules(before, after, edit tx)  // piece_rules.stet
    limit_rules(before, after, edit tx)    // piece_rules.stet
    move_rules(before, after, edit tx)     // move_rules.stet
    split_rules(before, after, edit tx)    // split_rules.stet
    history_rules(before, after, edit tx)  // history_rules.stet

    // No change ever needs the invariants to stop it. The first lines are steps to the last.
    if not tx.skips_proof {
      proved require if before.is_valid() { after.passages_fit() }
      proved require if before.is_valid() { after.passages_are_apart() }
      proved require if before.is_valid() { after.holders_are_volunteers() }
      proved require if before.is_valid() { after.is_valid() }
    }
  }

  // These are about how rows agree with one another, and a new release tests them on every row.
  fn invariants(before: State, after: State, edit checks: saved_state.Checks) {
    State { volunteers, pieces, passages, events, .. } = after

    // This can be broken by saving a passage, or by shortening or removing its piece.
    saved_ones_fit = passages.all_changes(before.passages, (_, _, now) => {
      passage = now else return true
      after.has_room_for(passage, private_rows.read_as(passage.musician_id))
    })

    others_still_fit = pieces.all_changes(before.pieces, (id, _, _) => {
      after.all_passages_of(id).all((_, passage) => {
        after.has_room_for(passage, private_rows.read_as(passage.musician_id))
      })
    })

    checks.guard_rule(
      "a passage lies within one of its musician's pieces",
      saved_ones_fit and others_still_fit,
    )

    // At a start, `before` is empty, and every row is tested while requests wait.
    are_apart = if before.passages.size() == 0 {
      after.has_no_overlaps()
    } else {
      passages.all_changes(before.passages, (id, was, now) => {
        passage = now else return true
        has_same_bars = was?.piece_id == passage.piece_id and was?.bars == passage.bars
        has_same_bars or after.is_alone(id, passage)
      })
    }

    checks.guard_rule("no bar is in two passages", are_apart)

    held_by_volunteers = passages.all_new_values(
      before.passages,
      passage => (passage.musician_id, passage.progress.holder_id()),
      ((musician_id, holder)) => if holder is some(id) {
        volunteers.has((musician_id, id))
      } else {
        true
      },
    )
    leavers_hold_none = volunteers.all_changes(before.volunteers, (key, _, now) => {
      now is not none or passages.count_by(it => it.holder, key) == 0
    })

    checks.guard_rule(
      "only her volunteers hold her passages",
      held_by_volunteers and leavers_hold_none,
    )

    // Her board's news would panic on an event that had lost its passage.
    events_have_passages = if before.events.size() == 0 {
      after.has_no_stray_events()
    } else {
      events.all_changes(before.events, ((musician_id, _), _, now) => {
        stored = now else return true
        after.has_passage_for(musician_id, stored)
      })
    }

    none_left_behind = passages.all_changes(before.passages, (id, was, now) => {
      earlier = was else return true
      if now?.musician_id == earlier.musician_id and now?.wholes == earlier.wholes { return true }
      after.leaves_no_history(earlier.musician_id, id)
        and earlier.wholes.all(whole => after.leaves_no_history(earlier.musician_id, whole.id))
    })

    checks.guard_rule(
      "every event is about a passage on its board",
      events_have_passages and none_left_behind,
    )

    // Those guards are enough, so a server only starts on rows that are valid.
    spec has_passed = before.is_valid() and checks.have_passed()
    proved require if has_passed { after.passages_fit() }
    proved require if has_passed { after.passages_are_apart() }
    proved require if has_passed { after.holders_are_volunteers() }
    proved require if has_passed { after.is_valid() }
  }
}

// Whether the rule is true of each passage that's edited, and not added or removed.
inline fn State.all_passage_edits(
  self,
  before: State,
  rule: fn(Text, Passage, Passage) -> Bool,
) -> Bool {
  @passages.all_changes(before.passages, (id, was, now) => {
    (some(earlier), some(passage)) = (was, now) else return true
    rule(id, earlier, passage)
  })
}

// ## For the invariants

fn State.has_room_for(self, passage: Passage, reader: Reader) -> Bool {
  stored = @pieces.get(passage.piece_id) else return false
  stored.read(reader) is some(piece) and passage.bars.last <= piece.bar_count
}

fn State.has_passage_for(self, musician_id: Text, stored: Private<Event>) -> Bool {
  event = stored.read(private_rows.read_as(musician_id)) else return false
  @has_passage_or_part(musician_id, event.passage_id)
}

// For a start, where the proof needs a loop in place of `all_changes`.
fn State.has_no_stray_events(self) -> Bool {
  claim if result { @events_have_passages() }

  for row in @events.all() {
    if not @has_passage_for(row.key().0, row.value()) { return false }
  }

  true
}

// Counting parts is slow once a change has removed many, so this first asks if any moves are left.
fn State.leaves_no_history(self, musician_id: Text, passage_id: Text) -> Bool {
  @events.count_by(it => it.passage, passage_id) == 0
    or @has_passage_or_part(musician_id, passage_id)
    or @events.all_with_key(it => it.passage, passage_id).keys().all(key => key.0 != musician_id)
}

// This reads each piece's passages once, where `is_alone` would read them again for each of them.
fn State.has_no_overlaps(self) -> Bool {
  claim if result { @passages_are_apart() }

  piece_ids = Set.of(@passages.all().values().map(it => it.piece_id))
  prove every id: Text {
    if @passages.row(id) is some(it) { piece_ids.has(it.piece_id) }
  }

  piece_ids.all(piece_id => @has_no_overlaps_in(piece_id))
}

fn State.has_no_overlaps_in(self, piece_id: Text) -> Bool {
  claim every id: Text {
    every other_id: Text {
      if result
          and id != other_id
          and @passages.row(id) is some(a)
          and @passages.row(other_id) is some(b) {
        a.piece_id != piece_id or b.piece_id != piece_id or are_disjoint(a.bars, b.bars)
      }
    }
  }

  neighbors = @all_passages_of(piece_id)
  neighbors.all((id, passage) => {
    neighbors.all((other_id, other) => not other.bars.overlaps(passage.bars) or other_id == id)
  })
}

// No other passage has any of this one's bars.
fn State.is_alone(self, id: Text, passage: Passage) -> Bool {
  claim every other_id: Text {
    if result and other_id != id and @passages.row(other_id) is some(other) {
      other.piece_id != passage.piece_id or are_disjoint(passage.bars, other.bars)
    }
  }

  neighbors = @all_passages_of(passage.piece_id)
  neighbors.all((other_id, other) => other_id == id or not other.bars.overlaps(passage.bars))
}
