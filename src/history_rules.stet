// The store's rules about the history. They share no code with workflow.stet or history.stet.
part of state

fn history_rules(before: State, after: State, edit tx: saved_state.Tx) {
  (user_id, time) = (copy tx.user_id, tx.now)

  kept_history = tx.keeps_rule(
    "the history is never altered, and is only erased with its passage",
    after.events.all_changes(before.events, ((musician_id, _), was, now) => {
      stored = was else return true
      event = stored.read(private_rows.read_as(stored.owner)) else return false
      now is none and not after.has_passage_or_part(musician_id, event.passage_id)
    }),
  )
  proved require kept_history

  kept_honest = tx.keeps_rule(
    "the history has only real moves, each with who made it and when",
    after.events.all_changes(before.events, ((musician_id, _), _, now) => {
      stored = now else return true
      event = stored.read(private_rows.read_as(musician_id)) else return false
      id = event.passage_id
      is_real_move(before.passages.get(id), after.passages.get(id), musician_id, event)
        and event.actor_id == user_id
        and event.at == time
    }),
  )
  proved require kept_honest

  // It's proved that each move is recorded. That it isn't recorded twice is only guarded.
  tx.guard_rule("each move is recorded once", after.all_passage_edits(before, (id, was, now) => {
    not has_moved(was, now)
      or after.events.count_by(it => it.passage, id)
        == before.events.count_by(it => it.passage, id) + 1
  }))

  if not tx.skips_proof {
    proved require after.records_each_move_since(before)
  }
}

fn is_real_move(was: Passage?, now: Passage?, musician_id: Str, event: Event) -> Bool {
  (some(earlier), some(passage)) = (was, now) else return false
  passage.musician_id == musician_id
    and move_between(earlier.progress.stage, passage.progress.stage) == event.move
    and event.promise == passage.progress.promise
    and (event.move != :promise or (event.promise is not none and has_moved(earlier, passage)))
}

table move_between(was: Stage, now: Stage) -> Move? {
  :to_transcribe | :transcribing  => :claim_transcription
  :transcribing  | :to_proofread  => :deliver_transcription
  :transcribing  | :transcribing  => :promise
  :transcribing  | :to_transcribe => :release
  :to_proofread  | :proofreading  => :claim_proofreading
  :proofreading  | :proofread     => :deliver_proofreading
  :proofreading  | :to_transcribe => :send_back
  :proofreading  | :proofreading  => :promise
  :proofreading  | :to_proofread  => :release
  :proofread     | :to_proofread  => :reopen
  _              | _              => none
}

// ## For proofs

pub spec fn State.records_each_move_since(self, before: State) -> Bool {
  every id: Text {
    if before.passages.row(id) is some(was)
        and @passages.row(id) is some(now)
        and has_moved(was, now) {
      @has_new_event(before, id)
    }
  }
}

pub spec fn State.records_only_moves_since(
  self,
  before: State,
  user_id: Text,
  time: Moment,
) -> Bool {
  every key: (Text, Text) {
    if @events.row(key) is some(stored)
        and not identical(@events.row(key), before.events.row(key)) {
      stored.read(private_rows.read_as(key.0)) is some(event)
        and event.actor_id == user_id
        and event.at == time
        and is_real_move(
          before.passages.row(event.passage_id),
          @passages.row(event.passage_id),
          key.0,
          event,
        )
    }
  }
}

pub spec fn State.has_new_event(self, before: State, passage_id: Text) -> Bool {
  any key: (Text, Text) {
    before.events.row(key) is none and @event(key)?.passage_id == passage_id
  }
}

pub spec fn State.keeps_events_of(self, before: State) -> Bool {
  every key: (Text, Text) {
    before.events.row(key) is none or identical(@events.row(key), before.events.row(key))
  }
}

pub spec fn State.erases_only_unused_since(self, before: State) -> Bool {
  every key: (Text, Text) {
    identical(@events.row(key), before.events.row(key))
      or (@events.row(key) is none
        and before.event(key) is some(event)
        and not @has_any_of(key.0, event.passage_id))
  }
}

// An event that's added in either of two steps is new after both.
pub proof fn new_events_add_up(first: State, middle: State, last: State, passage_id: Text) {
  require middle.keeps_events_of(first) and last.keeps_events_of(middle)
  claim if middle.has_new_event(first, passage_id) or last.has_new_event(middle, passage_id) {
    last.has_new_event(first, passage_id)
  }
}
