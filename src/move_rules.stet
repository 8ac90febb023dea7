// The store's rules about the moves on a passage. These check workflow.stet, so they share none of
// its code.
part of state

fn move_rules(before: State, after: State, edit tx: saved_state.Tx) {
  user_id = copy tx.user_id

  kept_steps = tx.keeps_rule(
    "a passage moves one step at a time, by the person whose step it is",
    after.passages.all_changes(before.passages, (_, was, now) => {
      passage = now else return true
      earlier = was else return before.is_new_or_split_off(passage)
      actor = before.actor_on(passage.musician_id, user_id) else return false
      is_their_step(earlier.progress, passage.progress, actor)
    }),
  )
  proved require kept_steps

  kept_promises = tx.keeps_rule(
    "only its holder promises a passage, and no promise outlives its claim",
    after.all_passage_edits(before, (_, was, now) => {
      is_holders_promise(was.progress, now.progress, user_id)
    }),
  )
  proved require kept_promises

  tx.guard_rule(
    "a move leaves an alarm just when it leaves a promise",
    after.all_passage_edits(before, (id, was, now) => {
      not has_moved(was, now)
        or after.alarms.has((now.musician_id, id)) == (now.progress.promise is not none)
    }),
  )

  kept_revisions = tx.keeps_rule(
    "every move raises its passage's revision, by which a removal knows of it",
    after.all_passage_edits(before, (_, was, now) => now.revision > was.revision or now == was),
  )
  proved require kept_revisions

  kept_second_reader = tx.keeps_rule(
    "nobody proofreads their own transcription",
    after.all_passage_edits(before, (_, was, now) => has_second_reader(was.progress, now.progress)),
  )
  proved require kept_second_reader
}

// A promise that repeats its date changes only the revision.
fn has_moved(was: Passage, now: Passage) -> Bool {
  now.progress != was.progress or now.revision != was.revision
}

fn is_their_step(was: Progress, now: Progress, actor: Actor) -> Bool {
  (held_it, has_it) = (was.worker_id == actor.id, now.worker_id == actor.id)
  match (was.stage, now.stage) {
    (:to_transcribe, :transcribing) | (:to_proofread, :proofreading) =>
      has_it and actor.kind == :volunteer
    (:transcribing, :to_proofread) => held_it and now.transcriber_ids.has(actor.id)
    (:proofreading, :proofread) => held_it and has_it
    (:proofreading, :to_transcribe) => held_it
    (:transcribing, :transcribing) | (:proofreading, :proofreading) =>
      now == was or (held_it and is_only_promised(was, now))
    (:transcribing, :to_transcribe) | (:proofreading, :to_proofread) =>
      held_it or actor.kind == :musician
    (:proofread, :to_proofread) => actor.kind == :musician
    else => now == was
  }
}

fn is_only_promised(was: Progress, now: Progress) -> Bool {
  now.promise is not none and now == Progress { ..was, promise: now.promise }
}

// A passage that changes is left with no promise, unless its holder has just made one.
fn is_holders_promise(was: Progress, now: Progress, user_id: Str) -> Bool {
  if now == was or now.promise is none { return true }
  (was.stage is :transcribing | :proofreading)
    and was.worker_id == user_id
    and (now.stage, now.worker_id) == (was.stage, was.worker_id)
}

// No transcriber is forgotten, and the proofreader isn't one of them.
fn has_second_reader(was: Progress, now: Progress) -> Bool {
  if not was.transcriber_ids.all(id => now.transcriber_ids.has(id)) { return false }
  if now == was or is_only_promised(was, now) { return true }
  if now.stage is not :proofreading | :proofread { return true }
  now.worker_id is some(id) and not now.transcriber_ids.has(id)
}
