// The store's rules about accounts, and about who is on a board.
part of state

// ## Accounts

fn account_rules(before: State, after: State, edit tx: saved_state.Tx) {
  user_id = copy tx.user_id

  own_name = after.names.all_changes(before.names, (id, _, _) => id == user_id)
  tx.guard_rule("only staff can set someone else's name", own_name or tx.role >= Role.staff.rank())

  tx.guard_rule(
    "each person chooses whether they're emailed",
    after.wants_mail.all_changes(before.wants_mail, (id, _, _) => id == user_id),
  )

  is_true_copy = after.disabled.all_changes(before.disabled, (id, _, now) => {
    (now is not none) == (tx.members.get(id)?.disabled == true)
  })

  tx.guard_rule("an account is only listed as disabled while it is", is_true_copy)
}

// ## The team

fn team_rules(before: State, after: State, edit tx: saved_state.Tx) {
  user_id = copy tx.user_id

  kept_boards = tx.keeps_rule(
    "only she can start or change her board",
    after.boards.all_changes(before.boards, (id, _, _) => id == user_id),
  )
  proved require kept_boards

  kept_requests = tx.keeps_rule(
    "people ask for themselves, and only she answers",
    after.requests.all_changes(before.requests, ((musician_id, person_id), _, now) => {
      user_id == (if now is none { musician_id } else { person_id })
    }),
  )
  proved require kept_requests

  kept_team = tx.keeps_rule(
    "she chooses her volunteers from those who ask, and they may leave",
    after.volunteers.all_changes(before.volunteers, ((musician_id, person_id), _, now) => {
      if now is none { return user_id == musician_id or user_id == person_id }
      user_id == musician_id and before.requests.has((musician_id, person_id))
    }),
  )
  proved require kept_team
}
