// How volunteers join a board and leave it. They ask by the musician's link, and she lets them in.
import calls
import server/backend { Tx, User }
import server/private_rows { Private }
import ./access { Standing }
import ./account
import ./notices { Notice }
import ./state { Board, Note, Offer, State }
import ./work

pub data Invitation { musician: Text, standing: Standing }
pub data Helper { key id: Text, name: Text, email: Text, message: Text }

pub data Team {
  invitation_code: Text,
  volunteers: List<Helper>,
  disabled_ids: List<Text>,  // those of her volunteers who can't sign in
  asking: List<Helper>,
}

// ## For a volunteer

export query invitation(user: User, db: State, code: Text) -> Invitation {
  (musician_id, standing) = access.invitation(db, user, code)
  Invitation { musician: account.name_of(db, musician_id), standing }
}

export mutation ask(user: User, edit db: State, edit tx: Tx, code: Text, message: Note) {
  (musician_id, standing) = access.invitation(db, user, code)
  if standing == :musician { fail calls.invalid("You can't volunteer on your own board.") }
  if standing != :stranger { return }

  email = tx.members.get(user.id)?.name else ""
  db.requests.put((musician_id, user.id), Private(musician_id, Offer { email, message }))
  sentence = "{account.name_of(db, user.id)} is asking to help on your board."
  notices.send(edit tx, musician_id, Notice { musician_id, sentence, note: message })
}

export mutation leave(user: User, edit db: State, edit tx: Tx, musician_id: Text) {
  take_off_board(edit db, edit tx, user, musician_id, user.id)
}

// ## For the musician

export query mine(user: User, db: State) -> Team {
  people = access.own_team(db, user)
  Team {
    invitation_code: people.invitation_code,
    volunteers: helpers(db, people.volunteers),
    disabled_ids: people.disabled_ids,
    asking: helpers(db, people.asking),
  }
}

fn helpers(db: State, offers: Map<Text, Offer>) -> List<Helper> {
  offers
    .map((id, offer) => Helper {
      id,
      name: account.name_of(db, id),
      email: offer.email,
      message: offer.message,
    })
    .sorted_by(it => it.name[..])
}

export mutation let_in(user: User, edit db: State, edit tx: Tx, person_id: Text) {
  key = (user.id, person_id)
  offer = db.requests.get(key) else fail calls.not_found("That request has already been answered.")
  db.requests.remove(key)
  db.volunteers.put(key, offer)
  sentence = "{account.name_of(db, user.id)} has let you in as a volunteer."
  notices.send(edit tx, person_id, Notice { musician_id: user.id, sentence })
}

export mutation decline(user: User, edit db: State, person_id: Text) {
  key = (user.id, person_id)
  if not db.requests.has(key) {
    fail calls.not_found("That request has already been answered.")
  }

  db.requests.remove(key)
}

export mutation dismiss(user: User, edit db: State, edit tx: Tx, person_id: Text) {
  if not db.volunteers.has((user.id, person_id)) { return }
  take_off_board(edit db, edit tx, user, user.id, person_id)
  notices.send_removal(edit tx, person_id, user.id)
}

export mutation replace_link(user: User, edit db: State, edit tx: Tx) {
  board = access.own_board(db, user).board(db)
  invitation_code = tx.new_id()
  db.boards.put(user.id, Board { ..board, invitation_code })
}

fn take_off_board(edit db: State, edit tx: Tx, user: User, musician_id: Text, person_id: Text) {
  viewer = access.viewer_of(db, user, musician_id) else return
  if not db.volunteers.has((musician_id, person_id)) { return }
  work.release_all(edit db, edit tx, viewer, person_id)
  db.volunteers.remove((musician_id, person_id))
}
