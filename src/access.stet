// Who may see and do what. Queries and mutations get their rows from these functions, and don't
// test the user themselves.
import calls
import server/backend { Tx, User }
import server/private_rows { Private, Reader }
import server/store
import ./state { Board, Event, Offer, Offers, Passage, Piece, State }
import ./workflow { Actor }

// Someone who may see one board. Only the next two functions make one, so a query can't skip them.
pub check Viewer { reader: Reader, pub readonly actor: Actor }

pub spec fn is_on_board(db: State, user: User, musician_id: Text) -> Bool {
  db.boards.has(musician_id)
    and (user.id == musician_id or db.volunteers.has((musician_id, user.id)))
}

pub spec fn actor_for(user_id: Text, musician_id: Text) -> Actor {
  Actor { id: user_id, kind: if user_id == musician_id { :musician } else { :volunteer } }
}

// Gives none unless the user is this board's musician or one of her volunteers.
pub fn viewer_of(db: State, user: User, musician_id: Text) -> Viewer? {
  claim (result is not none) == is_on_board(db, user, musician_id)
  claim if result is some(found) {
    found.reader.owner == musician_id
      and found.actor.id == user.id
      and (found.actor.kind == :musician) == (user.id == musician_id)
  }

  if not db.boards.has(musician_id) { return none }
  actor = try db.actor_on(musician_id, user.id)
  Viewer { reader: private_rows.read_as(musician_id), actor }
}

// For a job, which has no `User`. It only gives the board of whoever the change is made for.
pub fn acting_musician(db: State, tx: Tx) -> Viewer? {
  claim if result is some(found) {
    found.reader.owner == tx.user_id and found.actor == actor_for(tx.user_id, tx.user_id)
  }

  if not db.boards.has(tx.user_id) { return none }
  Viewer {
    reader: private_rows.read_as(tx.user_id),
    actor: Actor { id: tx.user_id, kind: :musician },
  }
}

pub fn Viewer.musician_id(self) -> Str { @reader.owner }
pub fn Viewer.is_musician(self) -> Bool { @actor.kind == :musician }

fn Viewer.check_is_musician(self) {
  if not @is_musician() {
    fail calls.forbidden("Only the musician can change her pieces, passages, pace or place.")
  }
}

pub fn own_board(db: State, user: User) -> Viewer {
  viewer_of(db, user, user.id) else fail calls.forbidden("You haven't started a board yet.")
}

pub fn board(db: State, user: User, musician_id: Text) -> Viewer {
  viewer_of(db, user, musician_id) else fail calls.not_found("That isn't a board that you can see.")
}

pub fn Viewer.board(self, db: State) -> Board {
  db.boards.get(@musician_id()) else panic("a board is never removed")
}

// The boards on which the user is a volunteer.
pub fn helped_boards(db: State, user: User) -> List<Viewer> {
  claim every it in result {
    is_on_board(db, user, it.reader.owner) and it.actor == actor_for(user.id, it.reader.owner)
  }

  claim every id: Text {
    if db.boards.has(id) and db.volunteers.has((id, user.id)) {
      any it in result { it.reader.owner == id }
    }
  }

  keys = db.volunteers.all_with_key(it => it.person, user.id).keys()
  prove every id: Text {
    if db.volunteers.has((id, user.id)) { keys.has((id, user.id)) }
  }

  keys.filter_map(((musician_id, _)) => viewer_of(db, user, musician_id))
}

// ## The team

pub type Standing = stranger | asking | volunteer | musician

// The id of the musician whose link has this code, and how the user stands with her.
pub fn invitation(db: State, user: User, code: Text) -> (Text, Standing) {
  (musician_id, _) = db.boards.find(it => it.invitation_code, code)
    else fail calls.not_found("That link doesn't work. Ask the musician for a new one.")

  if musician_id == user.id { return (musician_id, :musician) }
  key = (musician_id, user.id)
  if db.volunteers.has(key) { return (musician_id, :volunteer) }
  (musician_id, if db.requests.has(key) { :asking } else { :stranger })
}

// The ids of the musicians who have yet to answer the user.
pub fn asked_musicians(db: State, user: User) -> List<Text> {
  db.requests.all_with_key(it => it.person, user.id).keys().map(key => key.0)
}

pub fn Viewer.volunteer_ids(self, db: State) -> List<Text> {
  db.volunteers.all().under(@musician_id()).keys().map(key => key.1)
}

// Only the musician is told that one of her volunteers can't sign in.
pub fn Viewer.knows_is_disabled(self, db: State, volunteer_id: Text) -> Bool {
  @is_musician() and db.disabled.has(volunteer_id)
}

pub fn Viewer.disabled_ids(self, db: State) -> List<Text> {
  @volunteer_ids(db).filter(id => @knows_is_disabled(db, id))
}

// Volunteers aren't told that anyone is asking.
pub fn Viewer.asking_count(self, db: State) -> Int {
  if @is_musician() { db.requests.count_under(@musician_id()) } else { 0 }
}

pub data OwnTeam {
  invitation_code: Text,
  volunteers: Map<Text, Offer>,
  disabled_ids: List<Text>,
  asking: Map<Text, Offer>,
}

// Only the musician sees her link, and what people told her when they asked.
pub fn own_team(db: State, user: User) -> OwnTeam {
  viewer = own_board(db, user)
  OwnTeam {
    invitation_code: viewer.board(db).invitation_code,
    volunteers: viewer.offers_in(db.volunteers),
    disabled_ids: viewer.disabled_ids(db),
    asking: viewer.offers_in(db.requests),
  }
}

fn Viewer.offers_in(self, table: Offers) -> Map<Text, Offer> {
  var offers = Map<Text, Offer>()
  for row in table.all().under(@musician_id()) {
    stored = row.value()
    if stored.read(@reader) is some(offer) { offers[row.key().1] = offer }
  }

  offers
}

// ## Pieces

// The board's pieces by id, oldest first.
pub fn Viewer.pieces(self, db: State) -> Map<Text, Piece> {
  claim every id: Text { result.get(id) == db.piece_on(@musician_id(), id) }
  claim every later in 0..result.size {
    every earlier in 0..later {
      result.entry_list()[earlier].key < result.entry_list()[later].key
    }
  }

  var pieces = Map<Text, Piece>()
  rows = db.pieces.all_with_key(it => it.musician, @musician_id()).to_list()
  for done, (id, stored) in rows {
    invariant pieces.size == done and every i in 0..done { pieces.entry_list()[i].key == rows[i].0 }

    if stored.read(@reader) is some(found) { pieces[id] = found }
  }

  pieces
}

pub fn Viewer.piece_count(self, db: State) -> Int {
  db.pieces.count_by(it => it.musician, @musician_id())
}

pub fn Viewer.piece_of(self, db: State, of: Passage) -> Piece {
  stored = db.pieces.get(of.piece_id) else panic("every passage is in a piece")
  copy (stored.read(@reader) else panic("a passage is on its piece's board"))
}

// A stranger is told the same as someone whose piece has gone, so they can't tell what exists.
pub const no_piece = "That piece has been removed, or isn't on a board that you can see."

pub fn piece(db: State, user: User, id: Str) -> (Viewer, Piece) {
  claim succeeds == (db.pieces.row(id) is some(it) and is_on_board(db, user, it.owner))
  claim if fails refusal { identical(refusal, calls.not_found(no_piece)) }

  stored = db.pieces.get(id) else fail calls.not_found(no_piece)
  viewer = viewer_of(db, user, stored.owner) else fail calls.not_found(no_piece)
  found: Piece = copy (stored.read(viewer.reader) else fail calls.not_found(no_piece))
  (viewer, found)
}

pub fn own_piece(db: State, user: User, id: Str) -> (Viewer, Piece) {
  (viewer, found) = piece(db, user, id)
  viewer.check_is_musician()
  (viewer, found)
}

// ## Passages

pub const no_passage =
  "That passage has been removed or split, or isn't on a board that you can see."

pub fn passage(db: State, user: User, id: Str) -> (Viewer, Passage) {
  claim succeeds == (db.owner_of_passage(id) is some(owner) and is_on_board(db, user, owner))
  claim if fails refusal { identical(refusal, calls.not_found(no_passage)) }

  musician_id = db.owner_of_passage(id) else fail calls.not_found(no_passage)
  viewer = viewer_of(db, user, musician_id) else fail calls.not_found(no_passage)
  found = db.passage(viewer, id) else fail calls.not_found(no_passage)
  (viewer, found)
}

pub fn own_passage(db: State, user: User, id: Str) -> Passage {
  (viewer, found) = passage(db, user, id)
  viewer.check_is_musician()
  found
}

// ## History

// Volunteers can make a history as long as they like, so it's only ever read a page at a time.
const events_per_page = 100

// A passage's moves and then those of its wholes, which is newest first. A cursor is the id of the
// last event on the page before, and any other text gives the first page.
pub fn Viewer.events_of(
  self,
  db: State,
  id: Str,
  passage: Passage,
  cursor: Str,
) -> store.Page<Event> {
  cursor_key = (Text(@musician_id()), Text(cursor))
  end = if db.events.has(cursor_key) { some(cursor_key) } else { none }

  // One more than a page shows whether there's another.
  var rows = List<((Text, Text), Private<Event>)>()
  for passage_id in [Text(id)] + passage.wholes.map(it => it.id) {
    walk = db.events.all_with_key(it => it.passage, passage_id).before(end).reversed()
    rows.append(walk.limit(events_per_page + 1 - rows.size).to_list())
  }

  has_more = rows.size > events_per_page
  rows.truncate(events_per_page)
  store.Page {
    items: @read_events(rows.map(row => row.1)),
    next: if has_more { rows.last().map(((key, _)) => key.1) } else { none },
  }
}

// Until a part has been handed over itself, this is its whole's.
pub fn Viewer.last_handover(self, db: State, id: Str, passage: Passage) -> Event? {
  if @own_last_handover(db, id) is some(event) { return event }
  for whole in passage.wholes {
    if @own_last_handover(db, whole.id) is some(event) { return event }
  }

  none
}

fn Viewer.own_last_handover(self, db: State, passage_id: Str) -> Event? {
  rows = db.events.all_with_key(it => it.handover, passage_id).reversed().limit(1).values()
  copy @read_events(rows).first()
}

// Newest first.
pub fn Viewer.latest_events(self, db: State, count: Size) -> List<Event> {
  proved require count <= events_per_page

  @read_events(db.events.all().under(@musician_id()).reversed().limit(count).values())
}

fn Viewer.read_events(self, rows: [Private<Event>]) -> List<Event> {
  proved require rows.size <= events_per_page

  rows.filter_map(stored => copy stored.read(@reader))
}
