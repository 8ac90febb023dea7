// What the server saves, and the rules that it follows. Rows are held in memory, and each change is
// synced to a log on disk before the reply is sent.
import server/members
import server/private_rows { Private, Reader }
import server/saved_state
import server/store
import ../share/bars { Bar, Pace, Place, Span }
import ./roles { Role }
import ./workflow { Actor, Progress }

// A form shows the message that follows each `where`.
pub type UserName = Text
  where not it.is_blank() and it.char_count() <= 100, "Enter a name of up to 100 characters."

pub type Title = Text
  where not it.is_blank() and it.char_count() <= 120, "Enter a title of up to 120 characters."

pub type Composer = Text where it.char_count() <= 100, "Keep the composer to 100 characters."
pub type Note = Text where it.char_count() <= 1_000, "Keep this to 1,000 characters."

// A musician's board, which goes by her account's id. The code is in the link that she gives to
// volunteers.
pub data Board { invitation_code: Text }

pub data BoardIndexes { invitation_code: store.Index<Text> }

pub BoardIndexes is store.Indexes<Text, Board> {
  fn add_keys(edit self, _id: Text, board: Board) {
    @invitation_code.add_unique(board.invitation_code)
  }
}

// What someone tells a musician when they ask to help.
pub data Offer { email: Text, message: Note }

pub data OfferIndexes { person: store.Index<Text> }

pub OfferIndexes is store.Indexes<(Text, Text), Private<Offer>> {
  fn add_keys(edit self, key: (Text, Text), _offer: Private<Offer>) { @person.add(key.1) }
}

// The key is the musician's id and then the other person's.
pub type Offers = store.Table<(Text, Text), Private<Offer>, store.InMemory, OfferIndexes>

pub data Piece {
  title: Title,
  composer: Composer,
  bar_count: Bar,
  pace: Pace,
  instructions: Note,
  is_for_later: Bool,
  place: Place,
  place_recorded_at: Moment,
} where place <= bar_count

pub data PieceIndexes { musician: store.Index<Text> }

pub PieceIndexes is store.Indexes<Text, Private<Piece>> {
  fn add_keys(edit self, _id: Text, piece: Private<Piece>) { @musician.add(piece.owner) }
}

pub data Passage {
  musician_id: Text,
  piece_id: Text,
  bars: Span,
  progress: Progress = Progress {},
  moved_at: Moment,  // when it came to its present stage

  // This goes up with each move, so that a screen that's out of date can be told from a fresh one.
  revision: Int = 0,
}

pub data PassageIndexes { piece: store.Index<Text> }

pub PassageIndexes is store.Indexes<Text, Passage> {
  fn add_keys(edit self, _id: Text, passage: Passage) { @piece.add(passage.piece_id) }
}

// The owner of every private row is the musician whose board it's on.
pub type State {
  // By user id. Show these to others, and not email addresses.
  pub names: store.Table<Text, UserName> = store.Table(),
  pub boards: store.Table<Text, Board, store.InMemory, BoardIndexes> = store.Table(),
  pub requests: Offers = store.Table(),    // those that she hasn't answered
  pub volunteers: Offers = store.Table(),  // those that she has accepted
  pub pieces: store.Table<Text, Private<Piece>, store.InMemory, PieceIndexes> = store.Table(),
  pub passages: store.Table<Text, Passage, store.InMemory, PassageIndexes> = store.Table(),
}

pub State is store.Tables

// Gives none for someone who has no part on this musician's board.
pub fn State.actor_on(self, musician_id: Text, id: Text) -> Actor? {
  if id == musician_id { return Actor { id, part: :musician } }
  if @volunteers.has((musician_id, id)) { Actor { id, part: :volunteer } } else { none }
}

// A piece's passages, by id.
pub fn State.passages_of(self, piece_id: Str) -> Map<Text, Passage> {
  @passages.all_with_key(it => it.piece, piece_id).to_map()
}

pub const database = saved_state.Database<State>.new()

// Users sign in with an email address that they've shown is theirs. Their session is in a cookie.
pub const store_options: saved_state.Options = saved_state.Options {
  members: members.Options {
    token_transport: :cookie,
    names: :confirmed_emails,
    // So that an admin who leaves can be removed by another. Any admin can then demote or disable
    // the rest, so say that in your README.
    top_role: Role.admin.rank(),
  },
}

pub State is saved_state.Stored {
  keeps_members = true
  keeps_jobs = true
  staff_role = Role.staff.rank()  // The lowest rank for an export that takes `Staff`.

  // This runs after every change, whichever mutation, job or sign-up made it. If a rule is broken,
  // nothing is saved. Those with `proved require` are also proved for every mutation.
  fn rules(before: State, after: State, edit tx: saved_state.Tx) {
    State { names, boards, requests, volunteers, pieces, passages } = after

    only_own_name = names.all_changes(before.names, (member_id, _, _) => member_id == tx.user_id)
    tx.guard_rule(
      "only staff can set someone else's name",
      only_own_name or tx.role >= Role.staff.rank(),
    )

    only_own_board = boards.all_changes(before.boards, (id, _, _) => id == tx.user_id)
    kept_boards = tx.keeps_rule("only she can start or change her board", only_own_board)
    proved require kept_boards

    ask_for_themselves = requests.all_changes(before.requests, (key, _, now) => {
      (musician_id, person_id) = key
      tx.user_id == (if now is none { musician_id } else { person_id })
    })

    kept_requests =
      tx.keeps_rule("people ask for themselves, and only she answers", ask_for_themselves)
    proved require kept_requests

    are_let_in = volunteers.all_changes(before.volunteers, (key, _, now) => {
      (musician_id, person_id) = key
      if now is none { return tx.user_id == musician_id or tx.user_id == person_id }
      tx.user_id == musician_id and before.requests.has(key)
    })

    kept_team =
      tx.keeps_rule("she chooses her volunteers from those who ask, and they may leave", are_let_in)
    proved require kept_team

    only_own_pieces = pieces.all_old_rows(before.pieces, piece => piece.owner == tx.user_id)
      and pieces.all_new_values(before.pieces, piece => piece.owner, id => id == tx.user_id)
    kept_pieces = tx.keeps_rule("only she can change her pieces, pace or place", only_own_pieces)
    proved require kept_pieces

    only_own_passages = passages.all_changes(before.passages, (_, was, now) => match (was, now) {
      (some(a), some(b)) =>
        a.musician_id == b.musician_id and a.piece_id == b.piece_id and a.bars == b.bars
      (some(passage), none) | (none, some(passage)) => passage.musician_id == tx.user_id
      (none, none) => true
    })

    tx.guard_rule(
      "only she adds or removes her passages, and their bars never change",
      only_own_passages,
    )

    claims_stay = passages.all_changes(before.passages, (_, was, now) => {
      now is not none or was?.progress.stage.is_claimed() != true
    })

    kept_claims = tx.keeps_rule("a passage that someone holds can't be removed", claims_stay)
    proved require kept_claims
  }

  // These are about how rows agree with one another, and a new release tests them on every row.
  fn invariants(before: State, after: State, edit checks: saved_state.Checks) {
    State { pieces, passages, .. } = after

    // This can be broken by saving a passage, or by shortening or removing its piece.
    saved_ones_fit = passages.all_changes(before.passages, (_, _, now) => {
      passage = now else return true
      after.has_room_for(passage, private_rows.read_as(passage.musician_id))
    })

    others_still_fit = pieces.all_changes(before.pieces, (id, _, _) => {
      after.passages_of(id).all((_, passage) => {
        after.has_room_for(passage, private_rows.read_as(passage.musician_id))
      })
    })

    checks.guard_rule(
      "a passage lies within one of its musician's pieces",
      saved_ones_fit and others_still_fit,
    )

    // The one passage that it overlaps is itself.
    are_apart = passages.all_new_values(
      before.passages,
      passage => (passage.piece_id, passage.bars),
      ((piece_id, bars)) => after.passages_of(piece_id)
          .count((_, other) => other.bars.overlaps(bars))
        == 1,
    )
    checks.guard_rule("no bar is in two passages", are_apart)
  }
}

fn State.has_room_for(self, passage: Passage, reader: Reader) -> Bool {
  stored = @pieces.get(passage.piece_id) else return false
  stored.read(reader) is some(piece) and passage.bars.last <= piece.bar_count
}
