// What the server saves, and the rules that it follows. Rows are held in memory, and each change is
// synced to a log on disk before the reply is sent.
import server/members
import server/private_rows { Private }
import server/saved_state
import server/store
import ../share/bars { Bar, Pace, Place }
import ./roles { Role }

// A form shows the message that follows each `where`.
pub type UserName = Text
  where not it.is_blank() and it.char_count() <= 100, "Enter a name of up to 100 characters."

pub type Title = Text
  where not it.is_blank() and it.char_count() <= 120, "Enter a title of up to 120 characters."

pub type Composer = Text where it.char_count() <= 100, "Keep the composer to 100 characters."
pub type Note = Text where it.char_count() <= 1_000, "Keep this to 1,000 characters."

// A musician's board, which goes by her account's id. The code is in the link that she gives to
// volunteers.
pub data Board { invitation_code: Text }

pub data Piece {
  title: Title,
  composer: Composer,
  bar_count: Bar,
  pace: Pace,
  instructions: Note,
  is_for_later: Bool,
  place: Place,
  place_recorded_at: Moment,
} where place <= bar_count

pub data PieceIndexes { musician: store.Index<Text> }

pub PieceIndexes is store.Indexes<Text, Private<Piece>> {
  fn add_keys(edit self, _id: Text, piece: Private<Piece>) { @musician.add(piece.owner) }
}

// The owner of every private row is the musician whose board it's on.
pub type State {
  // By user id. Show these to others, and not email addresses.
  pub names: store.Table<Text, UserName> = store.Table(),
  pub boards: store.Table<Text, Board> = store.Table(),
  pub pieces: store.Table<Text, Private<Piece>, store.InMemory, PieceIndexes> = store.Table(),
}

pub State is store.Tables

pub const database = saved_state.Database<State>.new()

// Users sign in with an email address that they've shown is theirs. Their session is in a cookie.
pub const store_options: saved_state.Options = saved_state.Options {
  members: members.Options {
    token_transport: :cookie,
    names: :confirmed_emails,
    // So that an admin who leaves can be removed by another. Any admin can then demote or disable
    // the rest, so say that in your README.
    top_role: Role.admin.rank(),
  },
}

pub State is saved_state.Stored {
  keeps_members = true
  keeps_jobs = true
  staff_role = Role.staff.rank()  // The lowest rank for an export that takes `Staff`.

  // This runs after every change, whichever mutation, job or sign-up made it. If a rule is broken,
  // nothing is saved. Those with `proved require` are also proved for every mutation.
  fn rules(before: State, after: State, edit tx: saved_state.Tx) {
    State { names, boards, pieces } = after

    only_own_name = names.all_changes(before.names, (member_id, _, _) => member_id == tx.user_id)
    tx.guard_rule(
      "only staff can set someone else's name",
      only_own_name or tx.role >= Role.staff.rank(),
    )

    only_own_board = boards.all_changes(before.boards, (id, _, _) => id == tx.user_id)
    kept_boards = tx.keeps_rule("only she can start or change her board", only_own_board)
    proved require kept_boards

    only_own_pieces = pieces.all_old_rows(before.pieces, piece => piece.owner == tx.user_id)
      and pieces.all_new_values(before.pieces, piece => piece.owner, id => id == tx.user_id)
    kept_pieces = tx.keeps_rule("only she can change her pieces, pace or place", only_own_pieces)
    proved require kept_pieces
  }
}
