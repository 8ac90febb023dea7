// What the server saves. Rows are held in memory, and each change is synced to a log on disk before
// the reply is sent. rules.stet has the rules that every change follows.
part history_rules
part move_rules
part passage_rows
part people_rules
part piece_rules
part rules
part split_rules
part valid

import time { Date }
import server/members
import server/private_rows { Private, Reader }
import server/saved_state
import server/store
import ../share/bars { Bar, Pace, Place, Span }
import ../share/calendar { Calendar, first_calendar }
import ../share/stages { Move, Stage }
import ./access { Viewer }
import ./roles { Role }
import ./workflow { Actor, Progress }

// A form shows the message that follows each `where`.
pub type UserName = Text
  where not it.is_blank() and it.char_count() <= 100, "Enter a name of up to 100 characters."

pub type Title = Text
  where not it.is_blank() and it.char_count() <= 120, "Enter a title of up to 120 characters."

pub type Composer = Text where it.char_count() <= 100, "Keep the composer to 100 characters."
pub type Note = Text where it.char_count() <= 1_000, "Keep this to 1,000 characters."

// A musician's board, which goes by her account's id. The code is in the link that she gives to
// volunteers.
pub data Board { invitation_code: Text, calendar: Calendar = first_calendar }

pub data BoardIndexes { invitation_code: store.Index<Text> }

pub BoardIndexes is store.Indexes<Text, Board> {
  fn add_keys(edit self, _id: Text, board: Board) {
    @invitation_code.add_unique(board.invitation_code)
  }
}

// What someone tells a musician when they ask to help.
pub data Offer { email: Text, message: Note }

pub data OfferIndexes { person: store.Index<Text> }

pub OfferIndexes is store.Indexes<(Text, Text), Private<Offer>> {
  fn add_keys(edit self, key: (Text, Text), _offer: Private<Offer>) { @person.add(key.1) }
}

// The key is the musician's id and then the other person's.
pub type Offers = store.Table<(Text, Text), Private<Offer>, store.InMemory, OfferIndexes>

pub data Piece {
  title: Title,
  composer: Composer,
  bar_count: Bar,
  pace: Pace,
  instructions: Note,
  is_for_later: Bool,
  place: Place,
  place_recorded_at: Moment,

  // When she last put it back in progress, after keeping it for later. Older releases didn't say.
  taken_up_at: Moment? = none,

  // Without this, a passage that was added and then removed would leave no trace.
  removed_passage_count: Int = 0,
} where place <= bar_count

pub data PieceIndexes { musician: store.Index<Text> }

pub PieceIndexes is store.Indexes<Text, Private<Piece>> {
  fn add_keys(edit self, _id: Text, piece: Private<Piece>) { @musician.add(piece.owner) }
}

pub data Passage {
  musician_id: Text,
  piece_id: Text,
  bars: Span,
  progress: Progress = Progress {},
  moved_at: Moment,  // when it came to its present stage

  // This goes up with each move, so that a screen that's out of date can be told from a fresh one.
  revision: Int = 0,

  // The passages that it was split from, latest first, apart from any that had no moves. There can
  // be hundreds, or on an older board thousands, so this is Frozen, and reading a passage doesn't
  // copy them.
  wholes: Frozen<List<Whole>> = Frozen.of([]),
}

// A passage that has been split into two parts. Its moves stay under its id, for as long as it has
// a part left.
pub data Whole { id: Text, bars: Span }

// A key in `holder` or `whole` is the musician's id, and then the volunteer's or the whole's.
pub data PassageIndexes {
  musician: store.Index<Text>,
  piece: store.Index<Text>,
  holder: store.Index<(Text, Text)>,
  whole: store.Index<(Text, Text)>,
}

pub PassageIndexes is store.Indexes<Text, Passage> {
  fn add_keys(edit self, _id: Text, passage: Passage) {
    claim every key: Text {
      @musician.has(key) == ((old @musician).has(key) or key == passage.musician_id)
        and @piece.has(key) == ((old @piece).has(key) or key == passage.piece_id)
    }

    claim every key: (Text, Text) {
      is_hers = key.0 == passage.musician_id
      @holder.has(key)
          == ((old @holder).has(key) or (is_hers and passage.progress.holder_id() == key.1))
        and @whole.has(key)
          == ((old @whole).has(key) or (is_hers and any it in passage.wholes { it.id == key.1 }))
    }

    @musician.add(passage.musician_id)
    @piece.add(passage.piece_id)
    if passage.progress.holder_id() is some(id) { @holder.add((passage.musician_id, id)) }
    for whole in passage.wholes { @whole.add((passage.musician_id, whole.id)) }
  }
}

// A move that someone made. Its note may say where the braille of a copyrighted score is kept.
pub data Event {
  passage_id: Text,
  actor_id: Text,
  move: Move,
  note: Note,
  at: Moment,
  promise: Date? = none,  // the date that was promised, if the move is a promise
}

// Both go by the passage's id, and `handover` has only the moves that passed it on.
pub data EventIndexes { passage: store.Index<Text>, handover: store.Index<Text> }

pub EventIndexes is store.Indexes<(Text, Text), Private<Event>> {
  fn add_keys(edit self, _key: (Text, Text), stored: Private<Event>) {
    event = stored.read_for_index(@passage)
    @passage.add(event.passage_id)
    if not event.move.is_claim() and event.move is not :promise | :release {
      @handover.add(event.passage_id)
    }
  }
}

pub data AlarmIndexes { rings: store.Due }

pub AlarmIndexes is store.Indexes<(Text, Text), Moment> {
  fn add_keys(edit self, _key: (Text, Text), at: Moment) { @rings.add(at) }
}

// The owner of every private row is the musician whose board it's on.
pub type State {
  // By user id. Show these to others, and not email addresses.
  pub names: store.Table<Text, UserName> = store.Table(),
  pub wants_mail: store.Table<Text, Bool> = store.Table(),  // by user id, for those who have chosen

  // The ids of the accounts that are disabled. It's a copy, which people.stet keeps, since a query
  // that follows the State's changes can't read the accounts.
  pub disabled: store.Table<Text, ()> = store.Table(),
  pub boards: store.Table<Text, Board, store.InMemory, BoardIndexes> = store.Table(),
  pub requests: Offers = store.Table(),    // those that she hasn't answered
  pub volunteers: Offers = store.Table(),  // those that she has accepted
  pub pieces: store.Table<Text, Private<Piece>, store.InMemory, PieceIndexes> = store.Table(),

  // This isn't `pub`, so that it takes a Viewer to read one (passage_rows.stet).
  passages: store.Table<Text, Passage, store.InMemory, PassageIndexes> = store.Table(),

  // The key is the musician's id and then the event's, so a board's events are in order.
  pub events: store.Table<(Text, Text), Private<Event>, store.InMemory, EventIndexes> =
    store.Table(),

  // When each promise will pass, until that has been mailed (promises.stet). The key is the
  // musician's id and then the passage's.
  pub alarms: store.Table<(Text, Text), Moment, store.InMemory, AlarmIndexes> = store.Table(),
}

pub State is store.Tables

// Gives none for someone who isn't on this musician's board.
pub fn State.actor_on(self, musician_id: Text, id: Text) -> Actor? {
  if id == musician_id { return Actor { id, kind: :musician } }
  if @volunteers.has((musician_id, id)) { Actor { id, kind: :volunteer } } else { none }
}

pub const database = saved_state.Database<State>.new()

// Users sign in with an email address that they've shown is theirs. Their session is in a cookie.
pub const store_options: saved_state.Options = saved_state.Options {
  members: members.Options {
    token_transport: :cookie,
    names: :confirmed_emails,
    // So that an admin who leaves can be removed by another. Any admin can then demote or disable
    // the rest, so say that in your README.
    top_role: Role.admin.rank(),
  },
}
