// The record of the moves on each passage, with the notes that people left.
import time { Date }
import server/backend { Tx }
import server/private_rows { Private }
import ../share/bars { Span }
import ../share/stages { Move }
import ./account
import ./state { Event, Note, Passage, State }

// A move from before a split has the bars of the `whole` that it was made on.
pub data Entry { who: Text, move: Move, note: Text, at: Moment, promise: Date?, whole: Span? }

// The event is one from this passage's history.
pub fn Entry.of(db: State, event: Event, passage: Passage) -> Entry {
  Event { passage_id, actor_id, move, note, at, promise } = event
  whole = passage.wholes.first_where(it => it.id == passage_id)?.bars
  Entry { who: account.name_of(db, actor_id), move, note, at, promise, whole }
}

pub fn record(
  edit db: State,
  edit tx: Tx,
  musician_id: Text,
  passage_id: Text,
  move: Move,
  note: Note,
  promise: Date?,
) {
  claim any key: (Text, Text) {
    key.0 == musician_id
      and (old db).events.row(key) is none
      and db.events.differs_only_at(old db.events, key)
      and db.events.row(key)?.owner == musician_id
      and db.event(key)
        == Event { passage_id, actor_id: tx.user_id, move, note, at: tx.now, promise }
  }

  claim tx.user_id == old tx.user_id and tx.now == old tx.now

  event = Event { passage_id, actor_id: tx.user_id, move, note, at: tx.now, promise }
  db.events.insert((musician_id, tx.new_id()), Private(musician_id, event))
}

pub fn has_moves(db: State, passage_id: Text) -> Bool {
  claim every key: (Text, Text) {
    if db.event(key)?.passage_id == passage_id { result }
  }

  db.events.count_by(it => it.passage, passage_id) > 0
}

// Erases a passage's moves, unless it or any part of it is still on the board.
pub fn erase_if_unused(edit db: State, musician_id: Text, passage_id: Text) {
  claim every key: (Text, Text) {
    if key.0 == musician_id
        and (old db).event(key)?.passage_id == passage_id
        and not db.has_any_of(musician_id, passage_id) {
      db.events.row(key) is none
    } else {
      identical(db.events.row(key), (old db).events.row(key))
    }
  }

  if db.has_passage_or_part(musician_id, passage_id) { return }
  keys = db.events.all_with_key(it => it.passage, passage_id).keys()
  for done, key in keys {
    invariant every other: (Text, Text) {
      if other.0 == musician_id and keys[..done].has(other) {
        db.events.row(other) is none
      } else {
        identical(db.events.row(other), (old db).events.row(other))
      }
    }

    if key.0 == musician_id { db.events.remove(key) }
  }
}
