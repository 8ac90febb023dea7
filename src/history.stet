// The record of the moves on each passage, with the notes that people left.
import time { Date }
import server/backend { Tx }
import server/private_rows { Private }
import ../share/stages { Move }
import ./account
import ./state { Event, Note, State }

pub data Entry { who: Text, move: Move, note: Text, at: Moment, promise: Date? }

pub fn Entry.of(db: State, event: Event) -> Entry {
  Event { actor_id, move, note, at, promise, .. } = event
  Entry { who: account.name_of(db, actor_id), move, note, at, promise }
}

pub fn record(
  edit db: State,
  edit tx: Tx,
  musician_id: Text,
  passage_id: Text,
  move: Move,
  note: Note,
  promise: Date?,
) {
  claim any key: (Text, Text) {
    key.0 == musician_id
      and (old db).events.row(key) is none
      and db.events.differs_only_at(old db.events, key)
      and db.events.row(key)?.owner == musician_id
      and db.event(key)
        == Event { passage_id, actor_id: tx.user_id, move, note, at: tx.now, promise }
  }

  claim tx.user_id == old tx.user_id and tx.now == old tx.now

  event = Event { passage_id, actor_id: tx.user_id, move, note, at: tx.now, promise }
  db.events.insert((musician_id, tx.new_id()), Private(musician_id, event))
}

pub fn erase(edit db: State, passage_id: Str) {
  claim every key: (Text, Text) {
    if (old db).event(key)?.passage_id == passage_id { db.events.row(key) is none }
  }

  claim every key: (Text, Text) {
    (old db).event(key)?.passage_id == passage_id
      or identical(db.events.row(key), (old db).events.row(key))
  }

  for key in db.events.all_with_key(it => it.passage, passage_id).keys() { db.events.remove(key) }
}
