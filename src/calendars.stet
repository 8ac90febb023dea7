// A musician's calendar, and the dates in her time zone.
import calls { Edit }
import time { Date }
import tzdata
import zone { Zone }
import server/backend { Now, Tx, User }
import ../share/calendar { Calendar, Today }
import ./access { Viewer }
import ./promises
import ./state { Board, State }

pub data Choices { calendar: Calendar, zones: List<Text> }

export query mine(user: User, db: State) -> Choices {
  Choices { calendar: access.own_board(db, user).board(db).calendar, zones: tzdata.names() }
}

export mutation update(
  user: User,
  edit db: State,
  edit tx: Tx,
  change: Edit<Calendar>,
) -> Calendar {
  // It saves what she gave, and no calendar adds to her material or moves her place.
  claim if succeeds { db.boards.row(user.id)?.calendar == result }
  claim identical(db.pieces, (old db).pieces)
  claim every id: Text { identical(db.saved_passage(id), (old db).saved_passage(id)) }

  viewer = access.own_board(db, user)
  board = viewer.board(db)
  calendar = change.over(board.calendar)
  if tzdata.load(calendar.zone) is none {
    fail calls.invalid("Choose a time zone from the list, such as Europe/London.", field: "zone")
  }

  db.boards.put(user.id, Board { ..board, calendar })
  if calendar.zone != board.calendar.zone { promises.follow_zone(edit db, viewer, tx.now) }
  calendar
}

// By musician, for each board that the user can see. An open screen runs a query that takes `now`
// every two seconds, so this is the only one that does, and it reads no pieces or passages.
export query todays(user: User, db: State, now: Now) -> Map<Text, Today> {
  claim succeeds and every id, it in result {
    access.is_on_board(db, user, id)
      and it.date == date_on(db, id, now)
      and it.calendar == db.boards.row(id)?.calendar
  }

  claim succeeds and every id: Text {
    if access.is_on_board(db, user, id) { result.has(id) }
  }

  var viewers = access.helped_boards(db, user)
  if access.viewer_of(db, user, user.id) is some(own) { viewers.push(own) }
  var found = Map<Text, Today>()
  for viewer in viewers { found[viewer.musician_id()] = today_on(db, viewer, now) }
  found
}

pub fn today_on(db: State, viewer: Viewer, now: Moment) -> Today {
  claim result.date == date_on(db, viewer.musician_id(), now)
  claim result.calendar == db.boards.row(viewer.musician_id())?.calendar

  Today { date: zone_of(db, viewer).to_local(now).date, calendar: viewer.board(db).calendar }
}

pub fn zone_of(db: State, viewer: Viewer) -> Zone {
  tzdata.load(viewer.board(db).calendar.zone) else panic("only a known zone is saved")
}

// The date at this moment in a musician's zone, for claims.
pub spec fn date_on(db: State, musician_id: Text, at: Moment) -> Date? {
  board = try db.boards.row(musician_id)
  tzdata.load(board.calendar.zone)?.to_local(at).date
}
