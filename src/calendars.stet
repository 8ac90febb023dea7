// A musician's calendar, and the dates in her time zone.
import calls { Edit }
import tzdata
import server/backend { User }
import ../share/calendar { Calendar }
import ./access
import ./state { Board, State }

pub data Choices { calendar: Calendar, zones: List<Text> }

export query mine(user: User, db: State) -> Choices {
  Choices { calendar: access.own_board(db, user).board(db).calendar, zones: tzdata.names() }
}

export mutation update(user: User, edit db: State, change: Edit<Calendar>) -> Calendar {
  board = access.own_board(db, user).board(db)
  calendar = change.over(board.calendar)
  if tzdata.load(calendar.zone) is none {
    fail calls.invalid("Choose a time zone from the list, such as Europe/London.", field: "zone")
  }

  db.boards.put(user.id, Board { ..board, calendar })
  calendar
}
