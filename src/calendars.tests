import calls { Edit }
import test_tabs { css, role }
import server/scenarios { TestClient }
import ../share/calendar { first_calendar, Weekday }
import ./account { signed_in }
import ./boards { musician }
import ./main { play }
import ./team
import ./work { set_up }

with scenarios

pub const weekdays: List<Weekday> = [:monday, :tuesday, :wednesday, :thursday, :friday]

fn calendar_of(owner: TestClient) -> Calendar { owner.send(Server.calendars.mine()).calendar }

pub fn set_calendar(owner: TestClient, calendar: Calendar) {
  _ = owner.send(Server.calendars.update(Edit.of(calendar_of(owner), calendar)))
}

pub fn set_zone(owner: TestClient, zone: Str) {
  set_calendar(owner, Calendar { ..calendar_of(owner), zone })
}

test "she sets her calendar, and keeps it when she replaces her link" with test_tabs {
  play(() => {
    clara = musician("Clara")
    tab = clara.open_tab("/")
    tab.click("Calendar")
    expect tab.value("Time zone") == "UTC"
    expect Weekday.all.all(day => tab.is_checked(day.title))
    expect tab.value("Calendar days allowed for proofreading") == "2"

    tab.type("Time zone", "new york")
    tab.click(role(:option, "America/New_York"))
    for day in ["Saturday", "Sunday"] { tab.click(day) }
    tab.type("Calendar days allowed for proofreading", "14")
    tab.click("Save")
    clara.send(Server.team.replace_link())
    expect calendar_of(clara)
      == Calendar { zone: "America/New_York", practice_days: weekdays, allowance: 14 }
  })
}

test "her form refuses an unknown zone, no practice days and an allowance of 15" with test_tabs {
  play(() => {
    clara = musician("Clara")
    tab = clara.open_tab("/calendar")
    problem = match each("zone", "days", "allowance") {
      "zone" => {
        tab.type("Time zone", "Mars/Olympus")
        "Choose a time zone from the list, such as Europe/London."
      }
      "days" => {
        for day in Weekday.all { tab.click(day.title) }
        "Choose at least one practice day."
      }
      else => {
        tab.type("Calendar days allowed for proofreading", "15")
        "Enter a number of days from 0 to 14."
      }
    }

    tab.click("Save")
    expect tab.texts(css(".field-error")) == [problem]
    expect calendar_of(clara) == first_calendar
  })
}

test "the server refuses those too, whatever the page does" {
  play(() => {
    clara = musician("Clara")
    change = Edit.of(first_calendar, Calendar {
      zone: "Asia/Tokyo",
      practice_days: [:friday],
      allowance: 9,
    })

    fair = clara.new_call(Server.calendars.update(change))
    for (good, bad) in [
      ("Asia/Tokyo", "Mars/Olympus"),
      ("Asia/Tokyo", ""),
      (`["friday"]`, "[]"),
      (":9", ":15"),
      (":9", ":-1"),
    ] {
      expect 400 <= clara.post(fair.path, fair.body.replace(good, bad)).status() < 500
    }

    expect calendar_of(clara) == first_calendar
    expect fair.send().status() == 200
  })
}

test "neither a volunteer nor an admin can change her calendar" {
  play(() => {
    cast = set_up()
    change = Edit.of(first_calendar, Calendar { ..first_calendar, zone: "Pacific/Auckland" })
    for person in [cast.ann, signed_in("admin")] {
      expect person.send(Server.calendars.update(change)) fails e and e.kind is :forbidden
      person.send(Server.boards.start())
      _ = person.send(Server.calendars.update(change))
    }

    expect calendar_of(cast.clara) == first_calendar
  })
}
