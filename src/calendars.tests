import calls { Edit }
import test_tabs { css, open_blank_tab, role }
import server/scenarios { kill, start, wait }
import ../share/calendar { first_calendar, january, Weekday }
import ./boards
import ./helpers {
  add_piece, arrival, calendar_of, Cast, due_dates, enlist, forecast, go_to, musician, running_late,
  set_calendar, set_up, set_up_friday, set_zone, sign_in_by_form, signed_in, weekdays,
}
import ./main { play }
import ./pieces { Details }
import ./team

with scenarios

test "she sets her calendar, and keeps it when she replaces her link" with test_tabs {
  play(() => {
    clara = musician("Clara")
    tab = clara.open_tab("/")
    tab.click("Calendar")
    expect tab.value("Time zone") == "UTC"
    expect Weekday.all.all(day => tab.is_checked(day.title))
    expect tab.value("Calendar days allowed for proofreading") == "2"

    tab.type("Time zone", "new york")
    tab.click(role(:option, "America/New_York"))
    for day in ["Saturday", "Sunday"] { tab.click(day) }
    tab.type("Calendar days allowed for proofreading", "14")
    tab.click("Save")
    clara.send(Server.team.replace_link())
    expect calendar_of(clara)
      == Calendar { zone: "America/New_York", practice_days: weekdays, allowance: 14 }
  })
}

test "her form refuses an unknown zone, no practice days and an allowance of 15" with test_tabs {
  play(() => {
    clara = musician("Clara")
    tab = clara.open_tab("/calendar")
    problem = match each("zone", "days", "allowance") {
      "zone" => {
        tab.type("Time zone", "Mars/Olympus")
        "Choose a time zone from the list, such as Europe/London."
      }
      "days" => {
        for day in Weekday.all { tab.click(day.title) }
        "Choose at least one practice day."
      }
      else => {
        tab.type("Calendar days allowed for proofreading", "15")
        "Enter a number of days from 0 to 14."
      }
    }

    tab.click("Save")
    expect tab.texts(css(".field-error")) == [problem]
    expect calendar_of(clara) == first_calendar
  })
}

test "the server refuses those too, whatever the page does" {
  play(() => {
    clara = musician("Clara")
    change = Edit.of(first_calendar, Calendar {
      zone: "Asia/Tokyo",
      practice_days: [:friday],
      allowance: 9,
    })

    fair = clara.new_call(Server.calendars.update(change))
    for (good, bad) in [
      ("Asia/Tokyo", "Mars/Olympus"),
      ("Asia/Tokyo", ""),
      (`["friday"]`, "[]"),
      (":9", ":15"),
      (":9", ":-1"),
    ] {
      expect 400 <= clara.post(fair.path, fair.body.replace(good, bad)).status() < 500
    }

    expect calendar_of(clara) == first_calendar
    expect fair.send().status() == 200
  })
}

test "neither a volunteer nor an admin can change her calendar" {
  play(() => {
    cast = set_up()
    change = Edit.of(first_calendar, Calendar { ..first_calendar, zone: "Pacific/Auckland" })
    for person in [cast.ann, signed_in("admin")] {
      expect person.send(Server.calendars.update(change)) fails e and e.kind is :forbidden
      person.send(Server.boards.start())
      _ = person.send(Server.calendars.update(change))
    }

    expect calendar_of(cast.musician) == first_calendar
  })
}

// ## Due dates

test "due dates follow her pace and her practice days, and her headline doesn't" with test_tabs {
  play(() => {
    cast = set_up_friday()
    (tab, board) = (cast.ann.open_tab("/pieces/{cast.piece_id}"), cast.musician.open_tab("/"))
    headline = "You have 2 days of material left in Nocturne"
    expect due_dates(tab)[..2]
      == ["Transcription due Friday 8 January", "Transcription due Sunday 10 January"]
    expect board.is_visible(headline)

    cast.edit_piece(it => Details { ..it, pace: 3 })
    expect due_dates(tab)[..2]
      == ["Transcription due Friday 8 January", "Transcription due Monday 11 January"]
    expect board.is_visible(headline)

    cast.edit_piece(it => Details { ..it, pace: 4 })
    set_calendar(cast.musician, Calendar { ..first_calendar, practice_days: weekdays })
    expect due_dates(tab)[..3] == [
      "Transcription due Sunday 10 January",
      "Transcription due Tuesday 12 January",
      "Transcription due Saturday 16 January",
    ]
    expect board.is_visible(headline)
  })
}

test "later passages wait for her next bar, and an open screen follows the date" with test_tabs {
  play(() => {
    go_to(january(8))
    cast = set_up()
    go_to(january(15))
    tab = cast.musician.open_tab("/pieces/{cast.piece_id}")
    expect due_dates(tab)[..3] == [
      "Transcription was due Wednesday 6 January",
      "Transcription due Friday 15 January",
      "Transcription due Sunday 17 January",
    ]

    go_to(january(16))
    expect due_dates(tab)[2] == "Transcription due Monday 18 January"
    cast.finish(1)
    expect due_dates(tab)[..2]
      == ["Transcription due Saturday 16 January", "Transcription due Monday 18 January"]
    go_to(january(17))
    expect due_dates(tab)[..2]
      == ["Transcription was due Saturday 16 January", "Transcription due Monday 18 January"]

    // Her recording is now the later of the two.
    cast.record_place(0)
    expect due_dates(tab)[1] == "Transcription due Tuesday 19 January"
    tab.click("Bars 17 to 24")
    expect tab.texts(css(".dated-need")) == ["Transcription due Tuesday 19 January"]
  })
}

test "she can't begin at a bar that's in no passage, or that she has reported" with test_tabs {
  play(() => {
    cast = set_up_friday()
    if each(true, false) {
      cast.musician.send(cast.call(:reopen, 1, note: "A beat is missing."))
    } else {
      cast.remove_passage(1)
    }

    go_to(january(15))
    tab = cast.bo.open_tab("/passages/{cast.passage(9).id}")
    expect tab.texts(css(".need")) == ["Transcription due Friday 15 January"]
  })
}

test "a piece's dates count from when she took it up, and no other edit restarts them"
    with test_tabs {
  play(() => {
    cast = set_up_friday()
    cast.edit_piece(it => Details { ..it, is_for_later: true })
    go_to(january(28))
    tab = cast.musician.open_tab("/pieces/{cast.piece_id}/edit")
    tab.click("I'm keeping this piece for later")
    tab.click("Save")
    expect due_dates(tab)[0] == "Transcription due Thursday 28 January"
    tab.click("My board")
    expect arrival(tab) == "You'll reach it on Sunday 31 January. Nobody has promised a date."
    expect running_late(tab) == []

    // Taking it up didn't record her place.
    anns = cast.ann.open_tab("/pieces/{cast.piece_id}")
    expect anns.attribute(css(".recorded time"), "datetime")?.starts_with("2027-01-08") == true

    go_to(january(29))
    cast.edit_piece(it => Details { ..it, title: "Notturno" })
    kill()
    start([])
    tab.reload()
    expect arrival(tab) == "You'll reach it on Sunday 31 January. Nobody has promised a date."

    // Her recording is now the later of the two.
    cast.record_place(0)
    expect arrival(tab) == "You'll reach it on Monday 1 February. Nobody has promised a date."
  })
}

test "lengthening a piece that she had learned doesn't restart its dates" with test_tabs {
  play(() => {
    cast = set_up_friday()
    cast.record_place(34)
    go_to(january(20))
    cast.edit_piece(it => Details { ..it, bar_count: 42 })
    cast.add_passages(35, 42)
    tab = cast.musician.open_tab("/")
    expect forecast(tab)[0] == "You have no material left in Nocturne"
    expect arrival(tab) == "You needed it on Saturday 9 January. Nobody has promised a date."
    expect running_late(tab) == ["Bars 35 to 42 of Nocturne"]
    expect tab.texts(css(".running-late small"))
      == ["Transcription was due Wednesday 6 January. Nobody has promised a date."]
  })
}

test "the date turns at her midnight, whatever zone the reader is in" with test_tabs {
  play(() => {
    go_to(january(8), hour: 2)  // It's Thursday evening in New York.
    cast = set_up()
    cast.finish(1)
    set_zone(cast.musician, "America/New_York")
    tab = open_blank_tab()
    tab.set_time_zone("Asia/Tokyo")
    tab.visit("/pieces/{cast.piece_id}")
    sign_in_by_form(tab, "Ann", "a-password")
    wait(2h + 58m)
    expect due_dates(tab)[0] == "Transcription due Thursday 7 January"
    wait(2m)
    expect due_dates(tab)[0] == "Transcription was due Thursday 7 January"
  })
}

test "a volunteer's lists go by due date, and then by need" with test_tabs {
  play(() => {
    go_to(january(4))
    (dora, cast) = (musician("Dora"), set_up())
    for person in [cast.ann, cast.bo] { _ = enlist(dora, person) }
    study = Cast { ..cast, musician: dora }.with_piece("Study", 20, pace: 2, in_passages_of: 10)
    study.finish(1)

    go_to(january(8))
    cast.record_place(0)
    cast.finish(1)
    cast.bo.send(cast.call(:claim_transcription, 9))
    cast.bo.send(cast.call(:deliver_transcription, 9))
    tab = cast.ann.open_tab("/")
    listed: List<Text> = [
      "Bars 11 to 20 of Study",
      "Transcription was due Thursday 7 January",
      "Bars 9 to 16 of Nocturne",
      "Proofreading due Sunday 10 January",
      "Bars 17 to 24 of Nocturne",
      "Transcription due Sunday 10 January",
    ]
    expect tab.texts(css("tbody a, tbody .need"))[..6] == listed

    cast.ann.send(cast.call(:claim_transcription, 17))
    cast.ann.send(cast.call(:claim_proofreading, 9))
    cast.ann.send(study.call(:claim_transcription, 11))
    wait(3s)
    expect tab.texts(css(".held h3, .held .need")) == listed
  })
}

test "each board in a volunteer's list goes by its own calendar and date" with test_tabs {
  play(() => {
    (cast, dora) = (set_up_friday(), musician("Dora"))
    _ = enlist(dora, cast.ann)
    set_calendar(dora, Calendar { ..first_calendar, zone: "Pacific/Auckland", allowance: 1 })
    _ = add_piece(dora, "Study", 8, pace: 2, in_passages_of: 8)
    expect cast.ann.open_tab("/").texts(css("tbody a, tbody .need"))[..4] == [
      "Bars 1 to 8 of Study", "Transcription was due Friday 8 January",
      "Bars 9 to 16 of Nocturne", "Transcription due Friday 8 January",
    ]
  })
}

test "on a phone, a due date wraps and stays clear of what's beside it" with test_tabs {
  play(() => {
    cast = set_up_friday()
    cast.ann.send(cast.call(:claim_transcription, 9))
    tab = cast.musician.open_tab("/pieces/{cast.piece_id}")
    tab.resize(390, 800)
    badge = tab.bounding_boxes(css(".passage .need"))[0]
    expect badge.x + badge.width <= tab.bounding_box("Release: bars 9 to 16 of Nocturne").x

    work = cast.bo.open_tab("/")
    work.resize(390, 800)
    in_card = work.bounding_boxes(css("tbody .need"))[0]
    expect work.bounding_boxes(css("tbody td:nth-child(3)")).all(it => not it.overlaps(in_card))
  })
}

test "at 320 pixels, the longest due date can be read, and nothing scrolls sideways"
    with test_tabs {
  set_time_limit(2m)
  play(() => {
    go_to(Date { year: 2026, month: 10, day: 2 })
    var cast = set_up()
    _ = add_piece(cast.musician, "Waltz", 8, pace: 4, in_passages_of: 8)
    go_to(january(8))
    (cast.musician, cast.ann) = (signed_in("Clara"), signed_in("Ann"))
    cast.ann.send(cast.call(:claim_transcription, 1))
    (piece, passage) = ("/pieces/{cast.piece_id}", "/passages/{cast.passage(1).id}")
    for (person, address, holder, date) in [
      (cast.ann, "/", ".held", ".need"),
      (cast.ann, "/", "tbody tr", ".need"),
      (cast.ann, passage, "main", ".need"),
      (cast.ann, piece, ".passage", ".need"),
      (cast.musician, passage, "main", ".need"),
      (cast.musician, piece, ".passage", ".need"),
      (cast.musician, "/", ".running-late li", "small"),
    ] {
      tab = person.open_tab(address)
      tab.resize(320, 800)
      expect tab.texts(css("{holder} {date}"))[0]
        .starts_with("Transcription was due Wednesday 30 September 2026")
      for selector in ["html", holder, "{holder} {date}"] {
        expect (address, selector, tab.overflows_horizontally(css(selector)))
          == (address, selector, false)
      }
    }
  })
}

test "in a narrow table, a long title wraps, and leaves room for its due date and its button"
    with test_tabs {
  play(() => {
    cast = set_up_friday()
    cast.edit_piece(it => Details { ..it, title: "Variations on a Theme by Paganini, second book" })
    tab = cast.ann.open_tab("/")
    tab.resize(880, 800)
    expect tab.bounding_boxes(css("tbody .need")).all(it => it.width > 2.0 * it.height)
    expect tab.bounding_boxes(css("tbody button")).all(it => it.x + it.width <= 880.0)
  })
}
