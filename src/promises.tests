import tasks
import test_tabs
import server/scenarios { Checkpoint, kill, move_clock, start, wait }
import ../share/calendar { january }
import ./helpers {
  Cast, go_to, mail_to, quiet_moment, running_late, set_disabled, set_up_friday, set_zone,
}
import ./main { play }
import ./pieces { Details }

with scenarios

fn mail_count(since: Checkpoint) -> Int {
  wait(20s)
  since.outgoing_calls("MAIL").size
}

test "she's emailed when someone promises a date after the due date, and only then" {
  play(() => {
    cast = set_up_friday()
    cast.ann.send(cast.call(:claim_transcription, 9))
    since = quiet_moment()
    cast.ann.send(cast.promise(9, january(8)))
    expect mail_count(since) == 0

    cast.ann.send(cast.promise(9, january(10), note: "I'm away tomorrow."))
    expect mail_to("Clara", since) == [
      "Ann has promised the transcription of bars 9 to 16 of Nocturne by Sunday 10 January, which is 2 days late.",
    ]
    expect since.places_reached("I'm away tomorrow.") == [:mail("Clara@example.com")]

    cast.ann.send(cast.call(:deliver_transcription, 9))
    cast.bo.send(cast.call(:claim_proofreading, 9))
    later = quiet_moment()
    cast.bo.send(cast.promise(9, january(10)))
    cast.record_place(4)  // That makes it late.
    cast.edit_piece(it => Details { ..it, is_for_later: true })
    cast.bo.send(cast.promise(9, january(30)))
    expect mail_count(later) == 0
  })
}

// Ann holds bars 17 to 24, and has promised them by Saturday 9 January.
fn promised_for_saturday() -> Cast {
  cast = set_up_friday()
  cast.ann.send(cast.call(:claim_transcription, 17))
  cast.ann.send(cast.promise(17, january(9)))
  cast
}

fn passed(who: Str) -> Text {
  "{who} promised the transcription of bars 17 to 24 of Nocturne by Saturday 9 January, and that has passed."
}

fn expect_both_told(since: Checkpoint) {
  expect mail_to("Clara", since) == [passed("Ann")] and mail_to("Ann", since) == [passed("You")]
  expect mail_count(since) == 2
}

test "a promise that passes while the server is down is mailed once, at its next start"
    with test_tabs {
  play(() => {
    cast = promised_for_saturday()
    go_to(january(9), hour: 19)
    since = quiet_moment()
    kill()
    wait(17h)
    start([])
    expect_both_told(since)
    expect running_late(cast.musician.open_tab("/"))
      == ["Bars 9 to 16 of Nocturne", "Bars 17 to 24 of Nocturne"]
    expect cast.passage(17).worker == "Ann"

    kill()
    start([])
    go_to(january(11))
    expect_both_told(since)
  })
}

test "nothing is mailed on Sunday if she delivered, released or moved it on Saturday" {
  change = each("delivers", "releases", "moves it")
  play(() => {
    cast = promised_for_saturday()
    go_to(january(9), hour: 23)
    cast.ann.send(match change {
      "delivers" => cast.call(:deliver_transcription, 17)
      "releases" => cast.call(:release, 17)
      else => cast.promise(17, january(10))
    })

    since = quiet_moment()
    go_to(january(10), hour: 23)
    expect mail_count(since) == 0
    go_to(january(11), hour: 0)
    expect mail_count(since) == (if change == "moves it" { 2 } else { 0 })
  })
}

test "it passes at her midnight, in the zone that she has by then" {
  // These are the hours from the start of Saturday in UTC to its end in each zone.
  (name, hours) = each(("UTC", 24), ("Pacific/Auckland", 11), ("America/Los_Angeles", 32))
  play(() => {
    cast = promised_for_saturday()
    set_zone(cast.musician, name)
    since = quiet_moment()
    go_to(january(9), hour: hours - 1)
    wait(59m)
    expect mail_count(since) == 0
    wait(1m)
    expect_both_told(since)
  })
}

test "a new zone can make a promise pass, but not twice" {
  play(() => {
    cast = promised_for_saturday()
    go_to(january(9))
    since = quiet_moment()
    set_zone(cast.musician, "Pacific/Auckland")
    expect_both_told(since)
    set_zone(cast.musician, "UTC")
    go_to(january(10))
    expect_both_told(since)
  })
}

test "whoever is disabled or has turned mail off isn't told, and the other still is" {
  (name, is_disabled) = (each("Ann", "Clara"), each(true, false))
  play(() => {
    cast = promised_for_saturday()
    cast.edit_piece(it => Details { ..it, is_for_later: true })
    if is_disabled {
      set_disabled(name, true)
    } else {
      person = if name == "Ann" { cast.ann } else { cast.musician }
      person.send(Server.notices.set_wanted(false))
    }

    since = quiet_moment()
    go_to(january(10))
    expect mail_to(if name == "Ann" { "Clara" } else { "Ann" }, since).size == 1
    expect mail_count(since) == 1
  })
}

test "a promise that passes as its holder moves it, and as she changes zone, is mailed once" {
  play(() => {
    cast = promised_for_saturday()
    moving = cast.promise(17, january(10))
    go_to(january(9), hour: 23)
    since = quiet_moment()
    move_clock(9h)
    _ = simulate(only: [], () => {
      tasks.all(() => cast.ann.send(moving), () => set_zone(cast.musician, "Europe/Paris"))
    })

    expect_both_told(since)
  })
}
