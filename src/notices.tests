import tasks
import test_tabs
import server/scenarios { checkpoint, kill, last_as_reply, set_peer, start, wait }
import ./helpers { code_of, dismissal_mail, mail_to, quiet_moment, set_disabled, set_up, volunteer }
import ./main { play }
import ./team

with scenarios

test "she hears who asks to help, and they hear when she lets them in" {
  play(() => {
    since = checkpoint()
    _ = set_up()
    expect mail_to("Clara", since).has("Ann is asking to help on your board.")
    expect mail_to("Ann", since).has("Clara has let you in as a volunteer.")
  })
}

test "each move is mailed to just those whom it concerns" {
  play(() => {
    cast = set_up()
    since = quiet_moment()
    cast.finish(1)
    expect mail_to("Ann", since) == []
    expect mail_to("Bo", since) == ["Ann transcribed bars 1 to 8 of Nocturne."]
    expect mail_to("Clara", since) == ["Bo finished proofreading bars 1 to 8 of Nocturne."]

    later = checkpoint()
    cast.musician.send(cast.call(:reopen, 1, note: "A beat is missing."))
    cast.bo.send(cast.call(:claim_proofreading, 1))
    cast.bo.send(cast.call(:send_back, 1, note: "See bar 3."))
    expect mail_to("Bo", later) == ["Clara reported a problem in bars 1 to 8 of Nocturne."]
    to_ann = last_as_reply(later.outgoing_calls("MAIL Ann@example.com"))
    expect to_ann.contains("Their note: See bar 3.")
    expect to_ann.contains("https://app.example/passages/{cast.passage(1).id}")

    last = checkpoint()
    cast.ann.send(cast.call(:claim_transcription, 1))
    cast.musician.send(cast.call(:release, 1))
    expect mail_to("Ann", last) == ["Clara released the claim on bars 1 to 8 of Nocturne."]
    expect mail_to("Clara", later) == []
  })
}

test "she hears of each passage that a volunteer gives up by leaving" {
  play(() => {
    cast = set_up()
    cast.transcribe(1)
    cast.bo.send(cast.call(:claim_proofreading, 1))
    cast.bo.send(cast.call(:claim_transcription, 9))
    since = quiet_moment()
    cast.leave(cast.bo)
    expect mail_to("Clara", since).sorted() == [
      "Bo released the claim on bars 1 to 8 of Nocturne.",
      "Bo released the claim on bars 9 to 16 of Nocturne.",
    ]
    expect since.places_reached("is no longer on this board") == [:mail("Clara@example.com")]
  })
}

test "no move is mailed to someone who has turned it off, or has been removed" with test_tabs {
  play(() => {
    cast = set_up()
    cast.bo.open_tab("/account").click("Email me when something needs my attention")
    since = quiet_moment()
    cast.transcribe(1)
    cast.dismiss("Ann")
    cast.bo.send(cast.call(:claim_proofreading, 1))
    cast.bo.send(cast.call(:send_back, 1, note: "See bar 3."))
    expect mail_to("Ann", since) == [dismissal_mail] and mail_to("Bo", since) == []
  })
}

test "a note that waited for the relay is only mailed to someone who's still on her board" {
  play(() => {
    (cast, fate) = (set_up(), each("stays", "dismissed", "disabled"))
    since = quiet_moment()
    set_peer("smtp", :down)
    cast.ann.send(cast.call(:claim_transcription, 1))
    cast.ann.send(cast.call(:deliver_transcription, 1, note: "It is in our folder."))
    wait(5s)
    if fate == "dismissed" { cast.dismiss("Bo") }
    if fate == "disabled" { set_disabled("Bo", true) }
    set_peer("smtp", :ok)
    wait(15m)
    expect since.places_reached("It is in our folder.")
      == (if fate == "stays" { [:mail("Bo@example.com")] } else { [] })
  })
}

test "a title with accents and a line break is still mailed" {
  play(() => {
    cast = set_up().with_piece("Étude\r\nBcc: mal@example.com", 8, pace: 4, in_passages_of: 8)
    since = quiet_moment()
    cast.transcribe(1)
    expect mail_to("Bo", since).size == 1 and mail_to("mal", since) == []
  })
}

test "a passage that's sent back goes to everyone else if its transcriber can't correct it" {
  fate = each("stays", "stays with mail off", "leaves", "disabled")
  play(() => {
    cast = set_up()
    _ = volunteer(cast.musician, "Cy")
    cast.transcribe(1)
    cast.bo.send(cast.call(:claim_proofreading, 1))
    if fate == "stays with mail off" { cast.ann.send(Server.notices.set_wanted(false)) }
    if fate == "leaves" { cast.leave(cast.ann) }
    if fate == "disabled" { set_disabled("Ann", true) }
    since = quiet_moment()
    cast.bo.send(cast.call(:send_back, 1, note: "See bar 3."))
    told: List<Text> = match fate {
      "stays" => ["Ann"]
      "stays with mail off" => []
      else => ["Clara", "Cy"]
    }

    for name in ["Clara", "Ann", "Bo", "Cy"] {
      expect mail_to(name, since)
        == (if told.has(name) {
          ["Bo sent bars 1 to 8 of Nocturne back to be corrected."]
        } else {
          []
        })
    }

    expect since.places_reached("Their note: See bar 3.").size == told.size
  })
}

test "a volunteer whom she removes gets one email, which names no piece or passage" {
  play(() => {
    cast = set_up()
    for bar in [1, 9] { cast.bo.send(cast.call(:claim_transcription, bar)) }
    dismissing = Server.team.dismiss(cast.id_of("Bo"))
    since = quiet_moment()
    _ = simulate(only: [], () => tasks.map_index(2, _ => cast.musician.post_call(dismissing)))
    expect cast.passage(1).stage == :to_transcribe and cast.passage(9).stage == :to_transcribe
    expect mail_to("Bo", since) == [dismissal_mail]

    sent = last_as_reply(since.outgoing_calls("MAIL Bo@example.com"))
    expect sent.header("subject") == dismissal_mail
    expect sent.body.lines().filter(it => not it.is_blank())
      == [dismissal_mail, "https://app.example", "You can turn these emails off under Account."]

    cast.musician.send(dismissing)
    wait(20s)
    expect since.outgoing_calls("MAIL").size == 1
  })
}

test "someone who's off her board is only ever mailed that she removed them" {
  (way, is_wanted, is_relay_down) =
    (each("removed", "leaves", "declined"), each(true, false), each(false, true))
  play(() => {
    cast = set_up()
    bo_id = cast.id_of("Bo")
    cast.bo.send(Server.notices.set_wanted(is_wanted))
    cast.bo.send(cast.call(:claim_transcription, 9))
    since = quiet_moment()
    if is_relay_down {
      set_peer("smtp", :down, optional: true)
      cast.transcribe(1)
    }

    if way == "removed" { cast.dismiss("Bo") } else { cast.leave(cast.bo) }

    if way == "declined" {
      cast.bo.send(Server.team.ask(code_of(cast.musician), ""))
      cast.musician.send(Server.team.decline(bo_id))
    }

    cast.transcribe(17)
    if is_relay_down {
      kill()
      start([])
      set_peer("smtp", :ok)
      wait(15m)
    }

    expect mail_to("Bo", since)
      == (if way == "removed" and is_wanted { [dismissal_mail] } else { [] })
  })
}
