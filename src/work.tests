import tasks
import test_tabs { BrowserTab, css }
import server/scenarios { TestClient, becomes_true, kill, start, wait }
import ../share/calendar { january, shift }
import ./boards
import ./helpers {
  Cast, enlist, go_to, joined, musician, piece_removal, set_up, set_up_friday, volunteer,
}
import ./main { play }
import ./reports { PassageReport }
import ./team

with scenarios

fn first_status(tab: BrowserTab) -> Text { tab.texts(css(".passage .stage"))[0] }

test "one volunteer transcribes a passage, and only the other may proofread it" with test_tabs {
  play(() => {
    cast = set_up()
    ann = cast.ann.open_tab("/pieces/{cast.piece_id}")
    expect first_status(ann) == "Waiting for a transcriber"
    ann.click("Transcribe: bars 1 to 8 of Nocturne")
    expect first_status(ann) == "Being transcribed by you"
    ann.click("Mark transcribed: bars 1 to 8 of Nocturne")
    ann.click("Confirm")
    expect first_status(ann) == "Waiting for someone else to proofread your transcription"
    expect not ann.is_visible("Proofread: bars 1 to 8 of Nocturne")
    expect cast.ann.send(cast.call(:claim_proofreading, 1)) fails e
      and e.message == "You transcribed that passage, so someone else has to proofread it."

    bo = cast.bo.open_tab("/pieces/{cast.piece_id}")
    expect first_status(bo) == "Transcribed, and waiting for a proofreader"
    bo.click("Proofread: bars 1 to 8 of Nocturne")
    expect becomes_true(5s, () => first_status(ann) == "Being proofread by Bo")
    bo.click("Mark proofread: bars 1 to 8 of Nocturne")
    bo.click("Confirm")
    expect becomes_true(5s, () => first_status(ann) == "Proofread by Bo")
  })
}

test "at every stage, the server refuses each move that the page doesn't offer" {
  play(() => {
    (cast, stranger) = (set_up(), joined("Mal"))
    steps: List<(TestClient, Move)> = [
      (cast.ann, :claim_transcription), (cast.ann, :deliver_transcription),
      (cast.bo, :claim_proofreading), (cast.bo, :deliver_proofreading), (cast.musician, :reopen),
    ]
    for (mover, step) in steps {
      for person in [cast.musician, cast.ann, cast.bo] {
        offered = copy person.send(Server.boards.piece(cast.piece_id)).passages[0].moves
        for move in Move.all.filter(it => not offered.has(it)) {
          expect person.send(cast.call(move, 1)) fails e and e.kind is :forbidden
        }
      }

      expect stranger.send(cast.call(step, 1)) fails e and e.kind is :not_found
      mover.send(cast.call(step, 1, note: "See bar 3."))
    }
  })
}

test "of three volunteers who claim a passage at once, one gets it" {
  play(() => {
    cast = set_up()
    people = [cast.ann, cast.bo, volunteer(cast.musician, "Cy")]
    claiming = cast.call(:claim_transcription, 1)
    replies = simulate(only: [], () => tasks.map_index(3, i => people[i].post_call(claiming)))
    expect replies.count(reply => reply.status() == 200) == 1
    expect replies.count(reply => reply.contains("already been claimed")) == 2
  })
}

test "a claim that races with its volunteer's dismissal leaves them holding nothing" {
  play(() => {
    (cast, cy) = (set_up(), joined("Cy"))
    dismissing = Server.team.dismiss(enlist(cast.musician, cy))
    claiming = cast.call(:claim_transcription, 1)
    (claimed, dismissed) = simulate(only: [], () => {
      tasks.all(() => cy.post_call(claiming), () => cast.musician.post_call(dismissing))
    })

    story = cast.musician.send(Server.boards.passage(cast.passage(1).id))
    expect dismissed.status() == 200 and story.passage.stage == :to_transcribe
    if claimed.status() == 200 {
      expect story.entries.map(it => (it.who, it.move))
        == [("Cy", :claim_transcription), ("Clara", :release)]
    } else {
      expect claimed.status() == 404 and story.entries.is_empty()
    }
  })
}

test "of a claim and the passage's removal at once, just one happens" {
  play(() => {
    cast = set_up()
    removing = cast.passage_removal(1)
    claiming = cast.call(:claim_transcription, 1)
    (claimed, removed) = simulate(only: [], () => {
      tasks.all(() => cast.ann.post_call(claiming), () => cast.musician.post_call(removing))
    })

    if claimed.status() == 200 {
      expect removed.contains("changed_elsewhere") and cast.passage(1).worker == "Ann"
    } else {
      expect (claimed.status(), removed.status()) == (404, 200)
      expect cast.musician.send(Server.boards.mine())?.news.size == 0
    }
  })
}

test "a volunteer whose claim is overtaken is told so" with test_tabs {
  play(() => {
    cast = set_up()
    tab = cast.ann.open_tab("/pieces/{cast.piece_id}")
    tab.set_network(:late_request(2s))
    tab.click("Transcribe: bars 1 to 8 of Nocturne")
    cast.bo.send(cast.call(:claim_transcription, 1))
    expect becomes_true(10s, () => tab.is_visible("That passage has already been claimed."))
    expect first_status(tab) == "Being transcribed by Bo"
  })
}

test "a release that was meant for Ann's claim doesn't end Bo's" {
  play(() => {
    cast = set_up()
    cast.ann.send(cast.call(:claim_transcription, 1))
    (releasing, delivering) = (cast.call(:release, 1), cast.call(:deliver_transcription, 1))
    cast.musician.send(releasing)
    cast.bo.send(cast.call(:claim_transcription, 1))
    expect cast.musician.send(releasing) fails e and e.code == "changed_elsewhere"
    expect cast.ann.send(delivering) fails e and e.message.contains("may have been released")
    expect cast.passage(1).worker == "Bo"
  })
}

test "a claim whose reply is lost is made once, and outlasts a restart" with test_tabs {
  play(() => {
    cast = set_up()
    tab = cast.ann.open_tab("/pieces/{cast.piece_id}")
    tab.set_network(:lost_reply(1))
    tab.click("Transcribe: bars 1 to 8 of Nocturne")
    kill()
    start([])
    wait(45s)
    expect first_status(tab) == "Being transcribed by you" and cast.passage(1).revision == 1
    expect not tab.is_visible("That passage has already been claimed.")
  })
}

test "a delivery is saved once, with its note, even if the server crashes or its disk fails" {
  play(() => {
    cast = set_up()
    cast.ann.send(cast.call(:claim_transcription, 1))
    delivering = cast.call(:deliver_transcription, 1, note: "Sent.")
    same_call = cast.ann.with_header("idempotency-key", "delivery")
    _ = simulate(() => same_call.post_call(delivering))
    same_call.send(delivering)
    story = cast.bo.send(Server.boards.passage(cast.passage(1).id))
    expect story.passage.stage == :to_proofread
      and story.entries.map(it => it.note) == ["", "Sent."]
  })
}

test "work in hand can't be removed, and is freed on just that board when its holder goes" {
  play(() => {
    (cast, cy, fanny) = (set_up(), joined("Cy"), musician("Fanny"))
    other = Cast { ..cast, musician: fanny }.with_piece("Waltz", 8, pace: 2, in_passages_of: 8)
    (cy_id, _) = (enlist(cast.musician, cy), enlist(fanny, cy))
    cast.transcribe(1)
    cy.send(cast.call(:claim_proofreading, 1))
    cy.send(cast.call(:claim_transcription, 9))
    cy.send(other.call(:claim_transcription, 1))

    expect cast.musician.send(piece_removal(cast.musician, cast.piece_id)) fails e
      and e.message == "Someone is working on bars 1 to 8. Release their claim first."
    expect cast.remove_passage(9) fails e
      and e.message == "Someone is working on bars 9 to 16. Release their claim first."

    if each(true, false) { cast.musician.send(Server.team.dismiss(cy_id)) } else { cast.leave(cy) }

    expect cast.passage(1).stage == :to_proofread and cast.passage(9).stage == :to_transcribe
    expect other.passage(1).worker == "Cy"
    cast.musician.send(piece_removal(cast.musician, cast.piece_id))
    expect cast.musician.send(Server.boards.mine())?.news.size == 0
  })
}

test "Release, Leave and Report a problem look like any other button" with test_tabs {
  play(() => {
    cast = set_up()
    cast.finish(1)
    cast.ann.send(cast.call(:claim_transcription, 9))
    (hers, anns) = (cast.musician.open_tab("/pieces/{cast.piece_id}"), cast.ann.open_tab("/"))
    expect hers.texts(css(".passage button:not(.ghost)")) == ["Report a problem", "Release"]
    expect anns.texts(css(".musician button:not(.ghost)")) == ["Leave"]
  })
}

// ## Promises

test "its holder promises a date and changes it, and the history has both" with test_tabs {
  play(() => {
    cast = set_up_friday()
    tab = cast.ann.open_tab("/")
    tab.click("Transcribe: bars 9 to 16 of Nocturne")
    for date in ["2027-01-08", "2027-01-10"] {
      tab.click("Promise a date: bars 9 to 16 of Nocturne")
      expect tab.is_focused("Promised by")
      expect tab.is_visible(
        "On this board, today is Friday 8 January. Transcription due Friday 8 January."
      )
      tab.type("Promised by", date)
      tab.click("Confirm")
    }

    expect tab.has_text(
      css(".toasts"),
      "You promised bars 9 to 16 of Nocturne by Sunday 10 January.",
    )
    expect tab.texts(css(".held .promise")) == ["You promised it by Sunday 10 January."]

    hers = cast.musician.open_tab("/")
    expect hers.texts(css(".entry p"))[0]
      == "Ann promised bars 9 to 16 of Nocturne by Sunday 10 January."
    hers.click("Nocturne")
    expect hers.texts(css(".passage .promise")) == ["Ann promised it by Sunday 10 January."]
    hers.click("Bars 9 to 16")
    expect hers.texts(css(".promise")) == ["Ann promised it by Sunday 10 January."]
    expect hers.texts(css(".entry p")) == [
      "Ann claimed it to transcribe.",
      "Ann promised it by Friday 8 January.",
      "Ann promised it by Sunday 10 January.",
    ]
  })
}

test "a promise is only taken from its holder, for today or up to 365 days ahead" with test_tabs {
  play(() => {
    cast = set_up_friday()
    cast.ann.send(cast.call(:claim_transcription, 9))
    for person in [cast.bo, cast.musician] {
      expect person.send(cast.promise(9, january(10))) fails e and e.kind is :forbidden
    }

    for refused in [
      cast.promise(9, january(7)), cast.promise(9, shift(january(8), 366)), cast.call(:promise, 9),
    ] {
      expect cast.ann.send(refused) fails e
        and e.message == "Choose a date from today, Friday 8 January, to 365 days ahead."
    }

    seen = cast.passage(9)
    expect cast.ann.send(
      Server.work.make_move(seen.id, Seen.of(1), :release, "", january(9))
    ) fails e and e.message == "Only a promise has a date."
    expect cast.passage(9) == seen and seen.revision == 1 and seen.promise is none

    cast.ann.send(cast.promise(9, shift(january(8), 365)))
    expect cast.bo.open_tab("/passages/{seen.id}").texts(css(".promise"))
      == ["Ann promised it by Saturday 8 January 2028."]
  })
}

test "a promise ends with its claim, however that ends" {
  ending = each("delivers", "sends back", "releases", "is released", "leaves", "is removed")
  play(() => {
    cast = set_up_friday()
    cast.transcribe(9)
    cast.bo.send(cast.call(:claim_proofreading, 9))
    cast.bo.send(cast.promise(9, january(10)))
    match ending {
      "delivers" => cast.bo.send(cast.call(:deliver_proofreading, 9))
      "sends back" => cast.bo.send(cast.call(:send_back, 9, note: "See bar 9."))
      "releases" => cast.bo.send(cast.call(:release, 9))
      "is released" => cast.musician.send(cast.call(:release, 9))
      "leaves" => cast.leave(cast.bo)
      else => cast.dismiss("Bo")
    }

    expect cast.passage(9).promise is none
  })
}

test "a promise keeps the time of the claim and the last note, and missing it releases nothing" {
  play(() => {
    cast = set_up_friday()
    cast.ann.send(cast.call(:claim_transcription, 9))
    cast.ann.send(cast.call(:deliver_transcription, 9, note: "It's in our folder."))
    cast.bo.send(cast.call(:claim_proofreading, 9))
    claimed = cast.passage(9)
    go_to(january(9))
    for _ in 0..2 {
      cast.bo.send(cast.promise(9, january(9), note: "After lunch."))
    }

    go_to(january(20))
    expect cast.passage(9) == PassageReport { ..claimed, promise: january(9), revision: 5 }
  })
}

test "of a promise and her release at once, just one happens" {
  play(() => {
    cast = set_up_friday()
    cast.ann.send(cast.call(:claim_transcription, 9))
    (promising, releasing) = (cast.promise(9, january(10)), cast.call(:release, 9))
    (promised, released) = simulate(only: [], () => {
      tasks.all(() => cast.ann.post_call(promising), () => cast.musician.post_call(releasing))
    })

    if promised.status() == 200 {
      expect released.contains("changed_elsewhere") and cast.passage(9).promise == january(10)
    } else {
      expect released.status() == 200 and cast.passage(9).promise is none

      // Nor does it count toward her next claim, if it's sent again.
      cast.ann.send(cast.call(:claim_transcription, 9))
      expect cast.ann.send(promising) fails e and e.code == "changed_elsewhere"
    }
  })
}
