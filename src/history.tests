import test_tabs { css }
import server/scenarios { kill, start }
import ../share/stages { Move }
import ./boards
import ./helpers { Cast, piece_removal, set_up, volunteer }
import ./main { play }

with scenarios

test "a passage is sent back with a note, which its next transcriber is shown" with test_tabs {
  play(() => {
    cast = set_up()
    cast.ann.send(cast.call(:claim_transcription, 1))
    cast.ann.send(cast.call(:deliver_transcription, 1, note: "It's in our folder."))
    cast.bo.send(cast.call(:claim_proofreading, 1))
    expect cast.bo.send(cast.call(:send_back, 1, note: " ")) fails e
      and e.message == "Say what's wrong, so that it can be put right."

    bo = cast.bo.open_tab("/")
    expect bo.texts(css(".held .quoted")) == ["Ann wrote: It's in our folder."]
    bo.click("Send back: bars 1 to 8 of Nocturne")
    bo.type("What's wrong?", "Bar 3 lacks an octave mark.")
    bo.click("Confirm")
    expect bo.has_text(css(".toasts"), "You sent bars 1 to 8 of Nocturne back to be corrected.")

    cast.ann.send(cast.call(:claim_transcription, 1))
    ann = cast.ann.open_tab("/")
    expect ann.texts(css(".held .quoted")) == ["Bo wrote: Bar 3 lacks an octave mark."]
    ann.click("Bars 1 to 8 of Nocturne")
    expect ann.texts(css(".entry p")) == [
      "Ann claimed it to transcribe.",
      "Ann transcribed it.",
      "Note: It's in our folder.",
      "Bo claimed it to proofread.",
      "Bo sent it back to be corrected.",
      "Note: Bar 3 lacks an octave mark.",
      "Ann claimed it to transcribe.",
    ]
  })
}

test "a passage in which she reports a problem stops being her material" with test_tabs {
  play(() => {
    cast = set_up()
    for bar in [1, 9, 17] { cast.finish(bar) }
    tab = cast.musician.open_tab("/pieces/{cast.piece_id}")
    tab.click("Report a problem: bars 9 to 16 of Nocturne")
    tab.type("What's wrong?", "Bar 12 is a beat short.")
    tab.click("Confirm")
    expect tab.has_text(css(".outlook"), "bars 1 to 8, which is 2 days of material.")

    // The button has gone, so her screen reader is left on its row.
    expect tab.is_focused(css(".passage:nth-child(2)"))
  })
}

test "the news has the latest six moves, and none from a passage that was removed" with test_tabs {
  play(() => {
    cast = set_up()
    for bar in [1, 9, 17] { cast.finish(bar) }
    cast.remove_passage(9)
    expect cast.musician.open_tab("/").texts(css(".entry p")) == [
      "Bo finished proofreading bars 17 to 24 of Nocturne.",
      "Bo claimed bars 17 to 24 of Nocturne to proofread.",
      "Ann transcribed bars 17 to 24 of Nocturne.",
      "Ann claimed bars 17 to 24 of Nocturne to transcribe.",
      "Bo finished proofreading bars 1 to 8 of Nocturne.",
      "Bo claimed bars 1 to 8 of Nocturne to proofread.",
    ]
  })
}

test "a long history is shown a page at a time, and doesn't bury the last handover" with test_tabs {
  set_time_limit(2m)
  play(() => {
    cast = set_up()
    cast.ann.send(cast.call(:claim_transcription, 1))
    cast.ann.send(cast.call(:deliver_transcription, 1, note: "It's in our folder."))
    for round in 1..=50 {
      cast.bo.send(cast.call(:claim_proofreading, 1))
      cast.bo.send(cast.call(:release, 1, note: "Try {round}."))
    }

    expect cast.passage(1).handover?.note == "It's in our folder."

    tab = cast.musician.open_tab("/passages/{cast.passage(1).id}")
    latest = List.filled_by(50, i => Text("Note: Try {i + 1}."))
    expect tab.count(css(".entry")) == 100 and tab.texts(css(".entry .note")) == latest
    expect not tab.is_visible("Show the latest moves")

    tab.click("Show earlier moves")
    expect tab.texts(css(".entry p"))
      == ["Ann claimed it to transcribe.", "Ann transcribed it.", "Note: It's in our folder."]
    expect not tab.is_visible("Show earlier moves")

    tab.click("Show the latest moves")
    expect tab.texts(css(".entry .note")) == latest
  })
}

// ## After a split

// Ann transcribes the passage that has this bar, and Bo sends it back.
fn send_back(cast: Cast, bar: Int) {
  cast.transcribe(bar)
  cast.bo.send(cast.call(:claim_proofreading, bar))
  cast.bo.send(cast.call(:send_back, bar, note: "Bar 7 lacks an octave mark."))
}

fn news_names(cast: Cast) -> List<Text> {
  board = cast.musician.send(Server.boards.mine()) else panic("she has a board")
  board.news.map(it => it.passage_name)
}

test "whoever transcribed the whole can't proofread any part of it" {
  play(() => {
    cast = set_up()
    cy = volunteer(cast.musician, "Cy")
    send_back(cast, 1)
    for bar in [5, 7] { cast.split_at(bar) }
    for bar in [1, 5, 7] {
      cy.send(cast.call(:claim_transcription, bar))
      cy.send(cast.call(:deliver_transcription, bar))
      expect cast.ann.send(cast.call(:claim_proofreading, bar)) fails e
        and e.message == "You transcribed that passage, so someone else has to proofread it."
      cast.bo.send(cast.call(:claim_proofreading, bar))
    }
  })
}

test "a split leaves the news as it was, and its links lead to a part" with test_tabs {
  play(() => {
    cast = set_up()
    send_back(cast, 1)
    tab = cast.musician.open_tab("/")
    before = tab.texts(css(".entry p"))
    cast.split_at(5)
    kill()
    start([])
    tab.reload()
    expect tab.texts(css(".entry p")) == before
    tab.click("Ann transcribed bars 1 to 8 of Nocturne.")
    expect tab.texts(css("h1")) == ["Bars 1 to 4 of Nocturne"]
  })
}

test "a whole's history is erased with the last of its parts, and no sooner" {
  play(() => {
    cast = set_up()
    for bar in [1, 5] {
      cast.ann.send(cast.call(:claim_transcription, bar))
      cast.ann.send(cast.call(:release, bar))
      cast.split_at(if bar == 1 { 5 } else { 7 })
    }

    (older, newer) = (Text("bars 1 to 8 of Nocturne"), Text("bars 5 to 8 of Nocturne"))
    cast.remove_passage(5)
    expect news_names(cast) == [newer, newer, older, older]
    match each("the first part", "the last part", "the piece") {
      "the first part" => {
        cast.remove_passage(1)
        expect news_names(cast) == [newer, newer, older, older]
        cast.remove_passage(7)
      }
      "the last part" => {
        cast.remove_passage(7)
        expect news_names(cast) == [older, older]
        cast.remove_passage(1)
      }
      else => cast.musician.send(piece_removal(cast.musician, cast.piece_id))
    }

    expect news_names(cast) == []
  })
}

test "each part shows the whole's moves before its own, and its note until it has one"
    with test_tabs {
  play(() => {
    cast = set_up()
    send_back(cast, 1)
    cast.split_at(5)
    for move in [Move.claim_transcription, :release] { cast.bo.send(cast.call(move, 5)) }
    cast.split_at(7)
    cast.ann.send(cast.call(:claim_transcription, 1))
    cast.ann.send(cast.call(:deliver_transcription, 1, note: "These were fine."))
    cast.ann.send(cast.call(:claim_transcription, 7))

    tab = cast.ann.open_tab("/pieces/{cast.piece_id}")
    inherited = "Bo wrote about bars 1 to 8: Bar 7 lacks an octave mark."
    expect tab.texts(css(".passage .quoted"))
      == ["Ann wrote: These were fine.", inherited, inherited]
    tab.click("Bars 7 to 8")
    expect tab.texts(css(".entry p")) == [
      "Ann claimed bars 1 to 8 to transcribe.",
      "Ann transcribed bars 1 to 8.",
      "Bo claimed bars 1 to 8 to proofread.",
      "Bo sent bars 1 to 8 back to be corrected.",
      "Note: Bar 7 lacks an octave mark.",
      "Bo claimed bars 5 to 8 to transcribe.",
      "Bo released the claim on bars 5 to 8.",
      "Ann claimed it to transcribe.",
    ]
  })
}

test "a part's pages have each move once, wherever its splits fall among them" {
  set_time_limit(2m)
  move_counts = each([2, 100, 2], [40, 30, 30], [102, 0, 100])
  play(() => {
    cast = set_up()
    var notes = List<Text>()
    for generation, count in move_counts {
      if generation > 0 { cast.split_at(1 + generation) }
      for i in 0..count {
        note = "Move {notes.size}."
        cast.ann.send(cast.call(if i % 2 == 0 { :claim_transcription } else { :release }, 8, note))
        notes.push(note)
      }
    }

    var cursor: Text? = each("", "no such cursor")
    for page in notes.reversed().chunks(100) {
      story = cast.bo.send(Server.boards.passage(cast.passage(8).id, cursor else panic("it ended")))
      expect story.entries.map(it => it.note) == page.reversed()
      cursor = story.earlier
    }

    expect cursor is none
  })
}
