import calls { Edit }
import tasks
import test_tabs { BrowserTab, css }
import server/scenarios { TestClient, becomes_true, kill, start, wait }
import ../share/bars { span }
import ../share/stages { Move }
import ./boards
import ./helpers {
  add_passages, add_piece, Cast, due_dates, forecast, mail_to, musician, piece_has_changed,
  quiet_moment, set_up, set_up_friday, signed_in, volunteer,
}
import ./main { play }
import ./pieces { Details }
import ./work

with scenarios

test "she adds passages out of order, then several at once, and removes one" with test_tabs {
  play(() => {
    clara = musician("Clara")
    tab = clara.open_tab("/pieces/{add_piece(clara, "Nocturne", 34, pace: 4)}")
    tab.type("First bar", "18")
    tab.type("Last bar", "30")
    tab.click("Add passages")
    expect tab.is_visible("Not in any passage yet: bars 1 to 17 and bars 31 to 34.")
    expect tab.value("First bar") == "1" and tab.value("Last bar") == "17"

    tab.type("Bars in each passage", "8")
    tab.click("Add passages")
    expect tab.texts(css(".passage strong"))
      == ["Bars 1 to 8", "Bars 9 to 16", "Bar 17", "Bars 18 to 30"]

    tab.click("Bars 9 to 16")
    tab.click("Remove this passage")
    tab.click("Remove")
    expect tab.is_visible("Not in any passage yet: bars 9 to 16 and bars 31 to 34.")
  })
}

test "a passage isn't removed if work arrives while she's confirming" with test_tabs {
  play(() => {
    cast = set_up()
    tab = cast.musician.open_tab("/passages/{cast.passage(1).id}")
    tab.click("Remove this passage")
    if each(true, false) {
      // A page that hears of the claim takes its question back.
      cast.ann.send(cast.call(:claim_transcription, 1))
      wait(2s)
      cast.ann.send(cast.call(:deliver_transcription, 1))
      expect tab.is_visible("This page changed before you could answer “Remove bars 1 to 8?”")
    } else {
      tab.set_network(:offline, optional: true)
      cast.transcribe(1)
      tab.set_network(:ok)
      tab.click("Remove")
    }

    expect cast.passage(1).stage == :to_proofread
  })
}

test "a passage that doesn't fit is refused, with the reason" {
  play(() => {
    clara = musician("Clara")
    id = add_piece(clara, "Sonata", 400, pace: 4)
    add_passages(clara, id, 9, 16)
    for (first, last, message) in [
      (20, 19, "The last bar can't come before the first."),
      (390, 401, "This piece ends at bar 400."),
      (1, 9, "That overlaps the passage of bars 9 to 16."),
      (16, 20, "That overlaps the passage of bars 9 to 16."),
      (1, 20, "That overlaps the passage of bars 9 to 16."),
      (17, 216, "A piece can have up to 200 passages. Try longer ones."),
    ] {
      expect add_passages(clara, id, first, last, size: 1) fails e and e.message == message
    }

    add_passages(clara, id, 17, 215, size: 1)
  })
}

test "a piece can't be cut shorter than its passages" {
  play(() => {
    clara = musician("Clara")
    id = add_piece(clara, "Nocturne", 34, pace: 4)
    add_passages(clara, id, 9, 16)
    was = clara.send(Server.pieces.to_edit(id))
    expect clara.send(Server.pieces.update(id, Edit.of(was, Details {
      ..was,
      bar_count: 15,
    }))) fails e and e.message == "The passage of bars 9 to 16 goes past that. Remove it first."

    _ = clara.send(Server.pieces.update(id, Edit.of(was, Details { ..was, bar_count: 16 })))
  })
}

test "the same bars, sent from three devices at once, are added once" {
  play(() => {
    clara = musician("Clara")
    id = add_piece(clara, "Nocturne", 34, pace: 4)
    replies = tasks.map_index(3, _ => clara.post_call(Server.passages.add(id, 1, 8, none)))
    expect replies.count(reply => reply.status() == 200) == 1
  })
}

test "her board takes 10,000 passages, and an addition that would pass that adds none" {
  set_time_limit(5m)
  play(() => {
    (clara, dora) = (musician("Clara"), musician("Dora"))
    for number in 1..=50 {
      place = if number == 3 { 200 } else { 0 }
      study_id = add_piece(clara, "Study", 200, pace: 4, place: place, is_for_later: number == 2)
      add_passages(clara, study_id, 1, if number == 1 { 198 } else { 200 }, size: 1)
    }

    (ann, id) = (volunteer(clara, "Ann"), add_piece(clara, "Nocturne", 24, pace: 4))
    refusal = "A board can have up to 10,000 passages. Remove a piece that you've finished with."
    expect add_passages(clara, id, 1, 24) fails e and e.message == refusal
    expect clara.send(Server.boards.piece(id)).passages.is_empty()
    add_passages(clara, id, 1, 16)
    expect add_passages(clara, id, 17, 24) fails e and e.message == refusal

    _ = clara.send(Server.pieces.set_place(id, Edit.of(0, 4)))
    opening = copy ann.send(Server.boards.piece(id)).passages[0]
    ann.send(Server.work.make_move(opening.id, Seen.of(0), :claim_transcription, ""))
    _ = add_piece(dora, "Waltz", 16, pace: 4, in_passages_of: 8)

    // A removal makes room for one passage, which only one of her three devices gets.
    clara.send(
      Server.passages.remove(clara.send(Server.boards.piece(id)).passages[1].id, Seen.of(0))
    )
    replies = tasks.map_index(3, i => clara.post_call(Server.passages.add(id, 9 + i, 9 + i, none)))
    expect replies.count(reply => reply.status() == 200) == 1
    expect replies.count(reply => reply.contains("10,000 passages")) == 2
  })
}

// ## Splitting

fn first_bars(cast: Cast) -> List<Int> {
  cast.musician.send(Server.boards.piece(cast.piece_id)).passages.map(it => Int(it.bars.first))
}

test "each part is transcribed and proofread by itself" with test_tabs {
  play(() => {
    cast = set_up_friday()
    board = cast.musician.open_tab("/")
    cast.split_at(13)
    cast.transcribe(9)
    for move in [Move.claim_transcription, :deliver_transcription] {
      cast.bo.send(cast.call(move, 13))
    }

    proofreading = [Move.claim_proofreading, :deliver_proofreading]
    for move in proofreading { cast.bo.send(cast.call(move, 9)) }
    wait(3s)
    expect forecast(board)[..2] == [
      "You have 3 days of material left in Nocturne",
      "What will stop you first is bars 13 to 16, which nobody has claimed to proofread.",
    ]

    for move in proofreading { cast.ann.send(cast.call(move, 13)) }
    wait(3s)
    expect forecast(board)[0] == "You have 4 days of material left in Nocturne"
  })
}

test "a split leaves her place and her material alone, and each part has its own date"
    with test_tabs {
  play(() => {
    cast = set_up_friday()
    cast.record_place(12)
    (board, tab) = (cast.musician.open_tab("/"), cast.musician.open_tab("/pieces/{cast.piece_id}"))
    expect forecast(board)[0] == "You have no material left in Nocturne"
    cast.split_at(13)
    expect due_dates(tab)[..2] == ["Already learned", "Transcription was due Wednesday 6 January"]
    expect tab.is_visible("Learned through bar 12 of 34, at 4 bars a day.")
    expect forecast(board)[0] == "You have no material left in Nocturne"
  })
}

test "the server refuses a split at any other stage or bar, or by anyone but her" {
  play(() => {
    cast = set_up_friday()
    cast.ann.send(cast.call(:claim_transcription, 9))
    for move in [Move.claim_transcription, :deliver_transcription] {
      cast.bo.send(cast.call(move, 17))
    }

    before = cast.musician.send(Server.boards.mine())
    for bar in [5, 13, 21] {
      expect cast.split_at(bar) fails e
        and e.message == "Only a passage that's waiting for a transcriber can be split."
    }

    for at in [Int.min_value(), 0, 25, 33, 10_000] {
      expect cast.musician.send(cast.split_of(25, at)) fails e
        and e.message == "Choose a bar from 26 to 32."
    }

    splitting = cast.split_of(25, at: 29)
    expect cast.ann.send(splitting) fails e and e.kind is :forbidden
    expect signed_in("admin").send(splitting) fails e and e.kind is :not_found
    expect cast.musician.send(Server.boards.mine()) == before

    cast.ann.send(cast.call(:claim_proofreading, 17))
    expect cast.split_at(21) fails e and e.message.contains("waiting for a transcriber")
    cast.split_at(34)
    expect cast.split_at(34) fails e and e.message == "A passage of one bar can't be split."
  })
}

test "once a passage is split, a claim on the whole is refused, and so is the same split" {
  play(() => {
    cast = set_up_friday()
    (splitting, claiming) = (cast.split_of(17, at: 21), cast.call(:claim_transcription, 17))
    expect cast.musician.send(splitting) == (span(17, 20), span(21, 24))
    expect cast.bo.send(claiming) fails e and e.message.contains("has been removed or split")
    expect cast.musician.send(splitting) fails e and e.kind is :not_found
    expect first_bars(cast) == [1, 9, 17, 21, 25, 33]
    expect [17, 21].all(bar => cast.passage(bar).stage == :to_transcribe)
  })
}

test "of a claim and two splits at once, just one happens" {
  play(() => {
    cast = set_up()
    splits = [cast.split_of(9, at: 11), cast.split_of(9, at: 13)]
    claiming = cast.call(:claim_transcription, 9)
    statuses = simulate(only: [], () => tasks.map_index(3, i => {
      (if i == 2 {
        cast.ann.post_call(claiming)
      } else {
        cast.musician.post_call(splits[i])
      }).status()
    }))

    expect statuses.count(it => it == 200) == 1 and statuses.all(it => it < 500)
    last_bar = if statuses[0] == 200 { 10 } else if statuses[1] == 200 { 12 } else { 16 }
    expect cast.passage(9).bars == span(9, last_bar)
    expect (cast.passage(9).worker == "Ann") == (last_bar == 16)
  })
}

test "a split is saved whole and once, even if the server crashes or its disk fails" {
  play(() => {
    cast = set_up()
    splitting = cast.split_of(9, at: 13)
    same_call = cast.musician.with_header("idempotency-key", "split")
    _ = simulate(() => same_call.post_call(splitting))
    expect same_call.send(splitting) == (span(9, 12), span(13, 16))
    expect first_bars(cast) == [1, 9, 13, 17, 25, 33]
  })
}

test "a split needs room in its piece for one more passage" {
  play(() => {
    nocturne = set_up_friday()
    sonata = nocturne.with_piece("Sonata", 398, pace: 4, in_passages_of: 2)
    sonata.split_at(2)
    expect sonata.split_at(4) fails e and e.message == "A piece can have up to 200 passages."
    expect first_bars(sonata).size == 200
  })
}

test "a split needs room on her board for one more passage, however few its piece has" {
  set_time_limit(5m)
  play(() => {
    cast = set_up_friday()
    for number in 1..=50 {
      study = cast.with_piece("Study", 200, pace: 4)
      study.add_passages(1, if number == 1 { 194 } else { 200 }, size: 1)
    }

    // Her removal leaves five passages in the nocturne, and her addition fills the board again.
    cast.split_at(13)
    cast.remove_passage(33)
    _ = add_piece(cast.musician, "Waltz", 8, pace: 2, in_passages_of: 8)
    expect cast.split_at(21) fails e
      and e.message
        == "A board can have up to 10,000 passages. Remove a piece that you've finished with."
    expect first_bars(cast) == [1, 9, 13, 17, 25]
  })
}

test "the same bars are split 200 times, and then she's told why not, and nothing changes"
    with test_tabs {
  set_time_limit(5m)
  play(() => {
    cast = set_up_friday().with_piece("Sonata", 300, pace: 4, in_passages_of: 300)
    for bar in 1..=200 {
      for move in [Move.claim_transcription, :release] { cast.ann.send(cast.call(move, bar)) }
      cast.split_at(bar + 1)
      cast.remove_passage(bar)
    }

    (before, tab) = (cast.musician.send(Server.boards.mine()), screen_of(cast, cast.musician, 201))
    tab.click("Split this passage")
    confirm_split(tab, "250")
    expect tab.is_visible("The same bars can be split up to 200 times, and these have been.")
    expect cast.musician.send(Server.boards.mine()) == before

    // The passage can still be worked on, and her others split.
    cast.finish(201)
    cast.add_passages(1, 8)
    cast.split_at(5)
    expect first_bars(cast) == [1, 5, 201]
  })
}

test "a piece isn't removed if she splits a passage while she's confirming" with test_tabs {
  play(() => {
    cast = set_up_friday()
    tab = cast.musician.open_tab("/pieces/{cast.piece_id}/edit")
    tab.click("Remove this piece")
    cast.split_at(29)
    wait(2s)
    tab.click("Remove")
    expect tab.is_visible(piece_has_changed) and first_bars(cast).size == 6
    tab.click("Remove this piece")
    tab.click("Remove")
    expect tab.is_visible("Nocturne has been removed.")
  })
}

// ## Splitting, on the page

fn screen_of(cast: Cast, person: TestClient, bar: Int) -> BrowserTab {
  person.open_tab("/passages/{cast.passage(bar).id}")
}

fn confirm_split(tab: BrowserTab, at: Str) {
  tab.type("The second part starts at bar", at)
  tab.click("Split")
}

test "she splits the passage that will stop her, and open screens follow" with test_tabs {
  play(() => {
    cast = set_up_friday()
    (tab, anns, bos) =
      (cast.musician.open_tab("/"), cast.ann.open_tab("/"), screen_of(cast, cast.bo, 9))
    since = quiet_moment()
    tab.click("Open bars 9 to 16 of Nocturne")
    tab.click("Split this passage")
    expect tab.is_focused("The second part starts at bar")
    confirm_split(tab, "13")
    expect tab.address() == "/pieces/{cast.piece_id}"
    expect tab.has_text(css(".toasts"), "Split into bars 9 to 12 and bars 13 to 16.")

    board = cast.musician.open_tab("/")
    for is_restarted in [false, true] {
      if is_restarted {
        kill()
        start([])
        for it in [tab, anns, board] { it.reload() }
      }

      expect due_dates(tab)[..2]
        == ["Transcription due Friday 8 January", "Transcription due Saturday 9 January"]
      expect tab.count(css(".passage")) == 6
      expect anns.texts(css("tbody a"))[..2]
        == ["Bars 9 to 12 of Nocturne", "Bars 13 to 16 of Nocturne"]
      expect bos.has_text(css("h1"), "That passage has been removed or split")
      expect forecast(board)[..2] == [
        "You have 2 days of material left in Nocturne",
        "What will stop you first is bars 9 to 12, which nobody has claimed to transcribe.",
      ]
      expect board.texts(css(".entry p"))[0] == "Bo finished proofreading bars 1 to 8 of Nocturne."
      for name in ["Clara", "Ann", "Bo"] { expect mail_to(name, since) == [] }
    }
  })
}

test "the second part starts anywhere from the passage's second bar to its last" with test_tabs {
  play(() => {
    cast = set_up_friday()
    tab = screen_of(cast, cast.musician, 17)
    tab.click("Split this passage")
    for at in ["17", "25", "0", "10000"] {
      confirm_split(tab, at)
      expect tab.texts(css(".field-error")) == ["Choose a bar from 18 to 24."]
    }

    confirm_split(tab, "18")
    for (whole, at) in [("Bars 18 to 24", "24"), ("Bars 33 to 34", "34")] {
      tab.click(whole)
      tab.click("Split this passage")
      confirm_split(tab, at)
    }

    expect tab.has_text(css(".toasts"), "Split into bar 33 and bar 34.")
    expect tab.texts(css(".passage strong"))[2..]
      == ["Bar 17", "Bars 18 to 23", "Bar 24", "Bars 25 to 32", "Bar 33", "Bar 34"]
    for bar in [33, 34] {
      expect not screen_of(cast, cast.musician, bar).is_visible("Split this passage")
    }
  })
}

test "only she is offered a split, of what waits for a transcriber, even if learned or for later"
    with test_tabs {
  play(() => {
    cast = set_up_friday()
    cast.ann.send(cast.call(:claim_transcription, 9))
    cast.transcribe(17)
    for (person, bar) in [
      (cast.musician, 1),
      (cast.musician, 9),
      (cast.musician, 17),
      (cast.ann, 25),
    ] {
      expect not screen_of(cast, person, bar).is_visible("Split this passage")
    }

    cast.record_place(32)
    cast.edit_piece(it => Details { ..it, is_for_later: true })
    for bar in [29, 34] {
      tab = screen_of(cast, cast.musician, bar)
      tab.click("Split this passage")
      confirm_split(tab, "{bar}")
    }

    expect due_dates(cast.musician.open_tab("/pieces/{cast.piece_id}"))[3..]
      == ["Already learned", "For later", "For later"]
  })
}

test "a split is refused if the passage is claimed while her form is open" with test_tabs {
  play(() => {
    cast = set_up_friday()
    tab = screen_of(cast, cast.musician, 9)
    tab.click("Split this passage")
    if each(true, false) { tab.set_network(:offline, optional: true) }
    cast.ann.send(cast.call(:claim_transcription, 9))
    wait(2s)
    tab.set_network(:ok)
    confirm_split(tab, "13")
    expect tab.is_visible("Only a passage that's waiting for a transcriber can be split.")
    expect (cast.passage(9).bars, cast.passage(9).worker) == (span(9, 16), "Ann")
  })
}

test "she's told of her split, and it's made once, whatever the network does" with test_tabs {
  play(() => {
    cast = set_up_friday()
    tab = screen_of(cast, cast.musician, 9)
    tab.click("Split this passage")
    tab.set_network(each(:lost_request(1), :lost_reply(1), :lost_reply(3), :repeat(5s)))
    confirm_split(tab, "13")
    expect becomes_true(45s, () => tab.is_visible("Split into bars 9 to 12 and bars 13 to 16."))
    wait(45s)
    expect tab.address() == "/pieces/{cast.piece_id}"
    expect first_bars(cast) == [1, 9, 13, 17, 25, 33]
  })
}

test "any move since she opened the form stops a split, and none before that does" with test_tabs {
  play(() => {
    cast = set_up_friday()
    tab = screen_of(cast, cast.musician, 9)
    tab.click("Split this passage")
    for move in [Move.claim_transcription, :release] { cast.ann.send(cast.call(move, 9)) }
    wait(2s)
    confirm_split(tab, "13")
    expect tab.is_visible(
      "That passage has changed, so it hasn't been split. Please look at it again."
    )
    expect first_bars(cast).size == 5

    tab.click("Cancel")
    for move in [Move.claim_transcription, :release] { cast.bo.send(cast.call(move, 9)) }
    wait(2s)
    tab.click("Split this passage")
    confirm_split(tab, "13")
    expect first_bars(cast).size == 6
  })
}
