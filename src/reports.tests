// These read the forecast back from the page, and compare it with answers worked out by hand.
import test_tabs { css }
import time { Date }
import server/scenarios { becomes_true, move_clock, wait }
import ../share/calendar { Calendar, first_calendar, january, shift }
import ./helpers {
  add_passages, add_piece, arrival, Cast, code_of, due_dates, enlist, forecast, go_to, joined,
  musician, running_late, set_calendar, set_disabled, set_up, set_up_friday, set_zone, signed_in,
  volunteer, weekdays,
}
import ./main { play }
import ./team

with scenarios

test "the forecast counts whole days up to the first gap, and follows the work" with test_tabs {
  play(() => {
    cast = set_up()
    tab = cast.musician.open_tab("/")
    expect forecast(tab) == [
      "You have no material left in Nocturne",
      "What's stopping you is bars 1 to 8, which nobody has claimed to transcribe.",
      "You'll reach it on Tuesday 2 March. Nobody has promised a date.",
    ]

    // Bars 6 to 16 are 11 bars, which is under 3 days at 4 a day. Bars 25 to 32 are past the gap.
    for bar in [1, 9, 25] { cast.finish(bar) }
    cast.transcribe(17)
    cast.record_place(5)
    wait(2s)
    expect forecast(tab) == [
      "You have 2 days of material left in Nocturne",
      "What will stop you first is bars 17 to 24, which nobody has claimed to proofread.",
      "You'll reach it on Thursday 4 March. Nobody has promised a date.",
    ]

    cast.bo.send(cast.call(:claim_proofreading, 17))
    wait(2s)
    expect tab.texts(css(".outlook")) == [
      "Ready to learn: bars 6 to 16, which is 2 days of material. The first gap is bars 17 to 24, which Bo is proofreading.",
    ]

    // Closing the gap brings in what was beyond it, so she has 27 bars.
    cast.bo.send(cast.call(:deliver_proofreading, 17))
    cast.ann.send(cast.call(:claim_transcription, 33))
    expect becomes_true(5s, () => forecast(tab)[1].ends_with("which Ann is transcribing."))
    expect forecast(tab)[0] == "You have 6 days of material left in Nocturne"
  })
}

test "with no pieces, she's asked to add one, and her volunteers are told that nothing is urgent"
    with test_tabs {
  play(() => {
    clara = musician("Clara")
    expect forecast(clara.open_tab("/"))
      == ["You have no piece in progress", "Add the piece that you'll learn next."]
    anns = volunteer(clara, "Ann").open_tab("/")
    anns.click("Clara's board")
    expect forecast(anns) == ["Clara has no piece in progress", "Nothing is urgent."]
  })
}

test "a piece's screen says how it stands, from no material to its end" with test_tabs {
  play(() => {
    go_to(january(8))
    cast = set_up()
    tab = cast.musician.open_tab("/pieces/{cast.piece_id}")
    expect tab.texts(css(".outlook")) == [
      "No material is ready. The first gap is bars 1 to 8, which nobody has claimed to transcribe.",
    ]

    for bar in [1, 9, 17, 25, 33] { cast.finish(bar) }
    wait(2s)
    expect tab.texts(css(".outlook"))
      == ["Ready to learn: bars 1 to 34, which is 8 days of material. That's the end of the piece."]
    anns = cast.ann.open_tab("/")
    anns.click("Clara's board")
    expect forecast(anns)[0] == "Clara has 8 days of material left, with no gaps"

    tab.type("Learned through bar, in Nocturne", "34")
    tab.click("Save my place in Nocturne")
    expect tab.texts(css(".outlook")) == ["Learned to the end."]
  })
}

test "her forecast calls the gap's holder you, and tells another volunteer their name"
    with test_tabs {
  play(() => {
    cast = set_up_friday()
    cast.ann.send(cast.call(:claim_transcription, 9))
    for (person, who_is) in [(cast.ann, "you are"), (cast.bo, "Ann is")] {
      tab = person.open_tab("/")
      tab.click("Clara's board")
      expect forecast(tab)[1]
        == "What will stop Clara first is bars 9 to 16, which {who_is} transcribing."
    }
  })
}

test "the first stop is the nearest in time, among the pieces in progress" with test_tabs {
  play(() => {
    // The nocturne has 7 bars at 4 a day. The waltz has more, 10, but at 8 a day they go sooner.
    nocturne = set_up()
    clara = copy nocturne.musician
    nocturne.finish(1)
    nocturne.record_place(1)
    waltz = nocturne.with_piece("Waltz", 40, pace: 8)
    waltz.add_passages(1, 10, size: 10)
    waltz.add_passages(21, 40)
    waltz.finish(1)

    // None of these can stop her, though each has less material.
    prelude = nocturne.with_piece("Prelude", 2, pace: 8, in_passages_of: 8)
    prelude.finish(1)
    _ = add_piece(clara, "Minuet", 16, pace: 4, place: 16)
    _ = add_piece(clara, "Fugue", 9, pace: 1, is_for_later: true)

    tab = clara.open_tab("/")
    expect forecast(tab) == [
      "You have 1 day of material left in Waltz",
      "What will stop you first is bars 11 to 20, for which there's no passage yet.",
    ]
    expect tab.texts(css(".shelf-learning h3")) == ["Nocturne", "Waltz", "Prelude"]
    expect tab.texts(css(".shelf-for_later h3")) == ["Fugue"]
    expect tab.texts(css(".shelf-learned h3")) == ["Minuet"]
  })
}

test "of two gaps that are exactly as near, she's told of the older piece's" with test_tabs {
  play(() => {
    // The nocturne has 8 bars at 4 a day, and the air has 4 at 2 a day. The air is added second,
    // though its title and the clock both say otherwise.
    nocturne = set_up()
    nocturne.finish(1)
    move_clock(-1h)
    air = nocturne.with_piece("Air", 20, pace: 2, in_passages_of: 4)
    air.finish(1)
    expect forecast(air.musician.open_tab("/"))[0] == "You have 2 days of material left in Nocturne"
  })
}

test "one press records a day's bars and says what's left, up to the end" with test_tabs {
  play(() => {
    cast = set_up()
    for bar in [25, 33] { cast.finish(bar) }
    cast.record_place(27)
    tab = cast.musician.open_tab("/")
    expect forecast(tab) == [
      "You have 1 day of material left, with no gaps",
      "Every piece in progress is proofread to its end.",
    ]

    tab.click("I've learned bars 28 to 31 of Nocturne")
    expect tab.has_text(css(".toasts"), "bars 32 to 34, which is less than a day of material.")
    wait(1s)
    tab.click("I've learned bars 32 to 34 of Nocturne")
    expect forecast(tab)[0] == "You have no piece in progress"
  })
}

test "with no gaps, she has the days of her longest piece, and not their sum" with test_tabs {
  play(() => {
    cast = set_up()
    for bar in [25, 33] { cast.finish(bar) }
    cast.record_place(24)
    prelude = cast.with_piece("Prelude", 5, pace: 1, in_passages_of: 8)
    prelude.finish(1)
    expect forecast(cast.musician.open_tab("/"))[0]
      == "You have 5 days of material left, with no gaps"
  })
}

test "her place doesn't move by itself, and a volunteer is told how old it is" with test_tabs {
  play(() => {
    cast = set_up()
    cast.finish(1)
    wait(73h)
    tab = cast.ann.open_tab("/")
    expect tab.texts(css("tbody .need, tbody .as-of"))[..2]
      == ["Transcription was due Monday 1 March", "Transcription was due Wednesday 3 March"]
    tab.click("Clara's board")
    expect forecast(tab)[0] == "Clara has 2 days of material left in Nocturne"
    expect tab.texts(css(".recorded")) == ["This is Clara's place as of 3 days ago."]

    cast.record_place(4)
    expect becomes_true(5s, () => tab.is_visible("This is Clara's place as of now."))
  })
}

test "the strip draws each stretch at its share of the piece" with test_tabs {
  play(() => {
    cast = set_up().with_piece("Waltz", 50, pace: 4, place: 4)
    cast.add_passages(1, 30, size: 10)
    cast.finish(1)
    cast.transcribe(11)
    tab = cast.musician.open_tab("/pieces/{cast.piece_id}")
    for (paint, left, width) in [
      ("learned", 0, 8), ("ready", 8, 12), ("begun", 20, 20), ("waiting", 40, 20),
    ] {
      expect tab.attribute(css(".strip .{paint}"), "style") == "left: {left}%; width: {width}%;"
    }
  })
}

test "a volunteer is offered the work of all their boards, earliest due first" with test_tabs {
  play(() => {
    (cast, fanny) = (set_up(), musician("Fanny"))
    _ = enlist(fanny, cast.ann)
    add_passages(fanny, add_piece(fanny, "Waltz", 30, pace: 10, place: 1), 3, 30, size: 14)
    _ = add_piece(fanny, "Fugue", 8, pace: 1, in_passages_of: 8, is_for_later: true)
    cast.record_place(8)
    cast.transcribe(25)
    cast.bo.send(cast.call(:claim_transcription, 33))

    tab = cast.ann.open_tab("/")
    expect tab.is_visible("To claim, earliest due first")
    expect tab.texts(css("tbody a, tbody .need, tbody .as-of")) == [
      "Bars 9 to 16 of Nocturne",
      "Transcription was due Saturday 27 February",
      "Bars 3 to 16 of Waltz",
      "Transcription was due Saturday 27 February",
      "Bars 17 to 30 of Waltz",
      "Transcription was due Sunday 28 February",
      "Bars 17 to 24 of Nocturne",
      "Transcription due Monday 1 March",
      "Bars 1 to 8 of Fugue",
      "For later",
      "as of now",
      "Bars 1 to 8 of Nocturne",
      "Already learned",
      "as of now",
    ]
    expect tab.texts(css(".musician small")).sorted()
      == ["Clara has no material left in Nocturne.", "Fanny has no material left in Waltz."]

    tab.click("Transcribe: bars 3 to 16 of Waltz")
    expect tab.texts(css(".held h3")) == ["Bars 3 to 16 of Waltz"]
      and tab.count(css("tbody a")) == 5
    expect cast.bo.open_tab("/").is_visible("Proofread: bars 25 to 32 of Nocturne")
  })
}

test "a proofreader's screens show only what's left for them to do" with test_tabs {
  play(() => {
    cast = set_up()
    cast.finish(9)
    cast.transcribe(17)
    tab = cast.bo.open_tab("/")
    expect tab.count(css(".held")) == 0
    expect tab.texts(css("tbody td:nth-child(4)"))
      == ["Transcription", "Proofreading", "Transcription", "Transcription"]
    expect tab.texts(css(".need.danger")) == ["Transcription was due Saturday 27 February"]
    expect tab.texts(css(".need.warning"))
      == ["Proofreading due Friday 5 March", "Transcription due Friday 5 March"]

    tab.click("Bars 1 to 8 of Nocturne")
    expect tab.is_visible("Nobody has claimed it yet.")
      and not tab.is_visible("Remove this passage")
  })
}

test "she's told how long the passage that will stop her has been held" with test_tabs {
  play(() => {
    cast = set_up()
    wait(48h)
    cast.ann.send(cast.call(:claim_transcription, 1))
    wait(97h)
    tab = cast.musician.open_tab("/")
    expect tab.texts(css(".since")) == ["It was claimed 4 days ago."]
    tab.click("Open bars 1 to 8 of Nocturne")
    tab.click("Release: bars 1 to 8 of Nocturne")
    tab.click("Confirm")
    expect tab.is_visible("Waiting for a transcriber.")
  })
}

test "a claim was made just now for its first minute, and so is the next one" with test_tabs {
  play(() => {
    cast = set_up()
    tab = cast.musician.open_tab("/")
    for _ in 0..2 {
      cast.ann.send(cast.call(:claim_transcription, 1))
      var heard = List<Text>()
      for _ in 0..130 {
        wait(1s)
        for sentence in tab.texts(css(".since")) {
          if heard.last() != sentence { heard.push(sentence) }
        }
      }

      expect heard == [
        "It was claimed just now.",
        "It was claimed 1 minute ago.",
        "It was claimed 2 minutes ago.",
      ]
      cast.ann.send(cast.call(:release, 1))
    }
  })
}

test "she's told when none of her volunteers may proofread a passage" with test_tabs {
  play(() => {
    (cast, cy) = (set_up(), joined("Cy"))
    for bar in [1, 9] { cast.transcribe(bar) }
    moves: List<Move> = [
      :claim_proofreading, :send_back, :claim_transcription, :deliver_transcription,
    ]
    for move in moves { cast.bo.send(cast.call(move, 1, note: "I'll redo it.")) }
    cy.send(Server.team.ask(code_of(cast.musician), ""))

    tab = cast.musician.open_tab("/")
    expect tab.texts(css(".reminders p")) == [
      "1 person is asking to help.",
      "All your volunteers have transcribed bars 1 to 8 of Nocturne. Invite another to proofread.",
    ]
    _ = enlist(cast.musician, cy)
    expect becomes_true(5s, () => tab.count(css(".reminders")) == 0)
  })
}

// ## Which gap comes first

// On this day she adds a waltz, which is like the nocturne but at 7 bars a day.
fn add_waltz(nocturne: Cast, day: Date) -> Cast {
  go_to(day)
  nocturne.with_piece("Waltz", 34, pace: 7, in_passages_of: 8)
}

// Her headline, and the sentence that says when she'll reach the gap.
fn first_stop(cast: Cast) -> (Text, Text) {
  tab = cast.musician.open_tab("/")
  (forecast(tab)[0], arrival(tab).cut('.').0)
}

test "the first stop is the gap with the earliest date, though another has less material"
    with test_tabs {
  play(() => {
    nocturne = set_up_friday()
    add_waltz(nocturne, january(10)).finish(1)
    expect forecast(nocturne.musician.open_tab("/")) == [
      "You have 2 days of material left in Nocturne",
      "What will stop you first is bars 9 to 16, which nobody has claimed to transcribe.",
      "You'll reach it on Monday 11 January. Nobody has promised a date.",
    ]
    anns = nocturne.ann.open_tab("/")
    expect anns.is_visible("Clara has 2 days of material left in Nocturne.")
    anns.click("Clara's board")
    expect forecast(anns)[0] == "Clara has 2 days of material left in Nocturne"

    // The nocturne's gap moves to Wednesday 13.
    nocturne.record_place(0)
    expect first_stop(nocturne)
      == ("You have 1 day of material left in Waltz", "You'll reach it on Tuesday 12 January")
  })
}

test "bars in no passage are dated as a passage there would be" with test_tabs {
  play(() => {
    nocturne = set_up_friday()
    for bar in [9, 17, 25, 33] { nocturne.remove_passage(bar) }
    add_waltz(nocturne, january(10)).finish(1)
    expect forecast(nocturne.musician.open_tab("/")) == [
      "You have 2 days of material left in Nocturne",
      "What will stop you first is bars 9 to 34, for which there's no passage yet.",
    ]

    nocturne.record_place(0)
    expect first_stop(nocturne).0 == "You have 1 day of material left in Waltz"
  })
}

test "the gaps' dates go by her practice days" with test_tabs {
  play(() => {
    // She now reaches the nocturne's gap on Wednesday 13.
    nocturne = set_up_friday()
    set_calendar(nocturne.musician, Calendar { ..first_calendar, practice_days: weekdays })
    add_waltz(nocturne, january(10)).finish(1)
    expect first_stop(nocturne)
      == ("You have 1 day of material left in Waltz", "You'll reach it on Tuesday 12 January")
  })
}

test "of two gaps on the same date, the one with less material before it is first" with test_tabs {
  play(() => {
    nocturne = set_up_friday()
    add_waltz(nocturne, january(9)).finish(1)
    expect first_stop(nocturne)
      == ("You have 1 day of material left in Waltz", "You'll reach it on Monday 11 January")
  })
}

test "a piece with no material is first, and then the earliest gap, even if its date has passed"
    with test_tabs {
  play(() => {
    nocturne = set_up_friday()
    waltz = add_waltz(nocturne, january(12))
    expect first_stop(nocturne)
      == ("You have no material left in Waltz", "You'll reach it on Wednesday 13 January")
    waltz.finish(1)
    expect first_stop(nocturne)
      == ("You have 2 days of material left in Nocturne", "You needed it on Monday 11 January")
  })
}

test "of two pieces with no material, the one that she needed earlier is first" with test_tabs {
  play(() => {
    nocturne = set_up_friday()
    _ = add_waltz(nocturne, january(9))
    go_to(january(10))
    nocturne.record_place(8)
    expect first_stop(nocturne)
      == ("You have no material left in Waltz", "You'll reach it on Sunday 10 January")
  })
}

test "a gap's date counts from when her next bar was proofread, and not claimed" with test_tabs {
  play(() => {
    go_to(january(8))
    nocturne = set_up()
    nocturne.transcribe(1)
    nocturne.bo.send(nocturne.call(:claim_proofreading, 1))
    add_waltz(nocturne, january(10)).finish(1)
    nocturne.bo.send(nocturne.call(:deliver_proofreading, 1))
    expect due_dates(nocturne.musician.open_tab("/pieces/{nocturne.piece_id}"))[0]
      == "Transcription due Sunday 10 January"
    expect first_stop(nocturne)
      == ("You have 1 day of material left in Waltz", "You'll reach it on Tuesday 12 January")
  })
}

// ## Whether it will arrive in time

test "she's told whether the promise for her first stop is in time, late or past" with test_tabs {
  play(() => {
    cast = set_up_friday()
    tab = cast.musician.open_tab("/")
    cast.ann.send(cast.call(:claim_transcription, 9))
    expect arrival(tab) == "You'll reach it on Monday 11 January. Nobody has promised a date."

    cast.ann.send(cast.promise(9, january(8)))
    expect arrival(tab)
      == "You'll reach it on Monday 11 January. Ann has promised the transcription by Friday 8 January, which is in time."
    expect not tab.is_visible("Running late")

    cast.ann.send(cast.promise(9, january(10)))
    expect arrival(tab)
      == "You'll reach it on Monday 11 January. Ann has promised the transcription by Sunday 10 January, which is 2 days late."
    expect running_late(tab) == ["Bars 9 to 16 of Nocturne"]

    // Her volunteers see neither.
    his = cast.bo.open_tab("/")
    his.click("Clara's board")
    expect forecast(his).size == 2 and not his.is_visible("Running late")

    // It's late as well as past, and she reaches it today.
    go_to(january(11))
    expect arrival(tab)
      == "You'll reach it on Monday 11 January. Ann promised the transcription by Sunday 10 January, and that has passed."
    expect forecast(tab)[0] == "You have 2 days of material left in Nocturne"
    tab.click("Bars 9 to 16 of Nocturne")
    expect tab.is_visible("Being transcribed by Ann.")
  })
}

test "an open screen stops saying that a promise is in time at midnight" with test_tabs {
  play(() => {
    cast = set_up_friday()
    cast.ann.send(cast.call(:claim_transcription, 9))
    cast.ann.send(cast.promise(9, january(8)))
    go_to(january(8), hour: 23)
    tab = cast.musician.open_tab("/")
    wait(59m)
    expect arrival(tab).ends_with("which is in time.")
    wait(1m)
    expect arrival(tab).ends_with("by Friday 8 January, and that has passed.")
  })
}

test "each step has its own promise, which her new place can make late" with test_tabs {
  play(() => {
    cast = set_up_friday()
    (tab, piece) = (cast.musician.open_tab("/"), cast.bo.open_tab("/pieces/{cast.piece_id}"))
    cast.ann.send(cast.call(:claim_transcription, 9))
    cast.ann.send(cast.promise(9, january(8)))
    cast.ann.send(cast.call(:deliver_transcription, 9))
    cast.bo.send(cast.call(:claim_proofreading, 9))
    expect due_dates(piece)[0] == "Proofreading due Sunday 10 January"
    expect piece.count(css(".promise")) == 0

    cast.bo.send(cast.promise(9, january(10)))
    expect arrival(tab)
      .ends_with("Bo has promised the proofreading by Sunday 10 January, which is in time.")
    cast.record_place(4)
    expect arrival(tab)
      == "You'll reach it on Sunday 10 January. Bo has promised the proofreading by Sunday 10 January, which is 1 day late."

    cast.bo.send(cast.call(:send_back, 9, note: "See bar 9."))
    expect due_dates(piece)[0] == "Transcription was due Thursday 7 January"
    expect piece.count(css(".promise")) == 0
  })
}

test "while she can't begin, only her next bar's passage is running late" with test_tabs {
  play(() => {
    go_to(january(8))
    cast = set_up()
    go_to(january(15))
    tab = cast.musician.open_tab("/")
    expect arrival(tab) == "You needed it on Saturday 9 January. Nobody has promised a date."
    expect running_late(tab) == ["Bars 1 to 8 of Nocturne"]
    expect tab.texts(css(".running-late small"))
      == ["Transcription was due Wednesday 6 January. Nobody has promised a date."]
  })
}

test "the five earliest due are listed as running late, and the rest are counted" with test_tabs {
  play(() => {
    cast = set_up_friday()
    waltz = cast.with_piece("Waltz", 40, pace: 8, in_passages_of: 8)
    waltz.finish(1)
    tab = cast.musician.open_tab("/")

    // The waltz's are due on the 7th, 8th, 9th and 10th, and the nocturne's on the 8th, 10th, 12th
    // and 14th.
    go_to(january(10))
    earliest: List<Text> = [
      "Bars 9 to 16 of Waltz", "Bars 9 to 16 of Nocturne", "Bars 17 to 24 of Waltz",
      "Bars 25 to 32 of Waltz", "Bars 17 to 24 of Nocturne",
    ]
    expect running_late(tab) == earliest[..4]
    for (day, rest) in [(11, "1 more passage is"), (15, "3 more passages are")] {
      go_to(january(day))
      expect running_late(tab) == earliest
      expect tab.texts(css(".running-late p")) == ["{rest} running late."]
    }
  })
}

test "in Auckland it's already Saturday" with test_tabs {
  play(() => {
    cast = set_up_friday()
    cast.ann.send(cast.call(:claim_transcription, 9))
    tab = cast.musician.open_tab("/")
    set_zone(cast.musician, "Pacific/Auckland")
    expect arrival(tab) == "You'll reach it on Tuesday 12 January. Nobody has promised a date."
    expect cast.ann.send(cast.promise(9, january(8))) fails e
      and e.message == "Choose a date from today, Saturday 9 January, to 365 days ahead."
    cast.ann.send(cast.promise(9, shift(january(9), 365)))
  })
}

test "a disabled holder's promise counts as none, and so does an earlier claim's" with test_tabs {
  play(() => {
    cast = set_up_friday()
    for (bar, day) in [(9, 8), (17, 20)] {
      cast.bo.send(cast.call(:claim_transcription, bar))
      cast.bo.send(cast.promise(bar, january(day)))
    }

    (tab, anns) = (cast.musician.open_tab("/"), cast.ann.open_tab("/pieces/{cast.piece_id}"))
    screen = anns.screen()
    set_disabled("Bo", true)
    expect arrival(tab).ends_with("Nobody has promised a date.") and running_late(tab) == []
    expect anns.screen() == screen

    set_disabled("Bo", false)
    expect arrival(tab)
      .ends_with("Bo has promised the transcription by Friday 8 January, which is in time.")
    expect running_late(tab) == ["Bars 17 to 24 of Nocturne"]

    bo = signed_in("Bo")
    cast.dismiss("Bo")
    _ = enlist(cast.musician, bo)
    bo.send(cast.call(:claim_transcription, 9))
    expect arrival(tab).ends_with("Nobody has promised a date.") and cast.passage(9).promise is none

    cast.edit_piece(it => Details { ..it, is_for_later: true })
    bo.send(cast.promise(9, january(20)))
    expect due_dates(anns) == ["For later", "For later", "For later", "For later"]
    expect anns.texts(css(".promise")) == ["Bo promised it by Wednesday 20 January."]
    go_to(january(21))
    expect arrival(tab) == "" and not tab.is_visible("Running late")
  })
}
