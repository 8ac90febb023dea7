import tasks
import test_tabs { css }
import server/backend { fake_user }
import server/saved_state { fake_tx }
import server/scenarios { wait }
import ./boards
import ./helpers {
  add_piece, joined, musician, piece_has_changed, piece_removal, set_up, set_up_friday,
}
import ./main { play }
import ./state { board_of }

with scenarios

test "she adds a piece, changes its pace, records her place and removes it" with test_tabs {
  play(() => {
    tab = musician("Clara").open_tab("/")
    tab.click("Add a piece")
    tab.type("Title", "Nocturne")
    tab.type("Composer", "Chopin")
    tab.type("Length in bars", "34")
    tab.type("Pace in bars a day", "4")
    tab.type("Instructions for volunteers", "Bar over bar, please.")
    tab.click("Add the piece")
    expect tab.is_visible("Chopin. 34 bars, not begun, at 4 bars a day.")
    expect tab.is_visible("Bar over bar, please.")

    tab.type("Learned through bar, in Nocturne", "6")
    tab.click("Save my place in Nocturne")
    tab.click("Edit piece or pace")
    tab.type("Pace in bars a day", "1")
    tab.click("Save")
    expect tab.is_visible("Chopin. Learned through bar 6 of 34, at 1 bar a day.")

    tab.click("Edit piece or pace")
    tab.click("Remove this piece")
    tab.click("Remove")
    expect tab.address() == "/" and tab.count(css(".piece")) == 0
  })
}

test "a pace of nothing, or a place past the end, is explained" with test_tabs {
  play(() => {
    clara = musician("Clara")
    tab = clara.open_tab("/pieces/{add_piece(clara, "Nocturne", 34, pace: 4, place: 20)}")
    tab.type("Learned through bar, in Nocturne", "35")
    tab.click("Save my place in Nocturne")
    expect tab.is_visible("Your place can't be bar 35 in a piece that ends at bar 34.")

    tab.click("Edit piece or pace")
    tab.type("Length in bars", "19")
    tab.click("Save")
    expect tab.is_visible("Your place can't be bar 20 in a piece that ends at bar 19.")
    tab.type("Pace in bars a day", "0")
    tab.click("Save")
    expect tab.is_visible("Enter a pace from 1 to 999 bars a day.")
  })
}

test "a title has up to 120 characters, and instructions up to 1,000" with test_tabs {
  play(() => {
    cast = set_up_friday()
    tab = cast.musician.open_tab("/pieces/{cast.piece_id}/edit")
    attempts: List<(Int, Int, List<Text>)> = [
      (121, 1_000, ["Enter a title of up to 120 characters."]),
      (120, 1_001, ["Keep this to 1,000 characters."]),
      (120, 1_000, []),
    ]
    for (title_size, instructions_size, problems) in attempts {
      expect cast.musician.send(Server.pieces.to_edit(cast.piece_id)).title == "Nocturne"
      tab.type("Title", "é".repeat(title_size))
      tab.type("Instructions for volunteers", "é".repeat(instructions_size))
      tab.click("Save")
      expect tab.texts(css(".field-error")) == problems
    }

    saved = cast.musician.send(Server.pieces.to_edit(cast.piece_id))
    expect saved.title == "é".repeat(120) and saved.instructions == "é".repeat(1_000)
  })
}

test "a screen that's behind can't undo the place that she saved since" {
  play(() => {
    clara = musician("Clara")
    id = add_piece(clara, "Nocturne", 34, pace: 4)
    _ = clara.send(Server.pieces.set_place(id, Edit.of(0, 12)))
    expect clara.send(Server.pieces.set_place(id, Edit.of(0, 4))) fails e
      and e.code == "changed_elsewhere"
  })
}

test "a piece is added once, whatever the network does" with test_tabs {
  play(() => {
    clara = musician("Clara")
    tab = clara.open_tab("/new-piece")
    tab.type("Title", "Nocturne")
    tab.type("Length in bars", "34")
    tab.type("Pace in bars a day", "4")
    tab.set_network(each(:lost_request(1), :lost_reply(1), :repeat(5s)))
    tab.click("Add the piece")
    wait(45s)
    expect clara.send(Server.boards.mine())?.pieces.size == 1
  })
}

test "a stranger can't see or change her piece, or add one without a board" {
  play(() => {
    (clara, stranger) = (musician("Clara"), joined("Mal"))
    id = add_piece(clara, "Nocturne", 34, pace: 4)
    expect stranger.send(Server.boards.piece(id)) fails e and e.kind is :not_found
    expect stranger.send(Server.pieces.set_place(id, Edit.of(0, 4))) fails e
      and e.kind is :not_found
    expect add_piece(stranger, "Waltz", 16, pace: 4) fails e and e.kind is :forbidden
  })
}

test "her board takes 500 pieces, counting those that are learned or for later" with test_tabs {
  set_time_limit(5m)
  play(() => {
    (clara, dora) = (musician("Clara"), musician("Dora"))
    learned_id = add_piece(clara, "Minuet", 16, pace: 4, place: 16)
    for number in 2..=500 {
      _ = add_piece(clara, "Study {number}", 8, pace: 4, is_for_later: number > 400)
    }

    tab = clara.open_tab("/new-piece")
    tab.type("Title", "Nocturne")
    tab.type("Length in bars", "24")
    tab.type("Pace in bars a day", "4")
    tab.click("Add the piece")
    expect tab.is_visible(
      "A board can have up to 500 pieces. Remove a piece that you've finished with."
    )
    expect clara.send(Server.boards.mine())?.pieces.size == 500
    _ = add_piece(dora, "Waltz", 16, pace: 4)

    editor = clara.open_tab("/pieces/{learned_id}/edit", browser: "phone")
    editor.click("Remove this piece")
    editor.click("Remove")
    tab.click("Add the piece")
    expect tab.is_visible("24 bars, not begun, at 4 bars a day.")
  })
}

test "a board that's already over one limit is only refused more of that kind" {
  (piece_count, passage_count) = each((600, 1), (60, 10_100))
  var db = board_of(piece_count, passage_count), tx = fake_tx("clara", Moment.epoch())
  (clara, waltz) = (fake_user("clara"), Details { title: "Waltz", bar_count: 8, pace: 2 })
  if piece_count == 600 {
    expect add(clara, edit db, edit tx, waltz, 0) fails calls.CallError(e)
      and e.message.contains("500 pieces")
    expect passages.add(clara, edit db, edit tx, "nocturne", 9, 16, none).size == 1
  } else {
    expect db.pieces.has(add(clara, edit db, edit tx, waltz, 0))
    expect passages.add(clara, edit db, edit tx, "nocturne", 9, 16, none) fails calls.CallError(e)
      and e.message.contains("10,000 passages")
  }
}

test "a piece isn't removed if work arrives while she's confirming" with test_tabs {
  is_same_piece = each(true, false)
  play(() => {
    nocturne = set_up()
    waltz = nocturne.with_piece("Waltz", 8, pace: 2, in_passages_of: 8)
    tab = nocturne.musician.open_tab("/pieces/{nocturne.piece_id}/edit")
    tab.click("Remove this piece")
    (if is_same_piece { nocturne } else { waltz }).transcribe(1)
    wait(2s)
    tab.click("Remove")
    if is_same_piece {
      expect tab.is_visible(piece_has_changed)
      story = nocturne.musician.send(Server.boards.passage(nocturne.passage(1).id))
      expect story.entries.map(it => it.move) == [:claim_transcription, :deliver_transcription]
      tab.click("Remove this piece")
      tab.click("Remove")
    }

    expect tab.texts(css(".piece h3")) == ["Waltz"]
  })
}

test "a piece that was edited after she opened it isn't removed at the first try" with test_tabs {
  play(() => {
    clara = musician("Clara")
    id = add_piece(clara, "Nocturne", 34, pace: 4)
    (tab, was) = (clara.open_tab("/pieces/{id}/edit"), clara.send(Server.pieces.to_edit(id)))
    _ = clara.send(Server.pieces.update(id, Edit.of(was, Details { ..was, pace: 2 })))
    wait(2s)
    for pieces_left in [1, 0] {
      tab.click("Remove this piece")
      tab.click("Remove")
      expect clara.send(Server.boards.mine())?.pieces.size == pieces_left
    }
  })
}

test "of a move and its piece's removal at once, just one happens" {
  play(() => {
    cast = set_up()
    cast.finish(1)
    (reopening, removing) =
      (cast.call(:reopen, 1, "See bar 3."), piece_removal(cast.musician, cast.piece_id))
    (reopened, removed) = simulate(only: [], () => {
      tasks.all(() => cast.musician.post_call(reopening), () => cast.musician.post_call(removing))
    })

    if reopened.status() == 200 {
      expect removed.contains(piece_has_changed) and cast.passage(1).stage == :to_proofread
    } else {
      expect (reopened.status(), removed.status()) == (404, 200)
    }
  })
}
