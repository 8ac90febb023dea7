import calls { Edit, Seen }
import test_tabs { css, open_tab }
import server/scenarios { becomes_true, wait }
import ../share/stages { Move }
import ./boards
import ./helpers {
  add_passages, add_piece, code_of, enlist, join_by_form, joined, musician, piece_removal,
  set_disabled, set_up, set_up_friday, signed_in, volunteer,
}
import ./main { play }
import ./passages
import ./pieces { Details }

with scenarios

test "a visitor follows her link, joins, asks, is let in, and later leaves" with test_tabs {
  play(() => {
    clara = musician("Clara")
    _ = add_piece(clara, "Nocturne", 34, pace: 4)
    (hers, link) = (clara.open_tab("/volunteers"), "/join/{code_of(clara)}")
    expect hers.value("Link").starts_with("http") and hers.value("Link").ends_with(link)

    his = open_tab(link, browser: "Bo's")
    join_by_form(his, "Bo")
    his.type("A few words about yourself", "Certified in 2019.")
    his.click("Ask to help")
    expect becomes_true(5s, () => hers.is_visible("Certified in 2019."))
    expect hers.is_visible("Bo@example.com")

    wait(1s)
    hers.click("Let Bo in")
    his.visit("/")
    his.click("Clara's board")
    his.click("Nocturne")
    expect his.count(css("form")) == 0 and not his.is_visible("Edit piece or pace")

    his.click("Work")
    his.click("Leave Clara's board")
    his.click("Yes, leave")
    expect clara.send(Server.team.mine()).volunteers.is_empty()
  })
}

test "her link tells each person how they stand with her" with test_tabs {
  play(() => {
    cast = set_up_friday()
    link = "/join/{code_of(cast.musician)}"
    cys = joined("Cy").open_tab(link)
    cys.click("Ask to help")
    expect cys.is_visible("You've asked to help. You'll see the work once Clara lets you in.")
    cys.visit("/")
    expect cys.is_visible("You've asked to help Clara, who hasn't answered yet.")

    expect cast.ann.open_tab(link).is_visible("You're one of Clara's volunteers.")
    hers = cast.musician.open_tab(link)
    expect hers.is_visible(
      "This is your own invitation link. Send it to people who might help you."
    )
  })
}

test "a volunteer can't change her pace, her place, her pieces or her passages" {
  play(() => {
    clara = musician("Clara")
    (bo, id) = (volunteer(clara, "Bo"), add_piece(clara, "Nocturne", 34, pace: 4))
    add_passages(clara, id, 1, 8)
    piece = bo.send(Server.boards.piece(id))
    faster = Edit.of(piece.details, Details { ..piece.details, pace: 9 })
    expect bo.send(Server.pieces.update(id, faster)) fails e and e.kind is :forbidden
    expect bo.send(Server.pieces.set_place(id, Edit.of(0, 4))) fails e and e.kind is :forbidden
    expect bo.send(piece_removal(clara, id)) fails e and e.kind is :forbidden
    expect add_passages(bo, id, 9, 16) fails e and e.kind is :forbidden
    expect bo.send(Server.passages.remove(piece.passages[0].id, Seen.of(0))) fails e
      and e.kind is :forbidden
  })
}

test "her board is closed to an admin, and to someone who has only asked, or was removed" {
  play(() => {
    (clara, asking, removed) = (musician("Clara"), joined("Mal"), joined("Bo"))
    id = add_piece(clara, "Nocturne", 34, pace: 4)
    clara.send(Server.team.dismiss(enlist(clara, removed)))
    asking.send(Server.team.ask(code_of(clara), ""))
    asking_id = copy clara.send(Server.team.mine()).asking[0].id
    board_id = clara.send(Server.boards.mine())?.musician_id else never
    for outsider in [asking, removed, signed_in("admin")] {
      expect outsider.send(Server.team.let_in(asking_id)) fails e and e.kind is :not_found
      expect outsider.send(Server.boards.piece(id)) fails e and e.kind is :not_found
      expect outsider.send(Server.boards.one(board_id)) fails e and e.kind is :not_found
      expect outsider.send(Server.boards.helped()).is_empty()
    }
  })
}

test "she declines someone and replaces her link, so they can't ask again" with test_tabs {
  play(() => {
    (clara, mal) = (musician("Clara"), joined("Mal"))
    asking = Server.team.ask(code_of(clara), "")
    mal.send(asking)
    expect clara.send(asking) fails e and e.message == "You can't volunteer on your own board."

    tab = clara.open_tab("/volunteers")
    tab.click("Decline Mal")
    tab.click("Replace the link")
    tab.click("Yes, replace")
    expect mal.send(asking) fails e and e.message.contains("Ask the musician for a new one.")
    expect clara.send(Server.team.mine()).asking.is_empty()
  })
}

test "she's told that a volunteer can't sign in, and what he holds, until he's enabled"
    with test_tabs {
  play(() => {
    cast = set_up()
    cast.bo.send(cast.call(:claim_transcription, 9))
    (board, volunteers) = (cast.musician.open_tab("/"), cast.musician.open_tab("/volunteers"))
    anns = cast.ann.open_tab("/")
    anns.click("Clara's board")
    set_disabled("Bo", true)
    wait(2s)
    expect board.texts(css(".reminders p")) == [
      "You need two volunteers: one to transcribe, and another to proofread.",
      "Bo can't sign in, and holds bars 9 to 16 of Nocturne.",
    ]
    expect volunteers.texts(css("li strong, li .badge")) == ["Ann", "Bo", "Can't sign in"]
    expect volunteers.has_text(css("main"), "You need at least two volunteers")
    expect anns.count(css(".reminders, .badge.danger")) == 0

    releasing = cast.musician.open_tab("/", browser: "phone")
    releasing.click("Open bars 9 to 16 of Nocturne to release the claim")
    expect releasing.is_visible("Release: bars 9 to 16 of Nocturne")

    set_disabled("Bo", false)
    wait(2s)
    expect board.count(css(".reminders")) == 0
    expect volunteers.texts(css("li strong, li .badge")) == ["Ann", "Bo"]
    expect not volunteers.has_text(css("main"), "You need at least two volunteers")
    signed_in("Bo").send(cast.call(:deliver_transcription, 9))
  })
}

test "a volunteer who can't sign in doesn't count as someone who could proofread" with test_tabs {
  play(() => {
    cast = set_up()
    cy = volunteer(cast.musician, "Cy")
    cast.transcribe(1)
    moves: List<Move> = [
      :claim_proofreading, :send_back, :claim_transcription, :deliver_transcription,
    ]
    for move in moves { cy.send(cast.call(move, 1, note: "I'll redo it.")) }
    tab = cast.musician.open_tab("/")
    expect tab.count(css(".reminders")) == 0

    set_disabled("Bo", true)
    wait(2s)
    expect tab.texts(css(".reminders p")) == [
      "All your volunteers who can sign in have transcribed bars 1 to 8 of Nocturne. Invite another to proofread.",
    ]
  })
}
