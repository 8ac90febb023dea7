import test_server { every_time }
import test_tabs { css }
import server/scenarios { becomes_true, wait }
import ./helpers { enlist, joined, musician, set_up, set_up_friday }
import ./main { play }
import ./team

with scenarios

test "a newcomer starts a board, which is nobody else's" with test_tabs {
  play(() => {
    tab = joined("Clara").open_tab("/")
    tab.click("Start my board")
    expect tab.is_visible("Add a piece")
    expect tab.is_visible("You need two volunteers: one to transcribe, and another to proofread.")
    expect joined("Bo").send(Server.boards.mine()) is none
  })
}

test "a volunteer starts a board of their own, and keeps their work" with test_tabs {
  play(() => {
    cast = set_up_friday()
    cast.ann.send(cast.call(:claim_transcription, 9))
    tab = cast.ann.open_tab("/")
    tab.click("Account")
    tab.click("Start my own board")
    tab.click("My board")
    expect tab.texts(css("h1")) == ["You have no piece in progress"]
    tab.click("Work")
    expect tab.texts(css(".held h3")) == ["Bars 9 to 16 of Nocturne"]
  })
}

// A scene has no limit on memory, so here it's the network that keeps the boards from coming.
test "someone whose work can't be loaded still has their own board, and can leave any other"
    with test_tabs {
  (has_own_board, address) = (each(true, false), each("/", "/work"))
  play(() => {
    (cast, dora) = (set_up(), musician("Dora"))
    _ = enlist(dora, cast.ann)
    if has_own_board { cast.ann.send(Server.boards.start()) }
    tab = cast.ann.open_tab("/account")
    tab.set_network(:lost_request(every_time), only: "POST /_calls/boards/helped")
    tab.visit(address)
    if has_own_board and address == "/" {
      expect tab.is_visible("You have no piece in progress")
      tab.click("Work")
    }

    expect tab.is_visible("Leave Clara's board") and tab.is_visible("Leave Dora's board")
    wait(each(1s, 1m))
    tab.click("Leave Dora's board")
    tab.click("Yes, leave")
    expect dora.send(Server.team.mine()).volunteers.is_empty()

    tab.set_network(:ok)
    expect becomes_true(40s, () => tab.is_visible("Transcribe: bars 1 to 8 of Nocturne"))
    expect not tab.is_visible("Leave Dora's board")
  })
}

test "My board opens her forecast from every screen, by mouse or keyboard" with test_tabs {
  (also_volunteers, is_by_mouse) = (each(false, true), each(true, false))
  play(() => {
    cast = set_up_friday()
    if also_volunteers { _ = enlist(musician("Dora"), cast.musician) }
    (piece, passage) = ("/pieces/{cast.piece_id}", "/passages/{cast.passage(9).id}")
    for address in ["/volunteers", "/calendar", "/account", piece, passage] {
      tab = cast.musician.open_tab(address)
      if is_by_mouse {
        tab.click("My board")
      } else {
        tab.press_in("Bars Ahead", "tab")
        expect tab.is_focused("My board")
        tab.press("enter")
      }

      expect tab.texts(css("h1")) == ["You have 2 days of material left in Nocturne"]
      expect tab.texts(css("nav [aria-current=page]")) == ["My board"]
    }
  })
}
