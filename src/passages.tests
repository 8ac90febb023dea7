import calls { Edit }
import tasks
import test_tabs { css }
import server/scenarios { TestClient, wait }
import ./boards { musician }
import ./main { play }
import ./pieces { add_piece, Details }
import ./team { volunteer }
import ./work { set_up }

with scenarios

pub fn add_passages(owner: TestClient, piece_id: Str, first: Int, last: Int, size: Int = 8) {
  _ = owner.send(Server.passages.add(piece_id, first, last, size))
}

test "she adds passages out of order, splits the rest, and removes one" with test_tabs {
  play(() => {
    clara = musician("Clara")
    tab = clara.open_tab("/pieces/{add_piece(clara, "Nocturne", 34, pace: 4)}")
    tab.type("First bar", "18")
    tab.type("Last bar", "30")
    tab.click("Add passages")
    expect tab.is_visible("Not in any passage yet: bars 1 to 17 and bars 31 to 34.")
    expect tab.value("First bar") == "1" and tab.value("Last bar") == "17"

    tab.type("Bars in each passage", "8")
    tab.click("Add passages")
    expect tab.texts(css(".passage strong"))
      == ["Bars 1 to 8", "Bars 9 to 16", "Bar 17", "Bars 18 to 30"]

    tab.click("Bars 9 to 16")
    tab.click("Remove this passage")
    tab.click("Remove")
    expect tab.is_visible("Not in any passage yet: bars 9 to 16 and bars 31 to 34.")
  })
}

test "a passage isn't removed if work arrives while she's confirming" with test_tabs {
  play(() => {
    cast = set_up()
    tab = cast.clara.open_tab("/passages/{cast.passage(1).id}")
    tab.click("Remove this passage")
    if each(true, false) {
      // A page that hears of the claim takes its question back.
      cast.ann.send(cast.call(:claim_transcription, 1))
      wait(2s)
      cast.ann.send(cast.call(:deliver_transcription, 1))
      expect tab.is_visible("This page changed before you could answer “Remove bars 1 to 8?”")
    } else {
      tab.set_network(:offline, optional: true)
      cast.transcribe(1)
      tab.set_network(:ok)
      tab.click("Remove")
    }

    expect cast.passage(1).stage == :to_proofread
  })
}

test "a passage that doesn't fit is refused, with the reason" {
  play(() => {
    clara = musician("Clara")
    id = add_piece(clara, "Sonata", 400, pace: 4)
    add_passages(clara, id, 9, 16)
    for (first, last, message) in [
      (20, 19, "The last bar can't come before the first."),
      (390, 401, "This piece ends at bar 400."),
      (1, 9, "That overlaps the passage of bars 9 to 16."),
      (16, 20, "That overlaps the passage of bars 9 to 16."),
      (1, 20, "That overlaps the passage of bars 9 to 16."),
      (17, 216, "A piece can have up to 200 passages. Try longer ones."),
    ] {
      expect add_passages(clara, id, first, last, size: 1) fails e and e.message == message
    }

    add_passages(clara, id, 17, 215, size: 1)
  })
}

test "a piece can't be cut shorter than its passages" {
  play(() => {
    clara = musician("Clara")
    id = add_piece(clara, "Nocturne", 34, pace: 4)
    add_passages(clara, id, 9, 16)
    was = clara.send(Server.pieces.to_edit(id))
    expect clara.send(Server.pieces.update(id, Edit.of(was, Details {
      ..was,
      bar_count: 15,
    }))) fails e and e.message == "The passage of bars 9 to 16 goes past that. Remove it first."

    _ = clara.send(Server.pieces.update(id, Edit.of(was, Details { ..was, bar_count: 16 })))
  })
}

test "the same bars, sent from three devices at once, are added once" {
  play(() => {
    clara = musician("Clara")
    id = add_piece(clara, "Nocturne", 34, pace: 4)
    replies = tasks.map_index(3, _ => clara.post_call(Server.passages.add(id, 1, 8, none)))
    expect replies.count(reply => reply.status() == 200) == 1
  })
}

test "her board takes 10,000 passages, and an addition that would pass that adds none" {
  set_time_limit(5m)
  play(() => {
    (clara, dora) = (musician("Clara"), musician("Dora"))
    for number in 1..=50 {
      study = Details { title: "Study", bar_count: 200, pace: 4, is_for_later: number == 2 }
      study_id = clara.send(Server.pieces.add(study, if number == 3 { 200 } else { 0 }))
      add_passages(clara, study_id, 1, if number == 1 { 198 } else { 200 }, size: 1)
    }

    (ann, id) = (volunteer(clara, "Ann"), add_piece(clara, "Nocturne", 24, pace: 4))
    refusal = "A board can have up to 10,000 passages. Remove a piece that you've finished with."
    expect add_passages(clara, id, 1, 24) fails e and e.message == refusal
    expect clara.send(Server.boards.piece(id)).passages.is_empty()
    add_passages(clara, id, 1, 16)
    expect add_passages(clara, id, 17, 24) fails e and e.message == refusal

    _ = clara.send(Server.pieces.set_place(id, Edit.of(0, 4)))
    opening = copy ann.send(Server.boards.piece(id)).passages[0]
    ann.send(Server.work.make_move(opening.id, Seen.of(0), :claim_transcription, ""))
    add_passages(dora, add_piece(dora, "Waltz", 16, pace: 4), 1, 16)

    // A removal makes room for one passage, which only one of her three devices gets.
    clara.send(
      Server.passages.remove(clara.send(Server.boards.piece(id)).passages[1].id, Seen.of(0))
    )
    replies = tasks.map_index(3, i => clara.post_call(Server.passages.add(id, 9 + i, 9 + i, none)))
    expect replies.count(reply => reply.status() == 200) == 1
    expect replies.count(reply => reply.contains("10,000 passages")) == 2
  })
}
