import calls { Edit }
import tasks
import test_tabs { css }
import server/scenarios { TestClient }
import ./boards { musician }
import ./main { play }
import ./pieces { add_piece, Details }

with scenarios

pub fn add_passages(owner: TestClient, piece_id: Str, first: Int, last: Int, size: Int = 8) {
  _ = owner.send(Server.passages.add(piece_id, first, last, size))
}

test "she adds passages out of order, splits the rest, and removes one" with test_tabs {
  play(() => {
    clara = musician("Clara")
    tab = clara.open_tab("/pieces/{add_piece(clara, "Nocturne", 34, pace: 4)}")
    tab.type("First bar", "18")
    tab.type("Last bar", "30")
    tab.click("Add passages")
    expect tab.is_visible("Not in any passage yet: bars 1 to 17 and bars 31 to 34.")
    expect tab.value("First bar") == "1" and tab.value("Last bar") == "17"

    tab.type("Bars in each passage", "8")
    tab.click("Add passages")
    expect tab.texts(css(".passage strong"))
      == ["Bars 1 to 8", "Bars 9 to 16", "Bar 17", "Bars 18 to 30"]

    tab.click("Bars 9 to 16")
    tab.click("Remove this passage")
    tab.click("Remove")
    expect tab.is_visible("Not in any passage yet: bars 9 to 16 and bars 31 to 34.")
  })
}

test "a passage that doesn't fit is refused, with the reason" {
  play(() => {
    clara = musician("Clara")
    id = add_piece(clara, "Sonata", 400, pace: 4)
    add_passages(clara, id, 9, 16)
    for (first, last, message) in [
      (20, 19, "The last bar can't come before the first."),
      (390, 401, "This piece ends at bar 400."),
      (1, 9, "That overlaps the passage of bars 9 to 16."),
      (16, 20, "That overlaps the passage of bars 9 to 16."),
      (1, 20, "That overlaps the passage of bars 9 to 16."),
      (17, 216, "A piece can have up to 200 passages. Try longer ones."),
    ] {
      expect add_passages(clara, id, first, last, size: 1) fails e and e.message == message
    }

    add_passages(clara, id, 17, 215, size: 1)
  })
}

test "a piece can't be cut shorter than its passages" {
  play(() => {
    clara = musician("Clara")
    id = add_piece(clara, "Nocturne", 34, pace: 4)
    add_passages(clara, id, 9, 16)
    was = clara.send(Server.pieces.to_edit(id))
    expect clara.send(Server.pieces.update(id, Edit.of(was, Details {
      ..was,
      bar_count: 15,
    }))) fails e and e.message == "The passage of bars 9 to 16 goes past that. Remove it first."

    _ = clara.send(Server.pieces.update(id, Edit.of(was, Details { ..was, bar_count: 16 })))
  })
}

test "the same bars, sent from three devices at once, are added once" {
  play(() => {
    clara = musician("Clara")
    id = add_piece(clara, "Nocturne", 34, pace: 4)
    replies = tasks.map_index(3, _ => clara.post_call(Server.passages.add(id, 1, 8, none)))
    expect replies.count(reply => reply.status() == 200) == 1
  })
}
