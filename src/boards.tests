import test_tabs
import server/scenarios { TestClient }
import ./account { joined }
import ./main { play }

with scenarios

// Someone who has joined and started a board.
pub fn musician(name: Str) -> TestClient {
  client = joined(name)
  client.send(Server.boards.start())
  client
}

test "a newcomer starts a board, which is nobody else's" with test_tabs {
  play(() => {
    tab = joined("Clara").open_tab("/")
    tab.click("Start my board")
    expect tab.is_visible("Add a piece")
    expect tab.is_visible("You need two volunteers: one to transcribe, and another to proofread.")
    expect joined("Bo").send(Server.boards.mine()) is none
  })
}
