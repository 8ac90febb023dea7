import test_tabs
import server/scenarios
import ./account { joined }
import ./main { play }

with scenarios

test "a newcomer starts a board, which is nobody else's" with test_tabs {
  play(() => {
    tab = joined("Clara").open_tab("/")
    tab.click("Start my board")
    expect tab.is_visible("Your board is ready")
    expect not joined("Bo").send(Server.boards.has_board())
  })
}
