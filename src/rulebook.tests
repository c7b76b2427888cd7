import test_tabs
import server/scenarios { anonymous }
import ./account { joined }
import ./main { play }
import ./people { invited }

with scenarios

test "the rulebook starts empty, and only staff can open it" with test_tabs {
  play(() => {
    tab = invited("cleo", :clerk).0.open_tab("/rulebook")
    expect tab.is_visible("The rulebook is empty")
    expect joined("ann")
      .open_tab("/rulebook")
      .is_visible("Only the bank's staff can open the rulebook.")
    expect anonymous().send(Server.rulebook.entries()) fails e and e.kind is :signed_out
  })
}
