import test_tabs
import server/scenarios { anonymous }
import ./account { joined }
import ./main { play }

test "a new register has no suppliers, and a visitor can't read it" with scenarios, test_tabs {
  play(() => {
    expect joined("ann").open_tab("/").is_visible("No suppliers have been added yet.")
    expect anonymous().send(Server.suppliers.list()) fails e and e.kind is :signed_out
  })
}
