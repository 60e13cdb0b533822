import test_tabs
import server/scenarios { anonymous }
import ./account { joined, signed_in }
import ./main { play }
import ./people { invited }
import ./fixtures { Team, add_supplier }

test "a new register has no suppliers, and a visitor can't read it" with scenarios, test_tabs {
  play(() => {
    expect joined("ann").open_tab("/").is_visible("No suppliers have been added yet.")
    expect anonymous().send(Server.suppliers.list()) fails e and e.kind is :signed_out
  })
}

test "only a controller or an auditor sees a whole account number" with scenarios {
  play(() => {
    team = Team()
    page = Server.suppliers.one(team.acme)
    expect team.ann.send(page).account.number == "•••• 5432"
    expect signed_in("admin").send(page).account.number == "•••• 5432"
    expect team.cleo.send(page).account.number == "GB82 WEST 1234 5698 7654 32"
    expect invited("di", :auditor).0.send(page).account.number == "GB82 WEST 1234 5698 7654 32"
  })
}

test "two suppliers can't share a vendor number, however it's typed" with scenarios {
  play(() => {
    team = Team()
    expect add_supplier(team.bo, "Acme 2", " v-100") fails e
      and e.message == "Acme already has that number."
    birch = add_supplier(team.bo, "Birch", "V-200")
    seen = team.bo.send(Server.suppliers.one(birch)).profile
    renaming =
      Server.suppliers.rename(birch, Edit.of(seen, Profile { ..seen, vendor_number: "V-100" }))
    expect team.bo.send(renaming) fails e and e.message == "Acme already has that number."
  })
}
