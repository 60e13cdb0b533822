import test_tabs { css }
import server/scenarios { anonymous }
import ./account { joined, signed_in }
import ./main { play }
import ./people { invited }
import ./fixtures { Team, acme_and_birch, add_supplier, fill_account, iban }

test "a new register has no suppliers, and a visitor can't read it" with scenarios, test_tabs {
  play(() => {
    expect joined("ann").open_tab("/suppliers").is_visible("No suppliers have been added yet.")
    expect anonymous().send(Server.suppliers.list()) fails e and e.kind is :signed_out
  })
}

test "only a controller or an auditor sees a whole account number" with scenarios {
  play(() => {
    team = Team(first_account: iban)
    page = Server.suppliers.one(team.supplier_id)
    expect team.ann.send(page).account.number == "•••• 5432"
    expect signed_in("admin").send(page).account.number == "•••• 5432"
    expect team.cleo.send(page).account.number == "GB82 WEST 1234 5698 7654 32"
    expect invited("di", :auditor).0.send(page).account.number == "GB82 WEST 1234 5698 7654 32"
  })
}

test "two suppliers can't share a vendor number, however it's typed" with scenarios {
  play(() => {
    birch = acme_and_birch().1
    expect add_supplier(birch.bo, "Birch 2", " v-200") fails e
      and e.message == "Birch already has that number."
    seen = birch.bo.send(Server.suppliers.one(birch.supplier_id)).profile
    to_acmes = Edit.of(seen, Profile { ..seen, vendor_number: "00123" })
    expect birch.bo.send(Server.suppliers.rename(birch.supplier_id, to_acmes)) fails e
      and e.message == "A vendor number can't be changed."
  })
}

test "a clerk can't free a held supplier's vendor number for another account" with scenarios {
  play(() => {
    team = Team()
    _ = team.enter("11111111")
    seen = team.bo.send(Server.suppliers.one(team.supplier_id)).profile
    moving = Server.suppliers.rename(team.supplier_id, Edit.of(seen, Profile {
      ..seen,
      vendor_number: "X",
    }))

    expect team.bo.send(moving) fails e and e.message == "A vendor number can't be changed."
    expect add_supplier(team.bo, "Acme", "00123") fails e
      and e.message == "Acme already has that number."
    expect team.bo.get("/hold-list.csv").body.lines()[1..] == ["00123,Acme,CR-1"]
  })
}

test "a clerk adds a supplier after mending a typo, and renames it" with scenarios, test_tabs {
  play(() => {
    tab = joined("ann").open_tab("/suppliers")
    tab.click("New supplier")
    tab.type("Name", "Birch")
    tab.type("Number in your ledger", "V-200")
    fill_account(tab, "GB82 WEST 1234 5698 7654 23")
    tab.click("Add supplier")
    expect tab.has_text(css("dialog"), "Check this for a typo.")
    fill_account(tab, "GB82 WEST 1234 5698 7654 32")
    tab.click("Add supplier")
    expect tab.texts(css(".account-on-record dd")) == ["Acme Ltd", "Westbank", "•••• 5432"]

    tab.click("Rename")
    tab.type("Name", "Birch & Sons")
    tab.click("Save")
    expect tab.texts(css("h1")) == ["Birch & Sons"]
  })
}

test "both screens show the hold and the account, before and after a fraud"
    with scenarios, test_tabs {
  play(() => {
    team = Team.with_changes(3)
    _ = add_supplier(team.ann, "Cedar", "V-300")
    cedar: List<Text> = ["Cedar", "V-300", "Clear to pay", "Westbank •••• 5432", "None"]
    tab = team.bo.open_tab("/suppliers")
    expect tab.texts(css("td"))
      == ["Acme", "00123", "Clear to pay", "Westbank •••• 3333", "3"] + cedar

    team.rule(2, :fraud)
    tab.reload()
    expect tab.texts(css("td")) == ["Acme", "00123", "On hold", "Westbank •••• 1111", "2"] + cedar
    tab.click("Acme")
    expect tab.texts(css(".hold-notice")) == ["Don't pay this supplier. Still open: CR-3."]
    expect tab.texts(css(".requests .badge")) == ["Back on hold", "Fraudulent", "Released"]
    expect tab.texts(css(".account-on-record .digits")) == ["•••• 1111"]
    expect tab.is_visible("It was set by CR-1.")
  })
}
