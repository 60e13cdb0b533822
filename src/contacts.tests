import test_tabs { BrowserTab, css }
import server/scenarios { TestClient }
import ./details { ContactDetails }
import ./fixtures { Team, acme_and_birch, person, x, y }
import ./main { play }
import ./suppliers
import ./people
import ./verdicts { Verdict }

with scenarios

fn fill_contact(tab: BrowserTab, name: Str, phone: Str, kind: Str) {
  tab.click("New contact")
  tab.type("Contact's name", name)
  tab.type("Phone", phone)
  tab.click(kind)
}

fn at_level(tab: BrowserTab, level: Int) -> List<Text> {
  tab.texts(css("[aria-level=\"{level}\"] b"))
}

test "a clerk adds contacts from each kind of source, and sees who is safe" with test_tabs {
  play(() => {
    team = Team()
    _ = team.enter("11111111")
    tab = team.ann.open_tab("/suppliers/{team.supplier_id}")
    fill_contact(tab, "Mal", "07700 900666", "A change request")
    tab.type("Which request?", "1")
    tab.click("Add contact")
    fill_contact(tab, "Mo", "07700 900667", "Another contact")
    tab.type("Which contact?", "1")
    tab.click("Add contact")
    fill_contact(tab, "Eve", "020 7946 0003", "An independent source")
    tab.type("Which source?", "in_person")
    tab.click("Add contact")
    expect tab.is_visible("Say where you found the number, so that others can check it.")
    tab.type("Where exactly?", "At their works")
    tab.click("Add contact")

    expect tab.texts(css(".contact strong")) == ["Dana", "Eve", "Mal", "Mo"]
    expect tab.texts(css(".contact .badge"))
      == ["Safe to phone", "Safe to phone", "Don't phone", "Don't phone"]
    expect tab.texts(css("a.phone")) == ["020 7946 0001", "020 7946 0003"]
    expect at_level(tab, 1) == ["Signed contract", "CR-1", "Met in person"]
    expect at_level(tab, 2) == ["Dana", "Mal", "Eve"] and at_level(tab, 3) == ["Mo"]
  })
}

test "a chain runs through released requests, until a fraud breaks it" with test_tabs {
  play(() => {
    team = Team.with_changes(3)
    tab = team.bo.open_tab("/suppliers/{team.supplier_id}")
    nias_chain = css(`[aria-label="How we know Nia"] li`)
    expect tab.texts(nias_chain) == ["Signed contract", "Dana", "CR-1", "Mal", "CR-2", "Nia"]
    expect at_level(tab, 1) == ["Signed contract"] and at_level(tab, 6) == ["Nia"]

    team.rule(1, :fraud)
    tab.reload()
    expect tab.texts(nias_chain) == ["CR-2", "Nia"]
    expect at_level(tab, 1) == ["Signed contract", "CR-1", "CR-2"]
    expect tab.texts(css(".tree-node .status")) == ["Safe to phone", "From a fraud", "Don't phone"]
    expect tab.texts(css(".explanation")) == [
      "Traces back to an independent source.",
      "Traces back to CR-2, which isn't released.",
      "Traces back to CR-1, which was fraudulent.",
    ]
  })
}

test "a fraud's number isn't safe under a later entry, until it's found independently"
    with test_tabs {
  play(() => {
    team = Team()
    team.complete("11111111", 0, person("Mal", "07700 900666"))
    team.complete("22222222", 0, person("Mel", "+44 7700 900666"))
    team.add_contact(:contact(2), "Mo", "07700 900667")
    team.rule(1, :fraud)
    team.bo.send(
      Server.contacts.add(
        team.supplier_id,
        :independent(:contract),
        person("Reception", "07700 900666"),
      )
    )
    tab = team.bo.open_tab("/suppliers/{team.supplier_id}")
    expect tab.texts(css(".contact strong")) == ["Dana", "Reception", "Mal", "Mel", "Mo"]
    expect tab.texts(css(".contact .badge"))
      == ["Safe to phone", "Safe to phone", "From a fraud", "From a fraud", "From a fraud"]
    expect tab.texts(css(".explanation"))[4]
      == "Relies on a number that first came with CR-1, which was fraudulent."
    expect team.bo.send(Server.suppliers.list())[0].safe_contacts == 2
  })
}

test "the clerk who entered a request can't vouch for a number whose chain begins at it" {
  play(() => {
    (team, mal) = (Team(), person("Mal", "07700 900672"))
    _ = team.enter("11110010")
    team.bo.send(Server.contacts.add(team.supplier_id, :request(1), person("Mo", "07700 900673")))
    team.bo.send(Server.contacts.add(team.supplier_id, each(:request(1), :contact(1)), mal))
    vouching = Server.contacts.add(team.supplier_id, :independent(:contract), mal)
    for clerk in [copy team.ann, copy team.bo] {
      expect clerk.send(vouching) fails e and e.message.contains("if another clerk finds it")
    }

    people.invited("di").0.send(vouching)
    expect team.safe_names() == ["Dana", "Mal"]
  })
}

// Returns false if the clerk is told that someone else has to.
fn vouches(team: Team, clerk: TestClient, contact: ContactDetails) -> Bool {
  clerk.send(
    Server.contacts.add(team.supplier_id, :independent(:contract), contact)
  ) catch refusal {
    expect refusal.kind is :invalid and refusal.message.contains("another clerk has to")
    return false
  }

  true
}

test "the clerk who entered a request can't vouch for its number, whatever its status or who else has"
    with test_tabs {
  play(() => {
    (team, mal) = (acme_and_birch().0, person("Mal", "07700 900666"))
    team.complete(x, 0, mal)
    tab = team.ann.open_tab("/suppliers/{team.supplier_id}")
    fill_contact(tab, "Mel", "+44 7700 900666", "An independent source")
    tab.type("Which source?", "contract")
    tab.type("Where exactly?", "Page 4")
    tab.click("Add contact")
    expect tab.texts(css(".contact strong")) == ["Dana", "Mal"]
    expect tab.has_text(css("dialog"), "another clerk has to make this entry")

    expect vouches(team, team.bo, mal) and not vouches(team, team.ann, mal)
    team.cleo.send(Server.contacts.retire(team.supplier_id, 2, "That contract was a fake."))
    expect not vouches(team, team.ann, mal)
    for verdict in [Verdict.send_back, :close, :fraud] {
      team.rule(1, verdict)
      expect not vouches(team, team.ann, mal)
    }
  })
}

test "a clerk who vouches for their own request's number is told why not, as things then stand" {
  play(() => {
    (team, mal) = (Team(), person("Mal", "07700 900666"))
    vouching = Server.contacts.add(team.supplier_id, :independent(:contract), mal)
    doubtful = "That number came from a request that isn't released"
    own = "You entered a request that this number came from"
    _ = team.enter(x, mal)
    expect team.ann.send(vouching) fails e and e.message.starts_with(doubtful)
    _ = team.phone(1, 0, x)
    team.release(1)
    expect team.ann.send(vouching) fails e and e.message.starts_with(own)
    team.rule(1, :send_back)
    expect team.ann.send(vouching) fails e and e.message.starts_with(doubtful)
    team.bo.send(vouching)
    expect team.ann.send(vouching) fails e and e.message.starts_with(own)
  })
}

test "a clerk who brought a number in for a released request can vouch only if it was on file first" {
  play(() => {
    (team, nia) = (acme_and_birch().0, person("Nia", "07700 900777"))
    team.complete(x, 0, person("Mal", "07700 900666"))
    team.bo.send(Server.contacts.add(team.supplier_id, :contact(1), nia))
    expect not vouches(team, team.ann, nia) and not vouches(team, team.bo, nia)
    expect vouches(team, people.invited("eve").0, nia)

    dana = person("Dana", "020 7946 0001")
    _ = team.enter(y, dana)
    expect vouches(team, team.ann, dana)
  })
}

test "a retired contact's number brings a mild caution, for that supplier alone" with test_tabs {
  play(() => {
    (acme, birch) = acme_and_birch()
    acme.add_contact(:contact(0), "Pat", "020 7946 0001")
    acme.cleo.send(Server.contacts.retire(acme.supplier_id, 0, "Her phone was stolen."))
    for team in [copy acme, copy birch] {
      team.add_contact(:independent(:contract), "Eve", "+44 20 7946 0001")
    }

    _ = acme.enter("11110010", person("Mal", "020 7946 0001"))
    tab = acme.bo.open_tab("/suppliers/{acme.supplier_id}")
    expect tab.texts(css(".contact .badge"))
      == ["Safe to phone", "Safe to phone", "Don't phone", "Retired"]
    expect tab.texts(css(".warnings li")) == ["Pat", "Eve", "Mal"].map(
      name => Text("{name} has the same number as Dana, who was retired.")
    )
    expect tab.count(css(".serious")) == 0
    tab.visit("/suppliers/{birch.supplier_id}")
    expect tab.texts(css(".contact strong")) == ["Dana", "Eve"]
      and tab.count(css(".warnings li")) == 0

    _ = acme.phone(1, 2, "11110010")
    acme.release(1)
  })
}

test "retiring the last safe contact leaves nobody to phone" with test_tabs {
  play(() => {
    team = Team()
    tab = team.cleo.open_tab("/suppliers/{team.supplier_id}")
    expect not tab.is_visible("New contact")
    tab.click("Retire Dana")
    tab.type("Reason", "She has left.")
    tab.click("Retire contact")
    expect tab.texts(css(".contact .badge")) == ["Retired"]
    expect tab.has_text(css("main"), "Nobody is safe to phone")
  })
}
