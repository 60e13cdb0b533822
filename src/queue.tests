import test_tabs { css }
import server/scenarios
import ./callbacks
import ./fixtures { Team }
import ./main { play }
import ./people { invited }

test "each person's queue has their own turn first, and the same figures"
    with scenarios, test_tabs {
  play(() => {
    team = Team.with_changes(3)
    _ = team.with_birch()
    cedar = team.with_supplier("Cedar", "V-300")
    team.rule(2, :fraud)
    _ = cedar.enter("44444444")
    _ = team.phone(team.enter("55555555"), 0, "55555555")
    _ = team.phone(team.enter("66666666"), 0, "66666666")
    _ = team.bo.send(Server.callbacks.record(team.enter("77777777"), 0, :denied, ""))
    _ = team.enter("88888888")

    (anns, bos, cleos) = (team.ann.open_tab("/"), team.bo.open_tab("/"), team.cleo.open_tab("/"))
    expect anns.is_visible("Nothing is waiting for you.") and anns.count(css(".others li")) == 6
    expect bos.texts(css(".mine a")) == ["Acme · CR-3", "Cedar · CR-4", "Acme · CR-8"]
    expect bos.texts(css(".mine .badge"))
      == ["Back on hold", "Nobody to phone", "Needs a call", "Needs a call"]
    expect cleos.texts(css(".mine a")) == ["Acme · CR-7", "Acme · CR-5", "Acme · CR-6"]
    expect cleos.texts(css(".mine .first-warning"))[0]
      == "Dana denied asking for this change. And 4 more."
    for tab in [anns, bos, cleos] {
      expect tab.texts(css(".stats dd")) == ["2 of 3", "3", "2", "1"]
    }
  })
}

test "an auditor and an admin see the open requests, and never have a turn"
    with scenarios, test_tabs {
  play(() => {
    _ = Team().enter("11111111")
    tab = invited("flo", each(:auditor, :admin)).0.open_tab("/")
    expect tab.texts(css(".panel h2")) == ["Open requests"]
    expect tab.texts(css(".others a")) == ["Acme · CR-1"]
  })
}
