import test_tabs { css }
import server/scenarios
import ./activity
import ./fixtures { one_account_three_times }
import ./main { play }

test "each change that a fraud's account holds says why, on its page and in its history"
    with scenarios, test_tabs {
  play(() => {
    (acme, birch) = one_account_three_times()
    acme.rule(1, :fraud)
    same = "asks for the same account as CR-1, a fraudulent request for Acme"
    next = "It needs a new call and a new release."
    entries = acme.bo.send(Server.activity.all(none)).entries
    told = entries[..4].reversed().map(entry => {
      :supplier(_, name, _) = entry.subject else panic("it's about a supplier")
      Text("{name}: {entry.text}")
    })

    expect told == [
      "Acme: marked CR-1 fraudulent",
      "Acme: put CR-2 back on hold, since it {same}",
      "Birch: put CR-3 back on hold, since it {same}",
      "Birch: put CR-4 back on hold, since it relied on CR-3, which {same}",
    ]

    for number in [2, 3] {
      expect acme.bo.open_tab("/requests/{number}").texts(css(".situation"))
        == ["It {same}. {next}"]
    }

    tab = acme.bo.open_tab("/requests/4")
    expect tab.texts(css(".situation")) == ["Its confirmation relied on CR-3, which {same}. {next}"]
    _ = birch.phone(3, 0, "11110010")
    tab.reload()
    expect tab.texts(css(".situation")) == [
      "Its confirmation relied on CR-3, which was then marked fraudulent or put back on hold. {next}",
    ]
  })
}
