import test_tabs { css }
import server/scenarios { becomes_true }
import ./fixtures { acme_and_birch, acmes_account, birchs_account, x }
import ./main { play }
import ./run_fixtures { header, load, results, upload }
import ./runs

with scenarios

test "a run's page has the stopped lines first, and each result's count and total" with test_tabs {
  play(() => {
    cleo = acme_and_birch().0.cleo
    _ = cleo.send(Server.runs.load(upload(run_fixtures.mixed_file)))
    tab = cleo.open_tab("/runs")
    tab.click("PR-1")
    expect tab.texts(css(".totals dt"))
      == ["Unreadable", "Fraud's account", "Unknown supplier", "On hold", "Wrong account", "Pay"]
    expect tab.texts(css(".totals dd"))
      == ["4", "0", "0.00", "1", "7.00", "0", "0.00", "1", "8.00", "3", "150.30"]
    expect tab.texts(css("tbody td:first-child")) == ["4", "5", "7", "8", "9", "10", "2", "3", "6"]
    expect tab.texts(css(".stopped tbody tr:nth-child(2) td")) == [
      "5",
      "Wrong account",
      "00123",
      "Acme",
      birchs_account,
      "8.00",
      "The one on record is {acmes_account}",
    ]
    expect tab.texts(css(".stopped .why"))[5]
      == "It has the wrong number of cells. It reads: Inv 9,1,V-200"
    expect tab.texts(css(".to-pay tbody tr:nth-child(2) td"))
      == ["3", "Pay", "v-200", "Birch", birchs_account, "0.20"]
    expect tab.texts(css(".signed")) == ["Loaded by cleo, Mar 1, 2027, 9:00 AM"]
    tab.visit("/runs/2")
    expect tab.is_visible("There's no such payment run.")
  })
}

test "a run's results follow the register" {
  play(() => {
    acme = acme_and_birch().0
    _ = acme.enter(x)
    run = load(acme, ["00123,{acmes_account},1", "00123,{x},2", "V-200,{x},3", "999,{x},4"])
    expect results(acme, run)
      == ["On hold CR-1", "On hold CR-1", "Wrong account", "Unknown supplier"]
    _ = acme.phone(1, 0, x)
    acme.release(1)
    expect results(acme, run) == ["Wrong account", "Pay", "Wrong account", "Unknown supplier"]
    acme.rule(1, :fraud)
    expect results(acme, run) == [Text("Pay")] + List.filled(3, Text("Fraud's account CR-1"))
  })
}

test "a fraud's account is stopped, even as a first account, until a later release clears it" {
  play(() => {
    (acme, birch) = acme_and_birch()
    acme.rule(acme.enter(birchs_account), :fraud)
    run = load(acme, ["V-200,{birchs_account},1", "00123,{birchs_account},2"])
    expect results(acme, run) == ["Fraud's account CR-1", "Fraud's account CR-1"]
    _ = birch.phone(birch.enter(birchs_account), 0, birchs_account)
    expect results(acme, run) == ["Fraud's account CR-1", "Fraud's account CR-1"]
    birch.release(2, note: "The fake quoted Birch's real account.")
    expect results(acme, run) == ["Pay", "Fraud's account CR-1"]
    acme.rule(acme.enter(birchs_account), :fraud)
    expect results(acme, run) == ["Fraud's account CR-1 CR-3", "Fraud's account CR-1 CR-3"]
  })
}

test "an open page follows the register, and links to the requests that it names" with test_tabs {
  play(() => {
    acme = acme_and_birch().0
    tab = acme.cleo.open_tab("/runs/{load(acme, ["00123,{acmes_account},1"])}")
    expect tab.is_visible("No line is stopped.")
    (_, _) = (acme.enter(x), acme.enter(birchs_account))
    expect becomes_true(15s, () => tab.texts(css(".why")) == ["It's waiting on CR-1, CR-2"])
    expect tab.is_visible("No line can be paid.")
    tab.click("CR-2")
    expect tab.address() == "/requests/2"
  })
}

test "the largest run's total is exact" with test_tabs {
  set_time_limit(2m)
  play(() => {
    cleo = acme_and_birch().0.cleo
    file = "\u{feff}{header}\r\n{"00123,{acmes_account},999999999.99\r\n".repeat(5_000)}"
    tab = cleo.open_tab("/runs/{cleo.send(Server.runs.load(upload(file)))}")
    expect tab.texts(css(".totals div:last-child dd")) == ["5,000", "4,999,999,999,950.00"]
  })
}
