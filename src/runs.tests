import test_tabs { BrowserTab, css }
import server/scenarios
import ./main { play }
import ./people
import ./run_fixtures { a, acme_and_birch, file_of, header, upload }
import ./run_review

with scenarios

fn choose_file(tab: BrowserTab, text: Str) {
  tab.add_file("run.csv", "text/csv", text.bytes)
  tab.type(css("input[type=file]"), "run.csv")
}

test "a controller loads files, and they're listed newest first" with test_tabs {
  play(() => {
    tab = acme_and_birch().0.cleo.open_tab("/")
    tab.click("Payment runs")
    expect tab.is_visible("No runs have been loaded yet.")
    choose_file(tab, file_of(["00123,{a},1"]))
    choose_file(tab, file_of(["00123,{a},1", "?"]))
    expect tab.texts(css("tbody td"))
      == ["PR-2", "2", "cleo", "Mar 1, 2027, 9:00 AM", "PR-1", "1", "cleo", "Mar 1, 2027, 9:00 AM"]
  })
}

test "the page says why a file is refused" with test_tabs {
  play(() => {
    tab = acme_and_birch().0.cleo.open_tab("/runs")
    (text, why) = each(
      (Text("Vendor number,Account\n00123,{a}\n"), "The header has no Amount column."),
      (file_of(["00123,{a},1"]).pad_end(2_000_001), "2 MB"),
    )
    choose_file(tab, text)
    expect tab.has_text(css(".uploads"), why) and tab.is_visible("No runs have been loaded yet.")
  })
}

test "a refused file takes no number, and one of 2 MB is accepted" {
  play(() => {
    cleo = acme_and_birch().0.cleo
    line = "00123,{a},1\n"
    for text in [
      Text("Vendor number,Account\n00123,{a}\n"),
      "{header},Account\n00123,{a},1,{a}\n",
      "{header}\n",
      "{header}\n\"{line}",
      "{header}\n{line.repeat(5_001)}",
    ] {
      expect cleo.send(Server.runs.load(upload(text))) fails e and e.kind is :invalid
    }

    expect cleo.send(Server.runs.load(upload("{header}\n{line}".pad_end(2_000_001)))) fails e
      and e.message == "That file is too large."
    expect cleo.send(Server.run_review.list()).is_empty()
    expect cleo.send(Server.runs.load(upload("{header}\n{line}".pad_end(2_000_000)))) == 1
  })
}

test "an auditor can read the list, and it isn't offered to a clerk" with test_tabs {
  play(() => {
    team = acme_and_birch().0
    _ = run_fixtures.load(team, ["00123,{a},1"])
    flos = people.invited("flo", :auditor).0.open_tab("/")
    expect not flos.is_visible("Your turn")
    flos.click("Payment runs")
    expect flos.is_visible("PR-1") and not flos.is_visible("Load a file")
    anns = team.ann.open_tab("/")
    expect not anns.is_visible("Payment runs")
    anns.visit("/runs")
    expect anns.is_visible("Only a controller or an auditor can see payment runs.")
  })
}
