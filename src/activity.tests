import test_tabs { css }
import server/scenarios
import ./fixtures { Team, add_supplier }
import ./main { play }

test "a request's history has its own events and notes, newest first" with scenarios, test_tabs {
  play(() => {
    team = Team.with_three_changes()
    team.rule(1, :fraud)
    tab = team.ann.open_tab("/requests/2")
    tab.type("New note", "I'll ask Dana.")
    tab.click("Add")
    expect tab.texts(css(".timeline p")) == [
      "ann wrote a note on CR-2",
      "cleo put CR-2 back on hold, since it relied on CR-1",
      "cleo released CR-2",
      "bo phoned Mal on 07700 900666 about CR-2: they confirmed it",
      "ann added Nia, 07700 900777 (source: CR-2)",
      "ann entered CR-2, to pay Westbank •••• 2222",
    ]
    expect tab.texts(css(".timeline q"))[0] == "I'll ask Dana."

    tab.type("New note", "She's away.")
    tab.click("Add")
    expect tab.count(css(".timeline li")) == 6
    tab.click("Show all 7")
    expect tab.count(css(".timeline li")) == 7
  })
}

test "the activity of all suppliers is in order of time, across pages" with scenarios, test_tabs {
  play(() => {
    team = Team()
    birch = add_supplier(team.ann, "Birch", "V-200")
    _ = team.enter("11111111")
    for i in 1..=49 { team.bo.send(Server.activity.add_note(1, "{i}")) }
    tab = team.cleo.open_tab("/activity")
    expect tab.count(css(".timeline li")) == 50 and tab.texts(css("q"))[0] == "49"
    tab.click("Older")
    expect tab.texts(css(".timeline a")) == ["Birch", "Acme", "Acme"]
    expect team.cleo.send(Server.activity.of_supplier(birch)).size == 1
  })
}
