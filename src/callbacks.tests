import calls { Seen }
import tasks
import test_tabs { css }
import server/scenarios { becomes_true }
import ./activity
import ./contacts
import ./fixtures { Team, acmes_account, person }
import ./main { play }
import ./queue
import ./decisions

with scenarios

test "a denial of a released change holds it, and the changes that relied on it" {
  play(() => {
    team = Team.with_changes(2)
    clerk = if each(true, false) { copy team.ann } else { copy team.bo }
    expect clerk.send(Server.callbacks.record(1, 0, :denied, "")) is :denied
    expect team.case(1).stage is :disputed and team.case(2).stage is :back_on_hold
    expect team.cleo.send(Server.queue.open()).mine.map(it => it.request.number) == [1]
    expect team.safe_names() == ["Dana"] and team.account_on_record() == acmes_account
    expect team.bo.get("/hold-list.csv").body.lines()[1..] == ["00123,Acme,CR-1 CR-2"]
  })
}

test "the clerk who entered a request can record its denial, and no other call" {
  play(() => {
    team = Team()
    _ = team.enter("11110010")
    for answer in [Answer.read_out("11110010"), :read_out("11110011"), :no_answer] {
      expect team.ann.send(Server.callbacks.record(1, 0, answer, "")) fails e
        and e.message.starts_with("You entered this request")
    }

    denial = Server.callbacks.record(1, 0, :denied, "")
    expect team.ann.send(denial) is :denied
    expect team.case(1).stage is :disputed
    team.rule(1, each(:close, :fraud))
    expect team.ann.send(denial) fails e and e.message == "This request is no longer open."
  })
}

test "a released change takes no other call, and no denial by someone who couldn't confirm it" {
  play(() => {
    team = Team.with_changes(3)
    for answer in [Answer.read_out("11111111"), :read_out("22222222"), :no_answer] {
      expect team.bo.send(Server.callbacks.record(1, 0, answer, "")) fails e
        and e.message == "This request is no longer open."
    }

    _ = team.enter("44444444", person("Oz", "07700 900888"))
    team.cleo.send(Server.contacts.retire(team.supplier_id, 0, "She has left."))
    refusals: List<Text> = [
      "retired",
      "introduced that contact",
      "only trusted because",
      "isn't released",
    ]
    for contact, refusal in refusals {
      expect team.bo.send(Server.callbacks.record(1, contact, :denied, "")) fails e
        and e.message.contains(refusal)
    }

    expect team.account_on_record() == "33333333"
  })
}

test "a denial that races with the release is recorded, and ends on hold" {
  set_time_limit(3m)
  play(() => {
    team = Team()
    _ = team.phone(team.enter("11110010"), 0, "11110010")
    releasing = Server.decisions.release(Seen.of(team.case(1)), "")
    denying = Server.callbacks.record(1, 0, :denied, "")
    _ = simulate(only: [], () => tasks.map_index(2, i => {
      if i == 0 { team.cleo.post_call(releasing) } else { team.ann.post_call(denying) }
    }))

    expect team.case(1).stage is :disputed and team.account_on_record() == acmes_account
  })
}

// ## Through the page

test "a clerk is shown what a denial of a released change will undo" with test_tabs {
  play(() => {
    team = Team.with_changes(2)
    team.add_contact(:request(2), "Nia", "07700 900777")
    team.add_contact(:contact(0), "Pat", "020 7946 0002")
    expect team.cleo.open_tab("/requests/1").count(css(".contact button")) == 0
    tab = team.ann.open_tab("/requests/1")
    expect tab.texts(css(".contact strong")) == ["Dana", "Pat"]
    tab.click("Record a denial by {each("Dana", "Pat")}")
    expect tab.texts(css("dialog .choices label")) == ["They didn't ask for any change"]
    expect tab.has_text(css("dialog"), "puts Acme on hold")
    expect tab.texts(css("dialog dd")) == ["CR-2 for Acme", "Westbank •••• 0001"]
    tab.click("They didn't ask for any change")
    tab.click("Save the call")
    expect tab.texts(css("hgroup .badge")) == ["Denied by contact", "On hold"]
    expect team.bo.send(Server.activity.of_request(2))[0].text
      == "put CR-2 back on hold, since it relied on CR-1"
  })
}

test "the clerk who entered an open request is offered only its denial" with test_tabs {
  play(() => {
    team = Team()
    tab = team.ann.open_tab("/requests/{team.enter("11110010")}")
    tab.click("Record a denial by Dana")
    expect tab.count(css("dialog .choices label")) == 1 and tab.count(css("dialog dd")) == 0
    tab.click("They didn't ask for any change")
    tab.click("Save the call")
    expect tab.texts(css("h1 .badge")) == ["Denied by contact"]
  })
}

test "a denial is recorded if the release came while the clerk was on the phone" with test_tabs {
  play(() => {
    team = Team()
    _ = team.phone(team.enter("11110010"), 0, "11110010")
    tab = team.bo.open_tab("/requests/1")
    tab.click("Record a call to Dana")
    tab.click("They didn't ask for any change")
    team.release(1)
    expect becomes_true(15s, () => tab.has_text(css("dialog"), "CR-1 is released."))
    tab.click("Save the call")
    expect tab.texts(css("hgroup .badge")) == ["Denied by contact", "On hold"]
  })
}
