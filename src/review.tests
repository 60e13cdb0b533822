import test_tabs { BrowserTab, css }
import server/scenarios { becomes_true, wait }
import ./fixtures { Team, person }
import ./main { play }

with scenarios

fn fill_call(tab: BrowserTab, name: Str, heard: Str) {
  tab.click("Record a call to {name}")
  tab.click("They read out a new account")
  tab.type("The IBAN, or bank code and account number, that you heard", heard)
}

test "a second clerk is shown whom to phone, and confirms the change" with test_tabs {
  play(() => {
    team = Team()
    _ = team.enter("11111111", person("Mal", "07700 900666"))
    team.add_contact(:contact(1), "Mo", "07700 900667")
    anns = team.ann.open_tab("/requests/1")
    expect not anns.is_visible("Record a call to Dana")
    expect anns.is_visible("You entered this request, so someone else has to take this step.")

    tab = team.bo.open_tab("/requests/1")
    expect tab.texts(css("dd.digits")) == ["•••• 0001", "•••• 1111"]
    expect tab.texts(css(".to-phone strong")) == ["Dana"]
    expect tab.texts(css(".not-to-phone strong")) == ["Mal", "Mo"]
    expect tab.count(css(".not-to-phone button")) == 0
    expect tab.texts(css(".not-to-phone .explanation"))[1]
      == "Traces back to this very request, so can never confirm it."

    fill_call(tab, "Dana", "99991111")
    tab.click("Save the call")
    expect tab.texts(css(".signs li"))
      == ["Dana read out a different account.", "The request names its own contact to phone."]
    expect tab.texts(css("h1 .badge")) == ["Needs a call"]
    fill_call(tab, "Dana", "1111 1111")
    tab.click("Save the call")
    expect tab.texts(css(".three-steps small"))
      == ["ann, Mar 1, 2027", "bo, Mar 1, 2027", "A controller is next"]
    expect tab.texts(css(".confirmer strong")) == ["Dana"]
  })
}

test "a step reads as done only while it is" with test_tabs {
  play(() => {
    team = Team()
    tab = team.cleo.open_tab("/requests/{team.enter("11111111")}")
    expect tab.texts(css(".three-steps strong")) == ["Entered", "Confirm by phone", "Release"]
    _ = team.phone(1, 0, "11111111")
    tab.reload()
    expect tab.texts(css(".three-steps strong")) == ["Entered", "Confirmed by phone", "Release"]
    team.release(1)
    tab.reload()
    expect tab.texts(css(".three-steps strong")) == ["Entered", "Confirmed by phone", "Released"]
    team.rule(1, :send_back)
    tab.reload()
    expect tab.texts(css(".three-steps strong")) == ["Entered", "Confirm by phone", "Release"]
  })
}

test "a denial is recorded once, whatever the network does" with test_tabs {
  play(() => {
    team = Team()
    tab = team.bo.open_tab("/requests/{team.enter("11111111")}")
    tab.click("Record a call to Dana")
    tab.click("They didn't ask for any change")
    tab.set_network(each(:lost_request(1), :lost_reply(1)))
    tab.click("Save the call")
    wait(45s)
    expect team.case(1).call_count == 1 and tab.texts(css("h1 .badge")) == ["Denied by contact"]
  })
}

test "a call is refused if its contact lost their trust while the clerk was on the phone"
    with test_tabs {
  play(() => {
    team = Team()
    team.complete("11111111", 0, person("Mal", "07700 900666"))
    tab = team.bo.open_tab("/requests/{team.enter("22222222")}")
    fill_call(tab, "Mal", "22222222")
    team.rule(1, :fraud)
    tab.click("Save the call")
    expect becomes_true(5s, () => tab.has_text(css("dialog"), "so they can't confirm anything"))
    expect team.case(2).stage is :needs_call
  })
}

test "a replaced change shows the account that it replaced, and what replaced it" with test_tabs {
  play(() => {
    tab = Team.with_changes(3).cleo.open_tab("/requests/2")
    expect tab.texts(css("dd.digits")) == ["11111111", "22222222"]
    expect tab.texts(css(".situation")) == ["This change has been replaced by CR-3."]
    tab.visit("/requests/4")
    expect tab.is_visible("There's no such request.")
  })
}

test "a number that first came with a request isn't offered for it under another entry"
    with test_tabs {
  play(() => {
    team = Team()
    _ = team.enter("11111111", person("Mal", "07700 900666"))
    team.complete("22222222", 0, person("Mel", "+44 7700 900666"))
    tab = team.bo.open_tab("/requests/1")
    expect tab.texts(css(".not-to-phone strong")) == ["Mal", "Mel"]
  })
}

test "a request's own contact is never called safe for it, even with a known number, once released" {
  play(() => {
    team = Team()
    team.complete("11111111", 0, person("Mal", "020 7946 0001"))
    mal = team.bo.send(Server.review.of_request(1)).contacts[1]
    expect mal.standing is :unproven
    expect mal.explanation == "Traces back to this very request, so can never confirm it."
  })
}

test "a contact who is trusted only because of a release is told apart from those who may deny it" {
  play(() => {
    shown = Team.with_changes(3).bo.send(Server.review.of_request(1)).contacts
    expect shown.map(it => it.standing) == [:safe, :unproven, :unproven]
    expect shown.map(it => copy it.explanation) == [
      "Traces back to an independent source.",
      "Traces back to this very request, so can never confirm it.",
      "Only trusted because of this request, so can't deny it.",
    ]
  })
}
