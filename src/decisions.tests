import tasks
import test_tabs { css }
import server/scenarios { becomes_true, kill, start, wait }
import ../share/stages { Stage }
import ./account { signed_in }
import ./callbacks
import ./fixtures {
  Team, acme_and_birch, acmes_account, birchs_account, one_account_three_times, person, x, y,
}
import ./main { play }
import ./people { give_role }
import ./review

with scenarios

fn stages(team: Team) -> List<Stage> { [1, 2, 3].map(number => team.case(number).stage) }

test "a call confirms a change only if the contact reads out its number" {
  play(() => {
    team = Team()
    request = team.enter("20-45-77 31926819")
    expect team.phone(request, 0, "20-45-78 31926819") is :mismatch
    expect team.phone(request, 0, acmes_account) is :mismatch
    expect team.release(request) fails e and e.message.contains("hasn't been confirmed")
    expect team.phone(request, 0, "204577 3192 6819") is :confirmed
  })
}

test "a number with one digit changed, missing or added confirms nothing" {
  play(() => {
    (team, asked_for) = (Team(), "204577319")
    request = team.enter(asked_for)
    for at in 0..asked_for.size {
      (start, rest) = (asked_for[..at], asked_for[at..])
      for heard in ["{start}8{rest[1..]}", "{start}{rest[1..]}", "{start}0{rest}"] {
        expect team.phone(request, 0, heard) is :mismatch
      }
    }

    expect team.case(request).stage is :needs_call
  })
}

test "the server refuses a call to a request's own contact, or by the clerk who entered it" {
  play(() => {
    team = Team()
    request = team.enter("11111111", person("Mal", "07700 900666"))
    team.add_contact(:contact(1), "Mal's boss", "07700 900667")
    for contact in [1, 2] {
      expect team.phone(request, contact, "11111111") fails e
        and e.message.contains("can never confirm it")
    }

    calling = Server.callbacks.record(request, 0, :read_out("11111111"), "")
    expect team.ann.send(calling) fails e and e.message.contains("You entered this request")
  })
}

test "a clerk who is promoted can't release what they entered or confirmed" {
  play(() => {
    team = Team()
    _ = team.phone(team.enter("11111111"), 0, "11111111")
    for (name, refusal) in [("ann", "You entered"), ("bo", "You recorded")] {
      give_role(name, :controller)
      promoted = signed_in(name)
      options = promoted.send(Server.review.of_request(1)).options
      expect not options.may_release
        and options.obstacle is some(shown)
        and shown.starts_with(refusal)
      expect promoted.send(Server.decisions.release(Seen.of(team.case(1)), "")) fails e
        and e.message.starts_with(refusal)
    }
  })
}

test "fraud puts the whole chain back on hold, and that lasts through a restart" {
  play(() => {
    team = Team.with_changes(3)
    team.rule(1, :fraud)
    kill()
    start([])
    expect stages(team) == [:fraudulent, :back_on_hold, :back_on_hold]
    expect team.safe_names() == ["Dana"]
  })
}

test "a crash never leaves a fraud marked without its holds" {
  set_time_limit(3m)
  play(() => {
    team = Team.with_changes(3)
    marking = Server.decisions.rule_against(Seen.of(team.case(1)), :fraud, "The bank told us.")
    _ = simulate(() => team.cleo.post_call(marking))
    found = stages(team)
    expect found == [:fraudulent, :back_on_hold, :back_on_hold]
      or found == [:released, :released, :released]
  })
}

test "a release that races with the fraud that it relies on ends on hold" {
  set_time_limit(3m)
  play(() => {
    team = Team()
    team.complete("11111111", 0, person("Mal", "07700 900666"))
    _ = team.phone(team.enter("22222222"), 1, "22222222")
    controllers = [copy team.cleo, people.invited("di", :controller).0]
    racing = [
      Server.decisions.release(Seen.of(team.case(2)), ""),
      Server.decisions.rule_against(Seen.of(team.case(1)), :fraud, "The bank told us."),
    ]

    _ = simulate(only: [], () => tasks.map_index(2, i => controllers[i].post_call(racing[i])))
    expect team.case(1).stage is :fraudulent and team.case(2).stage is :back_on_hold
  })
}

// Saves take effect one at a time, so these are the only two orders that their race can have.
test "a change that relies on a fraud ends on hold, whether the release or the verdict is first" {
  play(() => {
    team = Team()
    team.complete("11111111", 0, person("Mal", "07700 900666"))
    _ = team.phone(team.enter("22222222"), 1, "22222222")
    releasing = Server.decisions.release(Seen.of(team.case(2)), "")
    marking = Server.decisions.rule_against(Seen.of(team.case(1)), :fraud, "The bank told us.")
    if each(true, false) { team.cleo.send(releasing) }
    team.cleo.send(marking)
    expect team.cleo.send(releasing) fails e and e.code == "changed_elsewhere"
    expect team.case(2).stage is :back_on_hold
  })
}

test "a controller can't release on the strength of a call that they haven't seen" {
  play(() => {
    team = Team()
    _ = team.phone(team.enter("11111111"), 0, "11111111")
    seen = Seen.of(team.case(1))
    team.rule(1, :send_back)
    _ = team.phone(1, 0, "11111111")
    expect team.cleo.send(Server.decisions.release(seen, "")) fails e
      and e.code == "changed_elsewhere"
  })
}

test "a verdict's preview names the account that would then be on record" {
  play(() => {
    team = Team.with_changes(3)
    expect team.case(2).if_sent_back.account == "Westbank •••• 1111"
    expect team.case(3).if_sent_back.account == "Westbank •••• 2222"
  })
}

// ## A fraud's account

test "a fraud holds every change to its account, and those that relied on them" {
  play(() => {
    (acme, birch) = one_account_three_times()
    for earlier in [Verdict.send_back, :close][..each(0..=2)] { acme.rule(1, earlier) }
    acme.rule(1, :fraud)
    for number in 2..=4 { expect acme.case(number).stage is :back_on_hold }
    expect acme.account_on_record() == acmes_account
    expect birch.account_on_record() == birchs_account
    expect acme.bo.get("/hold-list.csv").body.lines()[1..]
      == ["00123,Acme,CR-2", "V-200,Birch,CR-3 CR-4"]
  })
}

test "sending back and closing don't spread by account" {
  play(() => {
    (acme, _) = one_account_three_times()
    for verdict in [Verdict.send_back, :close] {
      acme.rule(1, verdict)
      for number in 2..=4 { expect acme.case(number).stage is :released }
    }
  })
}

test "a fraud holds a change to its account that has since been replaced" {
  play(() => {
    team = Team()
    for account_number in ["11110010", "11110010", "11110011"] { team.complete(account_number, 0) }
    team.rule(2, :fraud)
    expect stages(team) == [:back_on_hold, :fraudulent, :released]
    expect team.account_on_record() == "11110011"
  })
}

test "a verdict of fraud is refused if its list has changed, and what it holds can be released again" {
  play(() => {
    (acme, birch) = acme_and_birch()
    (_, _) = (acme.enter("11110010"), birch.enter("11110010"))
    marking = Server.decisions.rule_against(Seen.of(acme.case(1)), :fraud, "The bank told us.")
    _ = birch.phone(2, 0, "11110010")
    expect acme.cleo.send(marking) fails e and e.code == "changed_elsewhere"
    acme.rule(1, :fraud)
    expect birch.case(2).stage is :back_on_hold

    _ = birch.phone(2, 0, "11110010")
    expect birch.release(2) fails e and e.message.contains("serious warning")
    birch.release(2, note: "The fake quoted Birch's real account.")
    expect birch.account_on_record() == "11110010"
    expect acme.bo.get("/hold-list.csv").body.lines()[1..].is_empty()
  })
}

test "only a verdict of fraud is refused because what a fraud would hold has changed"
    with test_tabs {
  play(() => {
    (acme, birch) = acme_and_birch()
    _ = acme.phone(acme.enter("11110010"), 0, "11110010")
    _ = birch.enter("11110010")
    (button, stage) =
      each(("Release", Stage.released), ("Send back", Stage.needs_call), ("Close", Stage.closed))
    tab = acme.cleo.open_tab("/requests/1")
    tab.click("{button}…")
    tab.type(css("dialog textarea"), "I checked.")
    _ = birch.phone(2, 0, "11110010")
    wait(15s)
    tab.click(button)
    expect acme.case(1).stage == stage
  })
}

test "a supplier's new name refuses only a verdict of fraud, whose list shows it" {
  verdict = each(Verdict.send_back, Verdict.fraud)
  play(() => {
    team = Team.with_changes(2)
    ruling = Server.decisions.rule_against(Seen.of(team.case(1)), verdict, "The bank told us.")
    team.rename("Acme 2")
    if verdict is :fraud {
      expect team.cleo.send(ruling) fails e and e.code == "changed_elsewhere"
    } else {
      team.cleo.send(ruling)
    }
  })
}

test "a verdict of fraud is refused if what sending back would leave has changed" {
  play(() => {
    team = Team()
    team.complete(x, 0)
    _ = team.phone(team.enter(x), 0, x)
    seen = Seen.of(team.case(1))
    team.release(2)
    expect team.case(1).if_fraudulent == seen.value.if_fraudulent
    expect team.cleo.send(Server.decisions.rule_against(seen, :fraud, "The bank told us.")) fails e
      and e.code == "changed_elsewhere"
  })
}

test "a release that races with a fraud on its account ends on hold" {
  set_time_limit(3m)
  play(() => {
    (acme, birch) = acme_and_birch()
    _ = acme.enter("11110010")
    _ = birch.phone(birch.enter("11110010"), 0, "11110010")
    controllers = [copy acme.cleo, people.invited("di", :controller).0]
    racing = [
      Server.decisions.release(Seen.of(acme.case(2)), "They share a factor."),
      Server.decisions.rule_against(Seen.of(acme.case(1)), :fraud, "The bank told us."),
    ]

    _ = simulate(only: [], () => tasks.map_index(2, i => controllers[i].post_call(racing[i])))
    expect acme.case(1).stage is :fraudulent and acme.case(2).stage is :back_on_hold
  })
}

// ## Through the page

test "a controller is shown each supplier's changes that a fraud's account will hold"
    with test_tabs {
  play(() => {
    tab = one_account_three_times().0.cleo.open_tab("/requests/1")
    tab.click("Send back…")
    expect tab.texts(css("dialog dd")) == ["No other change", "Westbank •••• 0010"]
    tab.click("Cancel")
    tab.click("Mark fraudulent…")
    expect tab.texts(css("dialog .held")) == ["CR-2 for Acme", "CR-3, CR-4 for Birch"]
    expect tab.texts(css("dialog dd"))[1] == "Westbank •••• 0001"
    tab.type("Reason", "Acme was never paid.")
    tab.click("Mark fraudulent")
    expect tab.texts(css("hgroup .badge")) == ["Fraudulent", "On hold"]
  })
}

test "a controller is shown what a fraud will undo, and others see it at once" with test_tabs {
  play(() => {
    team = Team.with_changes(3)
    (tab, clerks) = (team.cleo.open_tab("/requests/1"), team.bo.open_tab("/requests/3"))
    expect tab.texts(css(".decisions button")) == ["Send back…", "Mark fraudulent…"]
    expect clerks.count(css(".decisions button")) == 0
    tab.click("Mark fraudulent…")
    expect tab.texts(css("dialog dd")) == ["CR-2, CR-3 for Acme", "Westbank •••• 0001"]
    tab.type("Reason", "Acme was never paid.")
    tab.click("Mark fraudulent")
    expect tab.texts(css("hgroup .badge")) == ["Fraudulent", "On hold"]
    expect tab.count(css(".decisions button")) == 0
    expect becomes_true(15s, () => clerks.has_text(css("main"), "Its confirmation relied on CR-1"))
  })
}

test "a release is stopped once if a warning came while its dialog was open" with test_tabs {
  play(() => {
    team = Team()
    _ = team.phone(team.enter("11111111"), 0, "11111111")
    tab = team.cleo.open_tab("/requests/1")
    tab.click("Release…")
    expect tab.texts(css("dialog dd")) == ["Acme Ltd", "Westbank", "11111111"]
    tab.type("Note", "All in order.")
    _ = team.phone(1, 0, "99999999")
    expect becomes_true(
      15s,
      () => tab.has_text(css("dialog"), "Dana read out a different account."),
    )
    tab.click("Release")
    expect tab.has_text(css("body"), "has changed since") and team.case(1).stage is :needs_release
    tab.click("Release")
    expect tab.texts(css("hgroup .badge")) == ["Released", "Clear to pay"]
  })
}

test "sending back is stopped once if another change has come to rely on it" with test_tabs {
  play(() => {
    team = Team()
    team.complete(x, 0, person("Mal", "07700 900666"))
    _ = team.enter(y)
    tab = team.cleo.open_tab("/requests/1")
    tab.click("Send back…")
    tab.type("Reason", "Phone again.")
    expect tab.texts(css("dialog dd"))[0] == "No other change"
    _ = team.phone(2, 1, y)
    wait(each(0s, 15s))
    tab.click("Send back")
    expect tab.has_text(css("body"), "has changed") and team.case(1).stage is :released
    expect tab.texts(css("dialog dd"))[0] == "CR-2 for Acme"
    tab.click("Send back")
    expect team.case(2).stage is :back_on_hold
  })
}

test "sending back isn't stopped by the supplier's new name, which its dialog shows"
    with test_tabs {
  play(() => {
    team = Team.with_changes(2)
    tab = team.cleo.open_tab("/requests/1")
    tab.click("Send back…")
    tab.type("Reason", "Phone again.")
    team.rename("Acme 2")
    expect becomes_true(15s, () => tab.texts(css("dialog .held")) == ["CR-2 for Acme 2"])
    tab.click("Send back")
    expect team.case(1).stage is :needs_call
  })
}

test "a closed request can only be marked fraudulent, which lists just what still stands"
    with test_tabs {
  play(() => {
    (acme, birch) = acme_and_birch()
    acme.complete(x, 0, person("Mal", "07700 900666"))
    acme.complete(y, 1)
    for verdict in [Verdict.send_back, :close] { acme.rule(1, verdict) }
    _ = birch.phone(birch.enter(x), 0, x)
    tab = acme.cleo.open_tab("/requests/1")
    expect tab.texts(css(".decisions button")) == ["Mark fraudulent…"]
    tab.click("Mark fraudulent…")
    expect tab.texts(css("dialog dd")) == ["CR-3 for Birch", "Westbank •••• 0001"]
  })
}

test "releasing an older change doesn't replace a newer one" with test_tabs {
  play(() => {
    team = Team()
    _ = team.phone(team.enter("11111111"), 0, "11111111")
    team.complete("22222222", 0)
    tab = team.cleo.open_tab("/requests/1")
    tab.click("Release…")
    expect tab.is_visible("CR-2 is newer and already released, so the account to pay won't change.")
    tab.click("Release")
    expect tab.texts(css(".situation")) == ["This change has been replaced by CR-2."]
  })
}

test "closing a request lifts the hold" with test_tabs {
  play(() => {
    team = Team()
    tab = team.cleo.open_tab("/requests/{team.enter("11111111")}")
    expect tab.texts(css(".decisions button")) == ["Close…", "Mark fraudulent…"]
    tab.click("Close…")
    tab.type("Reason", "It was for another supplier.")
    tab.click("Close")
    expect tab.texts(css("hgroup .badge")) == ["Closed", "Clear to pay"]
  })
}

test "Escape keeps a reason for its own dialog, and Cancel discards it" with test_tabs {
  play(() => {
    team = Team()
    _ = team.phone(team.enter("11111111"), 0, "11111111")
    (tab, field) = (team.cleo.open_tab("/requests/1"), css("dialog textarea"))
    buttons = ["Mark fraudulent…", "Close…", "Send back…", "Release…"]
    for button in buttons {
      tab.click(button)
      expect tab.value(field) == ""
      tab.type(field, "Typed for {button}")
      tab.press("escape")
      expect tab.count(field) == 0
    }

    for button in buttons {
      tab.click(button)
      expect tab.value(field) == "Typed for {button}"
      tab.click("Cancel")
      tab.click(button)
      expect tab.value(field) == ""
      tab.press("escape")
    }
  })
}

test "a kept reason is saved, and isn't offered for another request or a later decision"
    with test_tabs {
  play(() => {
    team = Team()
    _ = team.phone(team.enter("11111111"), 0, "11111111")
    (tab, field) =
      (team.cleo.open_tab("/requests/{team.enter("22222222")}"), css("dialog textarea"))
    tab.click("Close…")
    tab.type(field, "It's a repeat.")
    tab.press("escape")
    tab.click("Requests")
    tab.click("CR-1")
    tab.click("Close…")
    expect tab.value(field) == ""
    tab.press("escape")

    tab.click("Release…")
    tab.type(field, "All in order.")
    tab.press("escape")
    tab.click("Release…")
    tab.click("Release")
    tab.click("Send back…")
    tab.type(field, "Phone again.")
    tab.click("Send back")
    expect tab.texts(css(".timeline q")) == ["Phone again.", "All in order."]
    _ = team.phone(1, 0, "11111111")
    wait(15s)
    for button in ["Release…", "Send back…"] {
      tab.click(button)
      expect tab.value(field) == ""
      tab.press("escape")
    }
  })
}
