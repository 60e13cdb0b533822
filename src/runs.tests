import tasks
import test_tabs { BrowserTab, css }
import server/scenarios { kill, start, wait }
import ./fixtures { acme_and_birch, acmes_account, arrival, bank_details, birchs_account, x, y }
import ./main { play }
import ./people
import ./run_fixtures { approve, cancel, file_of, header, look, results, upload }
import ./requests
import ./run_review

with scenarios

fn choose_file(tab: BrowserTab, text: Str) {
  tab.add_file("run.csv", "text/csv", text.bytes)
  tab.type(css("input[type=file]"), "run.csv")
}

test "a controller loads files, and they're listed newest first" with test_tabs {
  play(() => {
    tab = acme_and_birch().0.cleo.open_tab("/")
    tab.click("Payment runs")
    expect tab.is_visible("No runs have been loaded yet.")
    choose_file(tab, file_of(["00123,{acmes_account},1"]))
    choose_file(tab, file_of(["00123,{acmes_account},1", "?"]))
    expect tab.texts(css("tbody td:first-child")) == ["PR-2", "PR-1"]
    expect tab.texts(css("tbody tr:first-child td"))
      == ["PR-2", "Not approved", "2", "", "cleo", "Mar 1, 2027, 9:00 AM"]
  })
}

test "the page says why a file is refused" with test_tabs {
  play(() => {
    tab = acme_and_birch().0.cleo.open_tab("/runs")
    (text, why) = each(
      (Text("Vendor number,Account\n00123,{acmes_account}\n"), "The header has no Amount column."),
      (file_of(["00123,{acmes_account},1"]).pad_end(2_000_001), "2 MB"),
    )
    choose_file(tab, text)
    expect tab.has_text(css(".uploads"), why) and tab.is_visible("No runs have been loaded yet.")
  })
}

test "a refused file takes no number, and one of 2 MB is accepted" {
  play(() => {
    cleo = acme_and_birch().0.cleo
    line = "00123,{acmes_account},1\n"
    for text in [
      Text("Vendor number,Account\n00123,{acmes_account}\n"),
      "{header},Account\n00123,{acmes_account},1,{acmes_account}\n",
      "{header}\n",
      "{header}\n\"{line}",
      "{header}\n{line.repeat(5_001)}",
    ] {
      expect cleo.send(Server.runs.load(upload(text))) fails e and e.kind is :invalid
    }

    expect cleo.send(Server.runs.load(upload("{header}\n{line}".pad_end(2_000_001)))) fails e
      and e.message == "That file is too large."
    expect cleo.send(Server.run_review.list()).is_empty()
    expect cleo.send(Server.runs.load(upload("{header}\n{line}".pad_end(2_000_000)))) == 1
  })
}

test "an auditor can read runs, and they aren't offered to a clerk" with test_tabs {
  play(() => {
    team = acme_and_birch().0
    _ = run_fixtures.load(team, ["00123,{acmes_account},1"])
    flos = people.invited("flo", :auditor).0.open_tab("/")
    expect not flos.is_visible("Your turn")
    flos.click("Payment runs")
    expect flos.is_visible("PR-1") and not flos.is_visible("Load a file")
    flos.click("PR-1")
    expect flos.texts(css(".to-pay .digits")) == [acmes_account]
      and flos.count(css(".decisions")) == 0
    anns = team.ann.open_tab("/")
    expect not anns.is_visible("Payment runs")
    anns.visit("/runs")
    expect anns.is_visible("Only a controller or an auditor can see payment runs.")
  })
}

// ## Approving

test "an approval needs the results that were seen, and fixes them for good" {
  play(() => {
    (acme, birch) = acme_and_birch()
    run = run_fixtures.load(acme, ["00123,{acmes_account},10", "V-200,{birchs_account},20"])
    seen = look(acme, run)
    _ = birch.enter(y)
    expect acme.cleo.send(Server.runs.approve(seen)) fails e and e.code == "changed_elsewhere"
    approve(acme, run)
    birch.rule(1, :close)
    for _ in 0..2 {
      expect results(acme, run) == ["Pay", "On hold CR-1"]
      expect acme.cleo.send(Server.run_review.list())[0].approved == 10
      expect approve(acme, run) fails e and e.message == "This run has already been approved."
      kill()
      start([])
    }
  })
}

test "a change to a stopped line's result refuses an approval, but a new name or a call doesn't" {
  play(() => {
    (acme, birch) = acme_and_birch()
    _ = birch.enter(x)
    run = run_fixtures.load(acme, ["00123,{acmes_account},10", "V-200,{birchs_account},20"])
    stale = look(acme, run)
    _ = birch.enter(y)
    expect acme.cleo.send(Server.runs.approve(stale)) fails e and e.code == "changed_elsewhere"

    seen = look(acme, run)
    acme.rename("Acme 2")
    _ = birch.phone(1, 0, x)
    people.invited("di", :controller).0.send(Server.runs.approve(seen))
    expect acme.cleo.send(Server.run_review.one(run)).approved?.by == "di"
  })
}

test "a run with nothing to pay can't be approved" with test_tabs {
  play(() => {
    acme = acme_and_birch().0
    _ = acme.enter(x)
    run = run_fixtures.load(acme, [
      "00123,{acmes_account},1",
      "00123,{x},2",
      "V-200,{x},3",
      "999,{x},4",
    ])
    expect approve(acme, run) fails e and e.message == "No line of this run can be paid."
    expect not acme.cleo.open_tab("/runs/1").is_visible("Approve…")
  })
}

test "the page stops an approval once if a result changed while it was asking" with test_tabs {
  play(() => {
    (acme, birch) = acme_and_birch()
    tab = acme.cleo.open_tab(
      "/runs/{run_fixtures.load(acme, ["00123,{acmes_account},10", "V-200,{birchs_account},20"])}"
    )
    tab.click("Approve…")
    expect tab.has_text(css("dialog"), "That's 2 payments, for 30.00.")
    _ = birch.enter(y)
    wait(each(0s, 15s))
    tab.click("Approve")
    expect tab.has_text(css("body"), "has changed")
      and tab.texts(css("h1 .badge")) == ["Not approved"]

    wait(1h)
    tab.click("Approve…")
    expect tab.has_text(css("dialog"), "That's 1 payment, for 10.00.")
    tab.click("Approve")
    expect tab.texts(css("h1 .badge")) == ["Approved"] and not tab.is_visible("Approve…")
    expect tab.texts(css(".signed"))
      == ["Loaded by cleo, Mar 1, 2027, 9:00 AM", "Approved by cleo, Mar 1, 2027, 10:00 AM"]
    tab.click("Payment runs")
    expect tab.texts(css("tbody td"))[..4] == ["PR-1", "Approved", "2", "10.00"]
  })
}

test "of two approvals that race with a new request, one at most is saved, and as it was seen" {
  set_time_limit(3m)
  play(() => {
    acme = acme_and_birch().0
    run = run_fixtures.load(acme, ["00123,{acmes_account},10", "V-200,{birchs_account},20"])
    controllers = [copy acme.cleo, people.invited("di", :controller).0]
    approving = Server.runs.approve(look(acme, run))
    entering = Server.requests.enter(acme.supplier_id, bank_details(x), arrival(), none)
    var statuses = List<Int>()
    _ = simulate(only: [], () => {
      statuses = tasks.map_index(3, i => {
        reply = if i == 2 {
          acme.ann.post_call(entering)
        } else {
          controllers[i].post_call(approving)
        }

        Int(reply.status())
      })
    })

    approver = acme.cleo.send(Server.run_review.one(run)).approved?.by
    expect statuses.map(it => it == 200) == [approver == "cleo", approver == "di", true]
    expect results(acme, run)[0] == if approver is none { "On hold CR-1" } else { "Pay" }
  })
}

// ## Cancelling

test "a cancelled run keeps its results, and can't be approved, downloaded or cancelled again" {
  play(() => {
    (acme, birch) = acme_and_birch()
    run = run_fixtures.load(acme, ["00123,{acmes_account},10", "V-200,{birchs_account},20"])
    was_approved = each(true, false)
    if was_approved { approve(acme, run) }
    _ = birch.enter(y)
    cancel(acme, run)
    expect acme.cleo.get("/runs/1/approved.csv").status() == 409
    birch.rule(1, :close)
    expect acme.cleo.get("/runs/1/approved.csv").status() == 409
    _ = acme.enter(x)

    expect results(acme, run) == ["Pay", if was_approved { "Pay" } else { "On hold CR-1" }]
    page = acme.cleo.send(Server.run_review.one(run))
    expect (page.approved is not none) == was_approved and page.now_stopped.is_empty()
    expect approve(acme, run) fails e and e.message == "This run has been cancelled."
    expect cancel(acme, run) fails e and e.message == "This run has been cancelled."
  })
}

test "a cancellation needs a reason, and is refused if the run has been approved since" {
  play(() => {
    acme = acme_and_birch().0
    run = run_fixtures.load(acme, ["00123,{acmes_account},10"])
    blank = `{"seen":{"number":1,"stage":"open"},"reason":" "}`
    expect acme.cleo.post("/_calls/runs/cancel", blank).contains("Write a few words")
    cancelling = Server.runs.cancel(run_fixtures.seen_stage(acme, run), "It's a repeat.")
    approve(acme, run)
    expect acme.cleo.send(cancelling) fails e and e.code == "changed_elsewhere"
  })
}

test "the page keeps a reason through Escape, and shows who cancelled a run and why"
    with test_tabs {
  play(() => {
    acme = acme_and_birch().0
    approve(acme, run_fixtures.load(acme, ["00123,{acmes_account},10"]))
    wait(1h)
    tab = people.invited("di", :controller).0.open_tab("/runs/1")
    tab.click("Cancel the run…")
    expect tab.has_text(css("dialog"), "Only cancel it if it never went to the bank.")
    tab.type("Reason", "Wrong month.")
    tab.press("escape")
    tab.click("Cancel the run…")
    tab.click("Cancel the run")
    expect tab.texts(css(".signed")) == [
      "Loaded by cleo, Mar 1, 2027, 9:00 AM",
      "Approved by cleo, Mar 1, 2027, 9:00 AM",
      "Cancelled by di, Mar 1, 2027, 10:00 AM",
    ]
    expect tab.is_visible("Why it was cancelled: Wrong month.")
    expect tab.count(css(".decisions > *")) == 0
    tab.click("Payment runs")
    expect tab.texts(css("tbody td"))[..4] == ["PR-1", "Cancelled", "1", ""]
  })
}
