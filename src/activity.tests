import tasks
import test_tabs { BrowserTab, css }
import server/scenarios { kill, move_clock, start, wait }
import ./fixtures {
  Team, acme_and_birch, acmes_account, add_supplier, birchs_account, pages_from, x,
}
import ./account { signed_in }
import ./callbacks
import ./main { play }
import ./people { invited }
import ./run_fixtures { approve, cancel, load, look, seen_stage, upload }
import ./run_review
import ./runs

test "a request's history has its own events and notes, newest first" with scenarios, test_tabs {
  play(() => {
    team = Team.with_changes(3)
    team.rule(1, :fraud)
    tab = team.ann.open_tab("/requests/2")
    tab.type("New note", "I'll ask Dana.")
    tab.click("Add")
    expect tab.texts(css(".timeline p")) == [
      "ann wrote a note on CR-2",
      "cleo put CR-2 back on hold, since it relied on CR-1",
      "cleo released CR-2",
      "bo phoned Mal on 07700 900666 about CR-2: they confirmed it",
      "ann added Nia, 07700 900777 (source: CR-2)",
      "ann entered CR-2, to pay Westbank •••• 2222",
    ]
    expect tab.texts(css(".timeline q"))[0] == "I'll ask Dana."

    tab.type("New note", "She's away.")
    tab.click("Add")
    expect tab.count(css(".timeline li")) == 6
    tab.click("Show all 7")
    expect tab.count(css(".timeline li")) == 7
  })
}

test "the activity of all suppliers is in order of time, across pages" with scenarios, test_tabs {
  play(() => {
    team = Team()
    cedar = add_supplier(team.ann, "Cedar", "V-300")
    _ = team.enter("11111111")
    for i in 1..=49 { team.bo.send(Server.activity.add_note(1, "{i}")) }
    tab = team.cleo.open_tab("/activity")
    expect tab.count(css(".timeline li")) == 50 and tab.texts(css("q"))[0] == "49"
    tab.click("Older")
    expect tab.texts(css(".timeline a")) == ["Cedar", "Acme", "Acme"]
    expect team.cleo.send(Server.activity.of_supplier(cedar)).size == 1
  })
}

// ## Payment runs

fn told(tab: BrowserTab) -> List<Text> { tab.texts(css(".timeline p")) }

test "a run's loading and approval link to it, and its download has no entry"
    with scenarios, test_tabs {
  play(() => {
    team = acme_and_birch().0
    di = invited("di", :controller).0
    wait(1m)
    run = load(team, ["00123,{acmes_account},100.10", "V-200,{birchs_account},50.20", "999,{x},7"])
    wait(1m)
    di.send(Server.runs.approve(look(team, run)))
    expect di.get("/runs/1/approved.csv").status() == 200

    tab = invited("flo", :auditor).0.open_tab("/activity")
    expect told(tab)[..2]
      == ["di approved PR-1: 2 payments, for 150.30", "cleo loaded PR-1, with 3 lines"]
    expect tab.texts(css(".timeline a")) == ["PR-1", "PR-1", "Birch", "Birch", "Acme", "Acme"]
    expect tab.texts(css(".timeline small"))[..2]
      == ["PR-1 · Mar 1, 2027, 9:02 AM", "PR-1 · Mar 1, 2027, 9:01 AM"]
    expect tab.texts(css("hgroup p")) == [
      "Everything that has been done to the register, and each payment run's loading, approval and cancellation. Nobody can edit or remove an entry.",
    ]

    tab.click(css(".timeline li:nth-child({each(1, 2)}) a"))
    expect tab.address() == "/runs/1"
    expect tab.texts(css(".signed"))
      == ["Loaded by cleo, Mar 1, 2027, 9:01 AM", "Approved by di, Mar 1, 2027, 9:02 AM"]
  })
}

test "an approval shows between a release and its denial, but not to a clerk or an admin"
    with scenarios, test_tabs {
  play(() => {
    team = acme_and_birch().0
    team.complete(x, 0)
    wait(1m)
    run = load(team, ["00123,{x},1250"])
    wait(1m)
    approve(team, run)
    wait(1m)
    _ = team.ann.send(Server.callbacks.record(1, 0, :denied, ""))

    cleos = told(team.cleo.open_tab("/activity"))
    expect cleos[..4] == [
      "ann phoned Dana on 020 7946 0001 about CR-1: they denied asking for it",
      "cleo approved PR-1: 1 payment, for 1,250.00",
      "cleo loaded PR-1, with 1 line",
      "cleo released CR-1",
    ]

    for outsider in [copy team.ann, signed_in("admin")] {
      tab = outsider.open_tab("/activity")
      expect told(tab) == cleos[..1] + cleos[3..]
      expect tab.texts(css("hgroup p"))
        == ["Everything that has been done to the register. Nobody can edit or remove an entry."]
    }
  })
}

test "cancelling adds an entry with its reason, and leaves the earlier ones"
    with scenarios, test_tabs {
  play(() => {
    team = acme_and_birch().0
    (di, flo) = (invited("di", :controller).0, invited("flo", :auditor).0)
    approve(team, load(team, ["00123,{acmes_account},10"]))
    expect team.cleo.get("/runs/1/approved.csv").status() == 200
    earlier = flo.send(Server.activity.all(none)).entries
    wait(1m)
    team.cleo.send(Server.runs.cancel(seen_stage(team, 1), "The bank rejected it"))
    wait(1m)
    _ = load(team, ["00123,{acmes_account},10"])
    wait(1m)
    di.send(Server.runs.cancel(seen_stage(team, 2), "A repeat"))

    for _ in 0..2 {
      tab = flo.open_tab("/activity")
      expect told(tab)[..5] == [
        "di cancelled PR-2",
        "cleo loaded PR-2, with 1 line",
        "cleo cancelled PR-1",
        "cleo approved PR-1: 1 payment, for 10.00",
        "cleo loaded PR-1, with 1 line",
      ]
      expect tab.texts(css(".timeline q"))[..2] == ["A repeat", "The bank rejected it"]
      expect flo.send(Server.activity.all(none)).entries[3..] == earlier
      tab.close()
      kill()
      start([])
    }
  })
}

test "a refused step has no entry" with scenarios, test_tabs {
  play(() => {
    team = acme_and_birch().0
    no_amounts = upload("Vendor number,Account\n00123,{acmes_account}\n")
    expect team.cleo.send(Server.runs.load(no_amounts)) fails e and e.kind is :invalid
    expect approve(team, load(team, ["999,{x},7"])) fails e and e.kind is :invalid
    entries = told(team.cleo.open_tab("/activity"))
    expect entries.size == 5 and entries[0] == "cleo loaded PR-1, with 1 line"
  })
}

// A run is saved just as it was before it had entries, so this is also what happens to older data.
test "a run that's read from disk has its entries, at the times that its page gives"
    with scenarios {
  play(() => {
    team = acme_and_birch().0
    wait(1m)
    run = load(team, ["00123,{acmes_account},10"])
    wait(1m)
    approve(team, run)
    wait(1m)
    _ = team.enter(x)
    kill()
    wait(1h)
    start([])

    flo = invited("flo", :auditor).0
    entries = flo.send(Server.activity.all(none)).entries
    expect entries[..3].map(it => copy it.text) == [
      "entered CR-1, to pay Westbank •••• 0010",
      "approved PR-1: 1 payment, for 10.00",
      "loaded PR-1, with 1 line",
    ]
    page = flo.send(Server.run_review.one(run))
    expect entries[1].at == page.approved?.at and entries[2].at == page.loaded.at
  })
}

// ## Pages with both kinds of entry

fn texts_of(pages: [List<Entry>]) -> List<Text> {
  pages.flat_map(page => page.map(entry => copy entry.text))
}

test "a run that's loaded meanwhile doesn't move the older pages" with scenarios, test_tabs {
  set_time_limit(3m)
  play(() => {
    team = acme_and_birch().0
    _ = team.enter(x)
    for i in 1..=60 {
      wait(1m, jumps: 1)
      team.ann.send(Server.activity.add_note(1, "Note {i}"))
      wait(1m, jumps: 1)
      _ = load(team, ["00123,{acmes_account},10"])
    }

    flo = invited("flo", :auditor).0
    tab = flo.open_tab("/activity")
    expect told(tab).size == 50 and told(tab)[0] == "cleo loaded PR-60, with 1 line"
    expect tab.texts(css(".timeline li:last-child q")) == ["Note 36"]
    older = tab.attribute("Older", "href") else panic("there are more")
    tab.close()
    wait(1m)
    _ = load(team, ["00123,{acmes_account},10"])

    later = flo.open_tab(older)
    expect told(later).size == 50 and told(later)[0] == "cleo loaded PR-35, with 1 line"
    later.click("Older")
    expect told(later).size == 25 and not later.is_visible("Older")

    // Runs take no room on a clerk's pages, even by way of an auditor's link.
    expect pages_from(team.ann, none).map(page => Int(page.size)) == [50, 15]
    anns = team.ann.open_tab(older)
    expect told(anns).size == 40 and not anns.screen().contains("PR-")

    // A clerk's link takes an auditor to the same place, with the runs below it.
    from_note_11 = pages_from(flo, team.ann.send(Server.activity.all(none)).next)
    expect from_note_11 == [pages_from(flo, none).flat_map(page => copy page)[101..]]
  })
}

test "steps of one instant fill their pages exactly, each run's in order" with scenarios {
  set_time_limit(3m)
  play(() => {
    team = acme_and_birch().0
    flo = invited("flo", :auditor).0
    move_clock(-50s)  // The store's time then stands still until the clock has caught up.
    for _ in 0..48 { approve(team, load(team, ["00123,{acmes_account},10"])) }
    pages = pages_from(flo, none)
    expect pages.map(page => Int(page.size)) == [50, 50]
    expect pages[0][0].at == pages[1][45].at

    var expected = List<Text>()
    for run in reverse 1..=48 {
      expected += ["approved PR-{run}: 1 payment, for 10.00", "loaded PR-{run}, with 1 line"]
    }

    expect texts_of(pages) == expected + texts_of(pages_from(team.ann, none))
  })
}

test "a clock that's set back loses no entry, and reorders no run's or register's" with scenarios {
  set_time_limit(3m)
  play(() => {
    team = acme_and_birch().0
    _ = team.enter(x)
    for i in 1..=30 {
      team.ann.send(Server.activity.add_note(1, "Note {i}"))
      run = load(team, ["V-200,{birchs_account},10"])
      move_clock(if i % 3 == 0 { -1h } else { 10m })
      approve(team, run)
      cancel(team, run)
    }

    entries = pages_from(team.cleo, none).flat_map(page => copy page)
    expect entries.size == 125
    expect entries.filter(it => it.subject is :supplier(_, _, _))
      == pages_from(team.ann, none).flat_map(page => copy page)
    for run in 1..=30 {
      own = entries.filter(it => it.subject is :run(number, _) and number == run)
      page = team.cleo.send(Server.run_review.one(run))
      expect own.map(it => some(it.at))
        == [page.cancelled?.signature.at, page.approved?.at, page.loaded.at]
    }
  })
}

test "the older pages stay as they were while others are at work" with scenarios {
  set_time_limit(3m)
  play(() => {
    team = acme_and_birch().0
    _ = team.enter(x)

    // The first page has only notes, or only runs.
    for is_run in each([true, false], [false, true]) {
      for _ in 0..51 {
        if is_run {
          _ = load(team, ["V-200,{birchs_account},10"])
        } else {
          team.ann.send(Server.activity.add_note(1, "Noted"))
        }
      }

      wait(1s)
    }

    cursor = team.cleo.send(Server.activity.all(none)).next
    expected = pages_from(team.cleo, cursor)
    approving = Server.runs.approve(look(team, 1))
    _ = simulate(only: [], () => {
      _ = tasks.map_index(4, i => match i {
        0 => team.cleo.send(approving)
        1 => team.ann.send(Server.activity.add_note(1, "Meanwhile"))
        2 => _ = load(team, ["V-200,{birchs_account},10"])
        else => expect pages_from(team.cleo, cursor) == expected
      })
    })

    expect pages_from(team.cleo, cursor) == expected
  })
}
