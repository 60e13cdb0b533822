import calls { Edit, Seen }
import server/access_test { Customer }
import server/scenarios { TestClient, anonymous }
import server/two_worlds
import ./account { joined, signed_in }
import ./main { play }
import ./people { invited }
import ./activity
import ./callbacks
import ./contacts
import ./decisions
import ./details { Profile }
import ./fixtures { Team, acme_and_birch, acmes_account, arrival, bank_details, iban, person, y }
import ./register { Evidence }
import ./requests
import ./queue
import ./run_fixtures { file_of, upload }
import ./run_review
import ./runs
import ./suppliers

// This finds each export by itself, and fails if a visitor, someone who has left or the wrong role
// can use one. The whole team works on one register, so its routes are listed as shared.
test "each route keeps users apart" with scenarios {
  set_time_limit(5m)
  access_test.run(play, set_up_users, [
    :shared("/_calls/reset/*"),
    :shared("/_calls/activity/*"),
    :shared("/_calls/contacts/*"),
    :shared("/_calls/directory/*"),
    :shared("/_calls/queue/*"),
    :shared("/_calls/requests/*"),
    :shared("/_calls/callbacks/*"),
    :shared("/_calls/decisions/*"),
    :shared("/_calls/review/*"),
    :shared("/_calls/run_review/*"),
    :shared("/_calls/runs/*"),
    :shared("/_calls/suppliers/*"),
    :shared("/hold-list.csv"),
    :shared("/runs/*"),
  ])
}

// This plays a scene twice, changing only a secret, and fails if any route then sends an outsider
// something different.
test "only an admin can tell what a member's email address is" with scenarios {
  set_time_limit(5m)
  two_worlds.run(play, worlds => {
    (admin, team) = (signed_in("admin"), Team())
    _ = worlds.secretly_either(
      owner: admin,
      outsiders: [team.bo, anonymous()],
      () => admin.post_call(Server.people.invite("Ann", "ann@example.com", :clerk)),
      () => admin.post_call(Server.people.invite("Ann", "amy@example.com", :clerk)),
    )

    try_clerks_forms(team)
  })
}

// A clerk who types the whole number is meant to learn that it's the one: a call then confirms the
// request, and a second request for it is refused as a repeat.
test "only controllers and auditors can tell what the start of an account number is"
    with scenarios {
  set_time_limit(5m)
  two_worlds.run(
    play,
    worlds => {
      team = Team()
      _ = worlds.secretly_either(
        owner: team.cleo,
        outsiders: [team.bo, signed_in("admin"), anonymous()],
        () => team.ann.post_call(
          Server.requests.enter(team.supplier_id, bank_details("20457731926819"), arrival(), none)
        ),
        () => team.ann.post_call(
          Server.requests.enter(team.supplier_id, bank_details("60161355506819"), arrival(), none)
        ),
      )

      try_clerks_forms(team)
    },
    except: ["POST /_calls/callbacks/record", "POST /_calls/requests/enter"],
  )
}

test "a clerk or an admin can't tell that a run was loaded, approved or cancelled" with scenarios {
  set_time_limit(5m)
  secret = each(0..3)
  two_worlds.run(play, worlds => {
    (team, birch) = acme_and_birch()
    _ = birch.enter(acmes_account)
    lines: [Str] = ["00123,{acmes_account},10", "V-200,99999999,20"]
    if secret > 0 { _ = run_fixtures.load(team, lines) }
    if secret > 1 { run_fixtures.approve(team, 1) }
    _ = worlds.secretly(
      owner: team.cleo,
      outsiders: [team.bo, signed_in("admin"), anonymous()],
      () => match secret {
        0 => team.cleo.post_call(Server.runs.load(upload(file_of(lines))))
        1 => team.cleo.post_call(Server.runs.approve(run_fixtures.look(team, 1)))
        else => team.cleo.post_call(Server.runs.cancel(run_fixtures.seen_stage(team, 1), "Unsent"))
      },
    )

    worlds.also_get(["/runs/1/approved.csv"])
    try_clerks_forms(team)
  })
}

// The test can't make up valid arguments for these.
fn try_clerks_forms(team: Team) {
  team.bo.send(Server.contacts.add(team.supplier_id, :contact(0), person("Pat", "020 7946 0002")))
  team.bo.send(Server.contacts.retire(team.supplier_id, 1, "Left"))
  _ = team.bo.send(
    Server.requests.enter(team.supplier_id, bank_details("99999999"), arrival(), none)
  )
  seen = Seen.of(team.case(1))
  for outsider in [copy team.bo, signed_in("admin")] {
    _ = outsider.post_call(Server.runs.load(upload(file_of(["00123,99999999,1"]))))
    _ = outsider.post_call(Server.runs.approve(Seen.of(runs.Results { number: 1, digest: "" })))
    _ = outsider.post_call(Server.decisions.release(seen, ""))
    _ = outsider.post_call(Server.decisions.rule_against(seen, :fraud, "Fake"))
  }
}

// Tries every change to the register, and returns the status of each reply.
fn statuses_for(caller: TestClient, team: Team) -> List<Int> {
  _ = team.phone(team.enter("11111111"), 0, "11111111")
  _ = fixtures.add_supplier(team.ann, "Cedar", "V-3")
  run = run_fixtures.load(team, ["V-3,{iban},1"])
  acme = Profile { name: "Acme", vendor_number: "00123" }
  [
    caller.post_call(
      Server.suppliers.add(
        Profile { name: "Birch", vendor_number: "V-2" },
        bank_details("22222222"),
      )
    ),
    caller.post_call(Server.suppliers.rename(team.supplier_id, Edit.of(acme, Profile {
      ..acme,
      name: "Acme 2",
    }))),
    caller.post_call(
      Server.contacts.add(team.supplier_id, :contact(0), person("Pat", "020 7946 0002"))
    ),
    caller.post_call(
      Server.requests.enter(team.supplier_id, bank_details("33333333"), arrival(), none)
    ),
    caller.post_call(Server.callbacks.record(1, 0, :no_answer, "")),
    caller.post_call(Server.decisions.release(Seen.of(team.case(1)), "")),
    caller.post_call(Server.decisions.rule_against(Seen.of(team.case(1)), :fraud, "Fake")),
    caller.post_call(Server.contacts.retire(team.supplier_id, 0, "Left")),
    caller.post_call(Server.activity.add_note(1, "Noted")),
    caller.post_call(Server.runs.load(upload(file_of(["00123,11111111,1"])))),
    caller.post_call(Server.runs.approve(run_fixtures.look(team, run))),
    caller.post_call(Server.runs.cancel(run_fixtures.seen_stage(team, run), "It never went.")),
  ].map(reply => Int(reply.status()))
}

test "the server lets each role make just its own changes" with scenarios {
  role = each(Role.clerk, Role.controller, Role.auditor, Role.admin)
  expected: List<Int> = match role {
    :clerk => [200, 200, 200, 200, 200, 403, 403, 200, 200, 403, 403, 403]
    :controller => [403, 403, 403, 403, 403, 200, 200, 200, 200, 200, 200, 200]
    :auditor | :admin => List.filled(12, 403)
  }

  play(() => {
    expect statuses_for(invited("di", role).0, Team()) == expected
  })
}

test "a visitor can change nothing" with scenarios {
  play(() => {
    expect statuses_for(anonymous(), Team()) == List.filled(12, 401)
  })
}

// The status and the body of the reply to everything that can be asked about a run.
fn replies_about_run(caller: TestClient, team: Team, number: Int) -> List<(Int, Text)> {
  results = runs.Results { ..run_fixtures.look(team, 1).value, number }
  [
    caller.post_call(Server.run_review.list()),
    caller.post_call(Server.run_review.one(number)),
    caller.post_call(Server.runs.load(upload(file_of(["00123,{acmes_account},1"])))),
    caller.post_call(Server.runs.approve(Seen.of(results))),
    caller.post_call(Server.runs.cancel(Seen.of(runs.RunStage { number, stage: :approved }), "No")),
    caller.get("/runs/{number}/approved.csv"),
  ].map(reply => (Int(reply.status()), copy reply.body))
}

fn register_as_shown(team: Team) -> List<Text> {
  [
    team.ann.post_call(Server.queue.open()),
    team.ann.post_call(Server.suppliers.list()),
    team.ann.post_call(Server.activity.all(none)),
    team.ann.get("/hold-list.csv"),
  ].map(reply => copy reply.body)
}

test "an auditor can only read a run, and others can't tell it from one that doesn't exist"
    with scenarios {
  play(() => {
    team = acme_and_birch().0
    shown = register_as_shown(team)
    run_fixtures.approve(team, run_fixtures.load(team, [
      "00123,{acmes_account},10",
      "V-200,{y},20",
    ]))
    expect replies_about_run(invited("flo", :auditor).0, team, 1).map(it => it.0)
      == [200, 200, 403, 403, 403, 403]
    for (outsider, status) in [
      (copy team.ann, 403),
      (signed_in("admin"), 403),
      (anonymous(), 401),
    ] {
      replies = replies_about_run(outsider, team, 1)
      expect replies.all(it => it.0 == status) and replies == replies_about_run(outsider, team, 99)
    }

    expect register_as_shown(team) == shown
  })
}

// This is called for each of two users, on one server. If the test can't make an export work, it
// prints a line to add here, and a release waits for that.
fn set_up_users(name: Str) -> Customer {
  (user, signed_out, admin) = (joined(name), joined("old-{name}"), signed_in("admin"))
  expect signed_out.post("/_calls/sign_out", "").status() == 204
  (leaver, leaver_id) = invited("left-{name}")
  controller = invited("controller-{name}", :controller).0
  supplier_id = fixtures.add_supplier(leaver, "Supplier of {name}", name)
  team = Team { ann: leaver, bo: user, cleo: controller, supplier_id }
  for evidence in Evidence.all {
    team.add_contact(:independent(evidence), "Dana", "020 7946 0001")
  }

  own_number = Int(name[0]).zero_pad(8)  // A shared one would give the second team a warning.
  request = team.enter(own_number)
  _ = team.phone(request, 0, own_number)
  team.release(request, note: "I checked.")
  team.rule(request, :send_back)
  _ = fixtures.add_supplier(leaver, "Payee of {name}", "{name}-2")
  _ = run_fixtures.load(team, ["{name}-2,{iban},1"])

  run_fixtures.approve(team, run_fixtures.load(team, ["{name}-2,{iban},2"]))
  admin.send(Server.people.set_disabled(leaver_id, true))
  members_only: Text = "/hold-list.csv /runs/* /_calls/* "
    + "except /_calls/reset/* /_calls/account/sign_in /_calls/sign_out /_calls/live"
  Customer {
    people: [user, controller],
    staff: [copy admin],
    staff_only: ["/_calls/people/*"],
    // Anyone in `leavers` would still be allowed the shared routes.
    refused: [(signed_out, members_only), (leaver, members_only)],
  }
}
