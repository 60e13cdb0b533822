// These tests break each rule on purpose. The mutations never do, so nothing else would notice if a
// rule were weakened or removed.
import ./history
import ./ledger_files
import ./payment_runs { Cancellation, Transfer }
import ./register {
  Call, Contact, Outcome, Source, Status, call_to, contact_from, request_by, stamp,
}

// Contact 0 is in the contract, request 1 introduced contact 1, and they introduced contact 2. Ann
// entered both requests, for different accounts.
fn sample(first: Status = :waiting, second: Status = :waiting) -> Supplier {
  var register = Register {
    contacts: [
      contact_from(:independent(:contract)), contact_from(:request(1)), contact_from(:contact(1)),
    ],
  }

  register.requests[1] = request_by("ann", first)
  register.requests[2] = request_by("ann", second)
  register.requests[2].account.number_id = "second"
  profile = Profile { name: "Acme", vendor_number: "V-1" }
  Supplier { id: "acme", profile, first_account: request_by("ann").account, register }
}

fn released(contact: Int, by: Str = "cleo") -> Status { :released(call_to(contact), stamp(by)) }

// The sample, with these calls about request 1.
fn called(status: Status, calls: [Call]) -> Supplier {
  var supplier = sample(status)
  supplier.register.requests[1].calls = calls
  supplier
}

fn logged_by(user_id: Str) -> Logged {
  Logged { event: Event { kind: :note, text: "" }, stamp: stamp(user_id) }
}

// What's saved before an edit: this supplier, an account number and an event.
fn saved_with(supplier: Supplier) -> State {
  var db = State { last_request: 2 }
  db.suppliers.insert(supplier.id, supplier)
  db.numbers.insert("n", Private("controllers", Text("12345678")))
  db.history.insert(("acme", "1"), logged_by("ann"))
  db
}

// Returns the name of the rule that an edit breaks, or "".
fn broken_by_edit(user_id: Str, role: Role, before: State, make_edit: fn(edit State)) -> Text {
  var after = copy before, tx = saved_state.fake_tx(user_id, Moment.epoch(), role.rank)
  make_edit(edit after)
  saved_state.run_rules(before, after, edit tx)
  if tx.broken_rule is some(rule) { "{rule.text()}" } else { "" }
}

// This logs every event that a step could need, so that only the other rules can object.
fn save(edit db: State, user_id: Str, supplier: Supplier) {
  db.suppliers.put("acme", supplier)
  db.last_request = max(2, supplier.register.requests.size)
  text = "Birch CR-1 CR-2 CR-3 retired Dana 020 7946 0000 020 7946 0666 "
    + Outcome.all.map(outcome => Text(history.wording(outcome))).join(" ")
  for kind in EventKind.all {
    for number in 0..=3 {
      event = Event { kind, text, request: if number > 0 { number } else { none } }
      db.history.insert(("acme", "{kind.name} {number}"), Logged { event, stamp: stamp(user_id) })
    }
  }
}

fn broken(user_id: Str, role: Role, start: Supplier, end: Supplier) -> Text {
  broken_by_edit(user_id, role, saved_with(start), db => save(edit db, user_id, end))
}

// The supplier with these statuses, and the calls that it had.
fn moved(take supplier: Supplier, first: Status, second: Status = :waiting) -> Supplier {
  supplier.register.requests[1].status = first
  supplier.register.requests[2].status = second
  supplier
}

test "the ordinary steps break no rule" {
  expect broken("bo", :clerk, sample(), sample(:confirmed(call_to(0)))) == ""
  expect broken("cleo", :controller, sample(:confirmed(call_to(0))), sample(released(0))) == ""
  chain = sample(released(0), released(2))
  expect broken("cleo", :controller, chain, moved(chain, :fraudulent, :reopened(1))) == ""
}

test "a request can't be confirmed by its own contact, or by another that isn't trusted" {
  confirmed = Status.confirmed(call_to(each(1, 2)))
  expect broken("bo", :clerk, sample(), sample(confirmed)).contains("sound")
  expect broken("bo", :clerk, sample(), sample(:waiting, confirmed)).contains("sound")
}

test "a confirmation has to be a recorded call that matched, with no denial since" {
  failed = call_to(0, outcome: each(:mismatch, :denied, :no_answer))
  (matched, denied) = (call_to(0), call_to(0, outcome: :denied))
  for end in [
    called(:confirmed(failed), [failed]),
    called(:confirmed(matched), [failed]),
    called(:confirmed(matched), []),
    called(:confirmed(matched), [matched, denied]),
  ] {
    expect broken("bo", :clerk, sample(), end).contains("sound")
  }
}

test "one person can't take two steps" {
  expect broken("ann", :clerk, sample(), sample(:confirmed(call_to(0, by: "ann"))))
    .contains("sound")
  who = each("ann", "bo")
  expect broken(who, :controller, sample(:confirmed(call_to(0))), sample(released(0, who)))
    .contains("sound")
}

test "fraud can't leave a change that relied on it released" {
  start = sample(released(0), released(2))
  expect broken("cleo", :controller, start, moved(start, :fraudulent, released(2)))
    .contains("sound")
}

test "nobody skips a step, or acts in another's name or outside their role" {
  confirmed = sample(:confirmed(call_to(0)))
  expect broken("cleo", :controller, sample(), sample(released(0))).contains("role")
  expect broken("cleo", :controller, moved(confirmed, :waiting), sample(released(0)))
    .contains("in order")
  expect broken("di", :clerk, sample(), confirmed).contains("role")
  expect broken("bo", :controller, sample(), confirmed).contains("role")
  expect broken("di", :controller, confirmed, sample(released(0))).contains("role")
  expect broken("cleo", each(:clerk, :auditor, :admin), confirmed, sample(released(0)))
    .contains("role")
  expect broken("bo", :clerk, sample(), sample(:closed)).contains("role")

  var with_anns_contact = sample()
  with_anns_contact.register.contacts.push(contact_from(:contact(0)))
  expect broken("bo", :clerk, sample(), with_anns_contact).contains("role")
}

test "only a clerk renames a supplier, and an auditor or an admin can't even write a note" {
  role = each(Role.clerk, Role.controller, Role.auditor, Role.admin)
  var renamed = sample()
  renamed.profile.name = "Birch"
  expect broken("di", role, sample(), renamed).is_empty() == (role is :clerk)
  rule = broken_by_edit(
    "di",
    role,
    saved_with(sample()),
    db => db.history.insert(("acme", "2"), logged_by("di")),
  )
  expect rule.is_empty() == (role is :clerk | :controller)
}

test "a contact, a request, a release or an event can't be given another time" {
  start = sample(:confirmed(call_to(0)))
  var listed = copy start, entered = copy start
  (anns, cleos) =
    (Stamp { by: "ann", at: Moment.epoch() - 1h }, Stamp { by: "cleo", at: Moment.epoch() - 1h })
  listed.register.contacts.push(Contact { ..contact_from(:contact(0)), added: anns })
  entered.register.requests[3] = Request { ..request_by("ann"), entered: anns }
  expect broken("ann", :clerk, start, listed).contains("role")
  expect broken("ann", :clerk, start, entered).contains("role")
  expect broken("cleo", :controller, start, sample(:released(call_to(0), cleos))).contains("role")
  backdated = Logged { ..logged_by("ann"), stamp: anns }
  expect broken_by_edit(
    "ann",
    :clerk,
    saved_with(start),
    db => db.history.insert(("acme", "2"), backdated),
  ).contains("history")
}

test "a closed request stays closed, and a released one can't be closed" {
  reopened = sample(each(:waiting, :reopened(2)))
  expect broken("cleo", :controller, sample(:closed), reopened).contains("in order")
  expect broken("cleo", :controller, sample(:closed), sample(:fraudulent)) == ""
  start = sample(released(0))
  expect broken("cleo", :controller, start, moved(start, :closed)).contains("in order")
  expect broken("cleo", :controller, start, moved(start, :waiting)) == ""
}

test "fraud can't reopen a change that didn't rely on it" {
  start = sample(released(0), released(0))
  expect broken("cleo", :controller, start, moved(start, :fraudulent, :reopened(1)))
    .contains("in order")
}

// Birch's request 3 is released, and asks for this account. Cleo saves Acme, and gives it a status.
fn broken_at_birch(start: Supplier, end: Supplier, number_id: Str, status: Status) -> Text {
  var birch = Supplier {
    ..sample(),
    id: "birch",
    profile: Profile { name: "Birch", vendor_number: "V-2" },
  }

  birch.register.requests = Map()
  birch.register.requests[3] = request_by("ann", released(0))
  birch.register.requests[3].account.number_id = number_id
  var before = saved_with(start)
  before.suppliers.insert(birch.id, birch)
  broken_by_edit("cleo", :controller, before, db => {
    save(edit db, "cleo", end)
    _ = db.suppliers.update("birch", it => { it.register.requests[3].status = status })
    event = Event { kind: :hold, text: "put CR-3 back on hold", request: 3 }
    db.history.insert(("birch", "2"), Logged { event, stamp: stamp("cleo") })
  })
}

test "fraud can't leave a change to its account standing, for any supplier" {
  var start = sample(:waiting, each(Status.confirmed(call_to(0)), released(0)))
  start.register.requests[2].account.number_id = "n"
  expect broken(
    "cleo",
    :controller,
    start,
    moved(start, :fraudulent, start.register.requests[2].status),
  ).contains("its account")
  expect broken_at_birch(sample(), sample(:fraudulent), "n", released(0)).contains("its account")
  expect broken_at_birch(sample(), sample(:fraudulent), "other", released(0)) == ""

  // An earlier verdict isn't revisited.
  expect broken_at_birch(sample(:fraudulent), sample(:fraudulent, :closed), "n", released(0)) == ""
}

test "only a new fraud with its account can hold another supplier's change" {
  expect broken_at_birch(sample(), sample(:fraudulent), "n", :reopened(1)) == ""
  for rule in [
    broken_at_birch(sample(), sample(:fraudulent), "other", :reopened(1)),
    broken_at_birch(sample(), sample(:fraudulent), "n", :reopened(2)),
    broken_at_birch(sample(), sample(:closed), "n", :reopened(1)),
    broken_at_birch(sample(:fraudulent), sample(:fraudulent), "n", :reopened(1)),
  ] {
    expect rule.contains("in order")
  }
}

test "what has been entered is never rewritten" {
  start = sample(:fraudulent)
  var end = copy start
  match each(0..8) {
    0 => end.register.contacts[1].source = :independent(:contract)
    1 => end.register.contacts[0].details.phone = "020 7946 0666"
    2 => _ = end.register.contacts.pop()
    3 => end.register.requests[2].account.number_id = "other"
    4 => _ = end.register.requests.swap_remove(2)
    5 => end.register.requests[1].status = :waiting
    6 => end.profile.vendor_number = "V-2"
    else => end.first_account.number_id = "other"
  }

  expect broken("cleo", :controller, start, end).contains("rewritten")
  expect broken_by_edit("ann", :clerk, saved_with(start), db => db.suppliers.remove("acme"))
    .contains("rewritten")
  expect broken_by_edit("ann", :clerk, saved_with(start), db => db.numbers.remove("n"))
    .contains("rewritten")
}

test "a new request gets a higher number than any before it" {
  for (number, last, is_allowed) in [(3, 3, true), (0, 3, false), (3, 2, false)] {
    var end = sample()
    end.register.requests[number] = request_by("ann")
    rule = broken_by_edit("ann", :clerk, saved_with(sample()), db => {
      save(edit db, "ann", end)
      db.last_request = last
    })

    expect if is_allowed { rule == "" } else { rule.contains("numbered") }
  }

  expect broken_by_edit("ann", :clerk, saved_with(sample()), db => { db.last_request = 1 })
    .contains("numbered")
}

test "a call is never dropped or altered" {
  bad = call_to(0, outcome: each(:mismatch, :denied))
  unanswered = call_to(0, outcome: :no_answer)
  for end in [sample(), called(:waiting, [unanswered]), called(:waiting, [unanswered, bad])] {
    expect broken("bo", :clerk, called(:waiting, [bad]), end).contains("rewritten")
  }
}

test "a call is recorded by the clerk who made it, at the time" {
  var call = call_to(0, outcome: each(:mismatch, :no_answer))
  expect broken("bo", :clerk, sample(), called(:waiting, [call])) == ""
  expect broken("di", :clerk, sample(), called(:waiting, [call])).contains("role")
  expect broken("bo", :controller, sample(), called(:waiting, [call])).contains("role")
  call.made.at = Moment.epoch() + 1h
  expect broken("bo", :clerk, sample(), called(:waiting, [call])).contains("role")
}

test "even an unanswered call takes a second clerk, a safe contact and an open request" {
  (unanswered, anns) = (call_to(0, outcome: :no_answer), call_to(0, "ann", :no_answer))
  expect broken("ann", :clerk, sample(), called(:waiting, [anns])).contains("a call")
  expect broken("bo", :clerk, sample(:closed), called(:closed, [unanswered])).contains("a call")
  expect broken("bo", :clerk, sample(), called(:waiting, [Call { ..unanswered, contact: 2 }]))
    .contains("a call")

  var end = sample()
  end.register.requests[3] = called(:waiting, [unanswered]).register.requests[1]
  expect broken("ann", :clerk, sample(), end).contains("a call")
}

test "a denial can't be ignored or made up, and an old call can't confirm again" {
  (matched, denied) = (call_to(0), call_to(0, outcome: :denied))
  for (start, end) in [
    (sample(), called(:waiting, [denied])),
    (sample(), sample(:disputed)),
    (called(:disputed, [denied]), called(:disputed, [denied, matched])),
    (called(:reopened(2), [matched]), called(:confirmed(matched), [matched])),
  ] {
    expect broken("bo", :clerk, start, end).contains("a call")
  }
}

// The supplier with one more call about request 1.
fn with_call(take supplier: Supplier, call: Call) -> Supplier {
  supplier.register.requests[1].calls.push(call)
  supplier
}

test "a clerk undoes a release only by a denial, from someone who could confirm it" {
  var start = sample(released(0), released(2))
  start.register.contacts.push(contact_from(:request(2), line: 666))
  (held, denial) = (moved(start, :disputed, :reopened(1)), call_to(0, "ann", :denied))
  expect broken("ann", :clerk, start, with_call(held, denial)) == ""
  cases: List<(Supplier, Text)> = [
    (held, "a call"),
    (with_call(held, Call { ..denial, contact: 1 }), "a call"),
    (with_call(held, Call { ..denial, contact: 3 }), "a call"),
    (with_call(start, Call { ..denial, outcome: :no_answer }), "a call"),
    (with_call(start, denial), "sound"),
    (with_call(moved(start, :disputed, released(2)), denial), "sound"),
    (with_call(moved(start, :waiting, :reopened(1)), denial), "role"),
    (moved(start, released(0), :reopened(1)), "role"),
  ]

  for (end, rule) in cases { expect broken("ann", :clerk, start, end).contains(rule) }
}

fn broken_by_listing(start: Supplier, contact: Contact) -> Text {
  var end = copy start
  end.register.contacts.push(contact)
  broken(contact.added.by, :clerk, start, end)
}

test "a retired contact can't confirm, introduce or come back" {
  var start = sample(), confirmed = sample(:confirmed(call_to(0)))
  expect broken_by_listing(start, contact_from(:contact(0))) == ""
  start.register.contacts[0].is_retired = true
  confirmed.register.contacts[0].is_retired = true
  expect broken("bo", :clerk, sample(), start) == ""
  expect broken("bo", each(:auditor, :admin), sample(), start).contains("role")
  expect broken("bo", :clerk, start, confirmed).contains("a call")
  expect broken_by_listing(start, contact_from(:contact(0))).contains("introduced")
  expect broken("bo", each(:clerk, :controller), start, sample()).contains("rewritten")
}

test "a contact's source has to exist, or to be written down" {
  missing = contact_from(each(:contact(-1), :contact(3), :request(3)))
  expect broken_by_listing(sample(), missing).contains("introduced")
  var unexplained = contact_from(:independent(:contract))
  unexplained.details.note = " "
  expect broken_by_listing(sample(), unexplained).contains("introduced")
}

test "a request's number becomes trusted only if another clerk finds it independently" {
  var start = sample()
  listed = contact_from(each(:request(1), :contact(2)), line: 666)
  start.register.contacts.push(Contact { ..listed, added: stamp(each("ann", "di")) })
  (clerk, is_independent) = (each("ann", "bo"), each(true, false))
  again =
    contact_from(if is_independent { :independent(:contract) } else { :contact(0) }, line: 666)
  rule = broken_by_listing(start, Contact { ..again, added: stamp(clerk) })
  expect if clerk == "bo" and is_independent { rule == "" } else { rule.contains("introduced") }
}

test "no clerk vouches for a number that they brought in, whatever its request's status" {
  var start = sample(each(Status.waiting, released(0), Status.closed, Status.fraudulent))
  start.register.contacts.push(Contact {
    ..contact_from(:contact(1), line: 666),
    added: stamp("di"),
  })

  vouching = contact_from(:independent(:contract), line: 666)
  if each(false, true) {
    start.register.contacts.push(Contact { ..vouching, added: stamp("bo") })
  }

  clerk = each("ann", "di", "eve")
  rule = broken_by_listing(start, Contact { ..vouching, added: stamp(clerk) })
  expect if clerk == "eve" { rule == "" } else { rule.contains("introduced") }
}

test "a clerk's own vouching that's already saved is still trusted, and stops no other save" {
  var start = sample(released(0))
  for source in [Source.request(1), :independent(:contract)] {
    start.register.contacts.push(contact_from(source, line: 666))
  }

  expect is_sound(start.register) and start.register.is_safe_to_phone(4)
  expect broken_by_listing(start, contact_from(:contact(0))) == ""
}

test "a clerk can't list a number for a request and vouch for it in one save" {
  var end = sample()
  for source in [Source.request(1), :independent(:contract)] {
    end.register.contacts.push(contact_from(source, line: 666))
  }

  expect broken("ann", :clerk, sample(), end).contains("introduced")
}

test "the history can't be skipped, erased or forged" {
  edit_number = each(0..3)
  rule = broken_by_edit("cleo", :controller, saved_with(sample()), db => match edit_number {
    0 => db.suppliers.put("acme", sample(:closed))
    1 => _ = db.history.remove(("acme", "1"))
    else => db.history.insert(("acme", "2"), logged_by("ann"))
  })

  expect rule.contains("history")
}

fn broken_by_logging(
  user_id: Str,
  role: Role,
  start: Supplier,
  end: Supplier,
  events: [Event],
) -> Text {
  broken_by_edit(user_id, role, saved_with(start), db => {
    db.suppliers.put("acme", end)
    db.last_request = 3
    for at, event in events {
      db.history.insert(("acme", "new {at}"), Logged { event, stamp: stamp(user_id) })
    }
  })
}

test "an event has to be of the right kind, under the right request, and say what changed" {
  var renamed = sample(), listed = sample(), retired = sample(), entered = sample()
  renamed.profile.name = "Birch"
  listed.register.contacts.push(contact_from(:request(1)))
  retired.register.contacts[0].is_retired = true
  entered.register.requests[3] = request_by("ann")
  denied = called(:disputed, [call_to(0, outcome: :denied)])
  cases: List<(Text, Supplier, Event)> = [
    ("ann", renamed, Event { kind: :supplier, text: "renamed it Birch" }),
    ("ann", listed, Event { kind: :contact, text: "added Dana, 020 7946 0000", request: 1 }),
    ("ann", retired, Event { kind: :contact, text: "retired Dana" }),
    ("ann", entered, Event { kind: :request, text: "entered CR-3", request: 3 }),
    (
      "bo",
      denied,
      Event { kind: :call, text: "020 7946 0000, CR-1: they denied asking for it", request: 1 },
    ),
    ("cleo", sample(:closed), Event { kind: :close, text: "closed CR-1", request: 1 }),
  ]

  for (user_id, end, event) in cases {
    role: Role = if user_id == "cleo" { :controller } else { :clerk }
    expect broken_by_logging(user_id, role, sample(), end, [event]) == ""
    for wrong in [
      Event { ..event, kind: :note },
      Event { ..event, request: 2 },
      Event { ..event, text: "did something" },
    ] {
      expect broken_by_logging(user_id, role, sample(), end, [wrong]).contains("history")
    }
  }

  untrue = Event { kind: :call, text: "020 7946 0000, CR-1: they confirmed it", request: 1 }
  expect broken_by_logging("bo", :clerk, sample(), denied, [untrue]).contains("wording")
}

test "an event in another supplier's history doesn't count" {
  supplier_id = each("acme", "birch")
  event = Event { kind: :close, text: "closed CR-1", request: 1 }
  rule = broken_by_edit("cleo", :controller, saved_with(sample()), db => {
    db.suppliers.put("acme", sample(:closed))
    db.history.insert(("acme", "2"), logged_by("cleo"))
    db.history.insert((supplier_id, "3"), Logged { event, stamp: stamp("cleo") })
  })

  expect rule.is_empty() == (supplier_id == "acme")
}

test "each change that goes back on hold needs an event of its own" {
  start = sample(released(0), released(2))
  end = moved(start, :fraudulent, :reopened(1))
  marked = Event { kind: :fraud, text: "marked CR-1 fraudulent", request: 1 }
  held = Event { kind: :hold, text: "put CR-2 back on hold", request: 2 }
  expect broken_by_logging("cleo", :controller, start, end, [marked, held]) == ""
  expect broken_by_logging("cleo", :controller, start, end, [marked]).contains("history")
}

test "only an admin can set someone else's name" {
  role = each(Role.clerk, Role.controller, Role.admin)
  expect broken_by_edit("bo", role, saved_with(sample()), db => db.names.put("ann", "Ann"))
      .is_empty()
    == (role is :admin)
}

// ## Payment runs

fn file_with(amount: Int) -> Private<LedgerFile> {
  text = "Vendor number,Account,Amount\nV-1,12345678,{amount}"
  Private("controllers", ledger_files.read(text) catch _ { panic("that's a good file") })
}

fn loaded_by(user_id: Str) -> Run { Run { loaded: stamp(user_id), line_count: 1 } }

// Returns the name of the rule that's broken by an edit, where `start` is run 1.
fn broken_for_run(
  start: Run,
  make_edit: fn(edit State),
  role: Role = :controller,
  supplier: Supplier = sample(:closed, :closed),
) -> Text {
  var before = saved_with(supplier)
  before.runs.insert(1, start)
  before.run_files.insert(1, file_with(1))
  broken_by_edit("cleo", role, before, make_edit)
}

fn load_second(edit db: State) {
  db.runs.insert(2, loaded_by("cleo"))
  db.run_files.insert(2, file_with(2))
}

test "a run's file can't be replaced or removed" {
  expect broken_for_run(loaded_by("di"), db => load_second(edit db)) == ""
  expect broken_for_run(loaded_by("di"), db => db.run_files.put(1, file_with(2))).contains("file")
  expect broken_for_run(loaded_by("di"), db => db.run_files.remove(1)).contains("file")
}

test "a save that changes a run changes nothing else" {
  other = each(0..4)
  rule = broken_for_run(loaded_by("di"), db => {
    load_second(edit db)
    match other {
      0 => db.history.insert(("acme", "2"), logged_by("cleo"))
      1 => db.numbers.insert("m", Private("controllers", Text("87654321")))
      2 => db.names.insert("cleo", "Cleo")
      else => db.last_request = 3
    }
  })

  expect rule.contains("nothing else")
}

// Run 1, with a payment to Acme's first account.
fn approved_by(user_id: Str, supplier_id: Str = "acme", number_id: Str? = none) -> Run {
  transfer = Transfer {
    supplier_id,
    number_id: number_id else sample().first_account.number_id,
    amount: 1,
  }

  Run { ..loaded_by("di"), status: :approved([:pay(transfer)], stamp(user_id)) }
}

fn broken_by_step(start: Run, end: Run) -> Text { broken_for_run(start, db => db.runs.put(1, end)) }

test "only a controller loads or approves a run, and in their own name" {
  (open, role) = (loaded_by("di"), each(Role.clerk, Role.auditor, Role.admin))
  expect broken_by_step(open, approved_by("cleo")) == ""
  expect broken_by_step(open, approved_by("di")).contains("own name")
  expect broken_for_run(open, db => db.runs.insert(2, loaded_by("di"))).contains("own name")
  expect broken_for_run(open, db => load_second(edit db), role).contains("own name")
  expect broken_for_run(open, db => db.runs.put(1, approved_by("cleo")), role).contains("own name")
}

test "a run isn't removed or rewritten, and nor is its approval" {
  approved = approved_by("di")
  expect broken_for_run(approved, db => db.runs.remove(1)).contains("forward")
  for end in [
    loaded_by("di"),
    approved_by("cleo"),
    Run { ..approved, status: :approved([], stamp("di")) },
  ] {
    expect broken_by_step(approved, end).contains("forward")
  }

  expect broken_by_step(loaded_by("ed"), approved_by("cleo")).contains("forward")
}

test "a payment isn't approved for a supplier that's unknown or on hold, or to another account" {
  open = loaded_by("di")
  expect broken_by_step(open, approved_by("cleo", "birch")).contains("agrees")
  expect broken_by_step(open, approved_by("cleo", number_id: "second")).contains("agrees")
  for supplier in [sample(:waiting, :closed), sample(:closed, released(0))] {
    expect broken_for_run(open, db => db.runs.put(1, approved_by("cleo")), supplier: supplier)
      .contains("agrees")
  }
}

test "a cancellation keeps what was approved, and is final" {
  approved = approved_by("di")
  :approved(findings, approval) = approved.status else panic("it's approved")
  fair = Cancellation { stamp: stamp("cleo"), reason: "It never went.", approval }
  cancelled = Run { ..approved, status: :cancelled(findings, fair) }
  expect broken_by_step(approved, cancelled) == ""
  steps: List<(Run, payment_runs.Status)> = [
    (approved, :cancelled([], fair)),
    (approved, :cancelled(findings, Cancellation { ..fair, approval: none })),
    (approved, :cancelled(findings, Cancellation { ..fair, stamp: stamp("di") })),
    (loaded_by("di"), cancelled.status),
    (cancelled, :open),
    (cancelled, approved_by("cleo").status),
    (cancelled, :cancelled(findings, Cancellation { ..fair, reason: "Another." })),
  ]
  for (start, status) in steps {
    expect broken_by_step(start, Run { ..start, status }).contains("forward")
  }
}
