// Runs the server beside a plain model of NOTES.md, which shares no code with it. This covers what
// the proofs don't: that each fair step is accepted, and that every reply then tells the same
// story.
import random
import server/scenarios
import ../share/stages { Stage }
import ./activity
import ./callbacks { Answer }
import ./contacts
import ./fixtures { Team, arrival, bank_details, birchs_account, iban, person }
import ./main { play }
import ./queue
import ./register { Outcome, Source }
import ./requests
import ./review
import ./run_fixtures
import ./state { EventKind }
import ./suppliers
import ./verdicts { Verdict }

type Clerk = ann | bo

type Step =
  | enter(Clerk, account: Int)
  | list(Clerk, Source, line: Int)
  | retire(contact: Int)
  | call(Clerk, request: Int, contact: Int, Outcome)
  | release(request: Int)
  | rule(request: Int, Verdict)

data Listing { by: Clerk, source: Source, line: Int, is_retired: Bool = false }

data Change {
  by: Clerk,
  account: Int,
  stage: Stage = :needs_call,
  confirmer: Int? = none,
  was_denied: Bool = false,
}

// One supplier.
data Model {
  listings: List<Listing> = [Listing { by: :ann, source: :independent(:contract), line: 1 }],
  changes: Map<Int, Change> = Map(),
  events: List<EventKind> = [:supplier, :contact],
}

fn Model.on_line(self, line: Int) -> List<Int> {
  var ids = List<Int>()
  for id, listing in @listings {
    if listing.line == line { ids.push(id) }
  }

  ids
}

// The request at which a source's introductions begin.
fn Model.start(self, source: Source) -> Int? {
  match source {
    :independent(_) => none
    :contact(id) => @start(@listings[id].source)
    :request(number) => number
  }
}

// The listing that brought this one's line, unless that has been found independently.
fn Model.original(self, id: Int) -> Int? {
  so_far = @on_line(@listings[id].line).filter(it => it <= id)
  if so_far.any(it => @listings[it].source is :independent(_)) { return none }
  so_far.first_where(
    it => @start(:contact(it)).map(number => @changes[number].stage) != Stage.closed
  )
}

// Each request that a source's trust passes through.
fn Model.behind(self, source: Source) -> List<Int> {
  var seen = Set<Source>(), pending: List<Source> = [source], found = List<Int>()
  while pending.pop() is some(next) {
    if not seen.add(next) { continue }
    match next {
      :independent(_) => {}
      :contact(id) => {
        pending.push(@listings[id].source)
        if @original(id) is some(original) { pending.push(:contact(original)) }
      }
      :request(number) => {
        found.push(number)
        if @changes[number].confirmer is some(id) { pending.push(:contact(id)) }
      }
    }
  }

  found
}

fn Model.trusts(self, source: Source) -> Bool {
  @behind(source).all(number => @changes[number].stage is :released)
}

fn Model.can_confirm(self, id: Int, number: Int) -> Bool {
  listing = @listings[id]
  first = @listings.first_where(it => it.line == listing.line) else panic("it's listed")
  not listing.is_retired
    and @trusts(:contact(id))
    and not @behind(:contact(id)).has(number)
    and (listing.source is :independent(_) or @start(first.source) != number)
}

fn Model.open(self) -> List<Int> {
  @changes.keys().filter(it => @changes[it].stage is not (:released | :closed | :fraudulent))
}

fn Model.move(edit self, number: Int, stage: Stage, confirmer: Int? = none) {
  @changes[number].stage = stage
  @changes[number].confirmer = confirmer
}

// Holds each of these that is confirmed or released, and every change that relied on one.
fn Model.hold(edit self, fallen: [Int]) {
  held = @changes.keys().filter(it => {
    @changes[it].confirmer is not none and @behind(:request(it)).any(number => fallen.has(number))
  })

  for number in held {
    @move(number, :back_on_hold)
    @events.push(:hold)
  }
}

// Each of these returns whether the step is allowed.
fn apply(edit models: List<Model>, supplier: Int, step: Step) -> Bool {
  next_number = 1 + models.sum(it => it.changes.size)
  if not models[supplier].apply(step, next_number) { return false }
  if step is :rule(number, :fraud) {
    account = models[supplier].changes[number].account
    for edit model in models {
      model.hold(model.changes.keys().filter(it => model.changes[it].account == account))
    }
  }

  true
}

fn Model.apply(edit self, step: Step, next_number: Int) -> Bool {
  match step {
    :enter(by, account) => {
      if @open().any(it => @changes[it].account == account) { return false }
      @changes[next_number] = Change { by, account }
      @events.push(:request)
    }
    :list(by, source, line) => return @list(Listing { by, source, line })
    :retire(id) => {
      if @listings[id].is_retired { return false }
      @listings[id].is_retired = true
      @events.push(:contact)
    }
    :call(by, number, id, outcome) => return @call(by, number, id, outcome)
    :release(number) => {
      if @changes[number].stage is not :needs_release { return false }
      @changes[number].stage = :released
      @events.push(:release)
    }
    :rule(number, verdict) => return @rule(number, verdict)
  }

  true
}

fn Model.list(edit self, new: Listing) -> Bool {
  if new.source is :contact(id) and @listings[id].is_retired { return false }
  same = @on_line(new.line)
  is_doubtful = not same.is_empty() and not same.any(id => @trusts(:contact(id)))
  is_vouched_for = new.source is :independent(_) and same.all(id => {
    @listings[id].by != new.by and @start(:contact(id)).map(it => @changes[it].by) != new.by
  })

  if @trusts(new.source) and is_doubtful and not is_vouched_for { return false }
  if new.source is :independent(_) {
    for id in same {
      giver = @start(:contact(id)) else break
      if @listings[id].by == new.by or @changes[giver].by == new.by { return false }
    }
  }

  @listings.push(new)
  @events.push(:contact)
  true
}

fn Model.call(edit self, by: Clerk, number: Int, id: Int, outcome: Outcome) -> Bool {
  change = @changes[number]
  is_open = @open().has(number)
  may_record = if outcome is :denied {
    is_open or change.stage is :released
  } else {
    is_open and change.by != by
  }

  if not may_record or not @can_confirm(id, number) { return false }
  if outcome is :confirmed {
    if change.stage is not (:needs_call | :back_on_hold) { return false }
    @move(number, :needs_release, id)
  }

  @events.push(:call)
  if outcome is :denied {
    @changes[number].was_denied = true
    @move(number, :disputed)
    @hold([number])
  }

  true
}

fn Model.rule(edit self, number: Int, verdict: Verdict) -> Bool {
  was = @changes[number].stage
  (is_allowed, stage, kind) = match verdict {
    :send_back => (was is :disputed | :needs_release | :released, Stage.needs_call, EventKind.hold)
    :close => (@open().has(number), Stage.closed, EventKind.close)
    :fraud => (was is not :fraudulent, Stage.fraudulent, EventKind.fraud)
  }

  if not is_allowed { return false }
  @move(number, stage)
  @events.push(kind)
  @hold([number])
  true
}

// Recent requests and contacts are favored, so that chains form. There are few lines and accounts,
// so they recur.
fn Model.random_step(self, edit rng: random.Rng) -> Step {
  clerk = Clerk.all[rng.below(2)]
  entry = Step.enter(clerk, 1 + rng.below(4))
  numbers = @changes.keys()
  if @open().is_empty() and (numbers.is_empty() or rng.below(2) == 0) { return entry }
  number = numbers[max(0, numbers.size - 1 - rng.below(2))]
  contact = max(0, @listings.size - 1 - rng.below(3))
  line = rng.below(8)
  match rng.below(32) {
    0 => entry
    1 => :list(clerk, :independent(:contract), line)
    2..=5 => :list(clerk, :request(number), line)
    6..=7 => :list(clerk, :contact(contact), line)
    8 => :retire(contact)
    9..=11 => :call(clerk, number, rng.below(@listings.size), Outcome.all[rng.below(4)])
    12..=13 => :call(clerk, number, 0, :confirmed)
    14..=21 => :call(clerk, number, contact, :confirmed)
    22..=27 => :release(number)
    28..=29 => :call(clerk, numbers[rng.below(numbers.size)], rng.below(@listings.size), :denied)
    else => :rule(numbers[rng.below(numbers.size)], Verdict.all[rng.below(3)])
  }
}

// Changes that each rely on the one before, which random steps seldom make.
fn chain_of(length: Int, first_number: Int, edit rng: random.Rng) -> List<Step> {
  var steps = List<Step>()
  for at in 0..length {
    number = first_number + at
    steps.push(:enter(:ann, 1 + rng.below(3)))
    steps.push(:list(:ann, :request(number), at + 2))
    steps.push(:call(:bo, number, at, :confirmed))
    steps.push(:release(number))
  }

  steps
}

// Requests that all give the same line. Each is left open, closed or released.
fn repeats(edit rng: random.Rng) -> List<Step> {
  var steps = List<Step>()
  for number in 1..=4 {
    steps.push(:enter(:ann, number))
    steps.push(:list(:ann, :request(number), 2))
    steps.push(:call(:bo, number, if number <= 2 { 0 } else { number - 1 }, :confirmed))
    match rng.below(5) {
      0 => {}
      1 => steps.push(:rule(number, :close))
      else => steps.push(:release(number))
    }
  }

  steps.push(:rule(1 + rng.below(2), Verdict.all[rng.below(3)]))
  steps
}

// Both clerks try to vouch for lines that the opening's requests may have given.
fn vouchings(edit rng: random.Rng) -> List<Step> {
  List.filled_by(
    3,
    _ => Step.list(Clerk.all[rng.below(2)], :independent(:contract), 2 + rng.below(2)),
  )
}

fn send(team: Team, step: Step, model: Model) {
  clerks = [copy team.ann, copy team.bo]
  match step {
    :enter(by, account) => _ = clerks[Int(by)].send(
      Server.requests.enter(team.supplier_id, bank_details(account.zero_pad(8)), arrival(), none)
    )
    :list(by, source, line) => clerks[Int(by)].send(
      Server.contacts.add(team.supplier_id, source, person("Pat", "020 7946 {line.zero_pad(4)}"))
    )
    :retire(id) => team.cleo.send(Server.contacts.retire(team.supplier_id, id, "Left"))
    :call(by, number, id, outcome) => {
      account = model.changes[number].account
      answer: Answer = match outcome {
        :confirmed => :read_out(account.zero_pad(8))
        :mismatch => :read_out((account - 1).zero_pad(8))
        :denied => :denied
        :no_answer => :no_answer
      }

      recorded = clerks[Int(by)].send(Server.callbacks.record(number, id, answer, ""))
      expect recorded == outcome
    }
    :release(number) => team.release(number, note: "I checked.")
    :rule(number, verdict) => team.rule(number, verdict)
  }
}

fn is_accepted(team: Team, step: Step, model: Model) -> Bool {
  send(team, step, model) catch refusal {
    expect refusal.kind is :invalid
    return false
  }

  true
}

fn compare_lists(team: Team, models: [Model]) {
  var rows = List<Text>()
  for at, supplier in ["00123,Acme", "V-200,Birch"] {
    held = models[at].open().map(number => Text("CR-{number}"))
    if not held.is_empty() { rows.push("{supplier},{held.join(" ")}") }
  }

  expect team.bo.get("/hold-list.csv").body.lines()[1..].join("\n") == rows.join("\n")
  queued = team.bo.send(Server.queue.open())
  expect (queued.mine + queued.others).map(it => it.request.number).sorted()
    == models.flat_map(it => it.open()).sorted()
}

fn compare(team: Team, model: Model, first_number: Str) {
  open = model.open()
  paid = model.changes.keys().last_where(it => model.changes[it].stage is :released)
  page = team.cleo.send(Server.suppliers.one(team.supplier_id))
  expect page.requests.map(row => row.stage).reversed() == model.changes.map((_, it) => it.stage)
  expect page.is_on_hold != open.is_empty()
  expect page.account.number
    == (paid.map(it => model.changes[it].account.zero_pad(8)) else first_number)

  entries = team.bo.send(Server.activity.of_supplier(team.supplier_id))
  kinds = entries.map(entry => {
    :supplier(_, _, kind) = entry.subject else panic("it's about a supplier")
    kind
  })

  expect kinds.reversed() == model.events

  // No change vouches for itself, even by way of a repeated number.
  for number, change in model.changes {
    if change.confirmer is some(id) { expect not model.behind(:contact(id)).has(number) }
  }

  for number, change in model.changes {
    if change.stage is :closed | :fraudulent { continue }
    shown = team.bo.send(Server.review.of_request(number))
    for contact in shown.contacts {
      expect (contact.standing is :safe) == model.can_confirm(contact.id, number)
    }

    if not open.has(number) { continue }
    denied = model.changes.keys().filter(it => {
      it != number and model.changes[it].was_denied and model.changes[it].account == change.account
    })

    told = shown.case.warnings.filter(it => it.is_serious and it.text.contains(" denied CR-"))
    expect told.size == denied.size
    for at, other in denied { expect told[at].text.contains(" denied CR-{other},") }
  }
}

// ## Payment runs

// Each run has this line for each supplier and account. Supplier 2 is unknown, and account 0 is the
// supplier's first.
fn payments() -> List<(Int, Int)> { List.filled_by(15, at => (at / 5, at % 5)) }

fn line_for(supplier: Int, account: Int) -> Text {
  first: Text = if supplier == 0 { iban } else { birchs_account }
  vendor_number = ["00123", "v-200", "v-300"][supplier]
  "{vendor_number},{if account == 0 { first } else { account.zero_pad(8) }},{supplier + 1}"
}

// `decisions` has the request of each release and each verdict of fraud, in order. `approved` has
// the results of run 2 and each one after it. Run 1 is never approved.
data Ledger { decisions: List<Int> = [], approved: List<List<Text>> = [] }

fn Ledger.result(self, models: [Model], supplier: Int, account: Int) -> Text {
  frauds = models
    .flat_map(model => model.changes.keys().filter(it => {
      model.changes[it].stage is :fraudulent and model.changes[it].account == account
    }))
    .sorted()
  model = models.get(supplier) else Model {}
  in_force = model.changes.keys().last_where(it => model.changes[it].stage is :released)
  on_record = in_force.map(it => model.changes[it].account) else 0
  latest = @decisions.last_where(it => frauds.has(it) or it == in_force)
  if not frauds.is_empty() and not (on_record == account and latest == in_force) {
    return "Fraud's account{named(frauds)}"
  }

  if supplier == 2 { return "Unknown supplier" }
  if not model.open().is_empty() { return "On hold{named(model.open())}" }
  if on_record == account { "Pay" } else { "Wrong account" }
}

fn named(requests: [Int]) -> Text { requests.map(it => Text(" CR-{it}")).join("") }

fn Ledger.results(self, models: [Model]) -> List<Text> {
  payments().map(((supplier, account)) => @result(models, supplier, account))
}

fn load_run(team: Team) -> Int {
  lines = payments().map(((supplier, account)) => line_for(supplier, account))
  run_fixtures.load(team, lines.map(line => line[..]))
}

// This approves a new run whenever it would pay something that the last one didn't.
fn Ledger.follow(edit self, team: Team, models: [Model], step: Step) {
  if step is :release(number) | :rule(number, :fraud) { @decisions.push(number) }
  today = @results(models)
  expect run_fixtures.results(team, 1) == today
  if @approved.last() is some(fixed) {
    expect run_fixtures.results(team, @approved.size + 1) == fixed
    reply = team.cleo.get("/runs/{@approved.size + 1}/approved.csv")
    if paid(fixed).all(it => paid(today).has(it)) {
      expect reply.body.lines()[1..].join("\n")
        == paid(fixed).map(it => line_for(it.0, it.1)).join("\n")
    } else {
      expect reply.status() == 409
    }
  }

  if paid(today).any(it => not paid(@approved.last() else []).has(it)) {
    run_fixtures.approve(team, load_run(team))
    @approved.push(today)
  }
}

fn paid(results: [Text]) -> List<(Int, Int)> {
  payments().filter(((supplier, account)) => results.get(supplier * 5 + account) == "Pay")
}

fn Ledger.compare_recalls(self, team: Team, model: Model) {
  for number, change in model.changes {
    var expected = List<(Int, Text)>()
    for at, fixed in @approved {
      for (supplier, account) in paid(fixed) {
        if account == change.account { expected.push((at + 2, ["Acme", "Birch"][supplier])) }
      }
    }

    recall = team.cleo.send(Server.review.of_request(number)).recall else panic("she may see it")
    expect recall.payments.map(it => (it.run, copy it.supplier)) == expected
    expect recall.total.units == expected.sum(it => if it.1 == "Acme" { 100 } else { 200 })
  }
}

fn Ledger.compare_activity(self, team: Team, models: [Model]) {
  var expected: List<Text> = ["loaded PR-1, with 15 lines"]
  for at, fixed in @approved {
    payments: Text = if paid(fixed).size == 1 { "1 payment" } else { "{paid(fixed).size} payments" }
    expected.push("loaded PR-{at + 2}, with 15 lines")
    expected.push("approved PR-{at + 2}: {payments}, for {paid(fixed).sum(it => it.0 + 1)}.00")
  }

  cleos = fixtures.pages_from(team.cleo, none).flat_map(page => copy page).reversed()
  bos = fixtures.pages_from(team.bo, none).flat_map(page => copy page).reversed()
  expect cleos.filter(it => it.subject is :run(_, _)).map(it => copy it.text) == expected
  expect cleos.filter(it => it.subject is not :run(_, _)) == bos
  expect bos.size == models.sum(it => it.events.size)
  expect cleos == cleos.sorted_by(it => it.at)
}

test "the server agrees with a plain model of the rules" (seed: u32) with scenarios {
  set_time_limit(5m)
  starts_with_repeats = each(false, true)
  play(() => {
    acme = Team(first_account: iban)
    teams = [copy acme, acme.with_birch()]
    var models = List.filled(2, Model {}), rng = random.new(seed)
    models[1].listings[0].line = 100  // Birch's Dana has a number of her own.
    var acmes = if starts_with_repeats {
      repeats(edit rng)
    } else {
      chain_of(rng.below(4), 1, edit rng)
    }

    if rng.below(2) == 0 { acmes += vouchings(edit rng) }
    birchs = chain_of(rng.below(4), 1 + acmes.count(it => it is :enter(_, _)), edit rng)
    opening = acmes + birchs
    var ledger = Ledger {}
    _ = load_run(acme)
    for at in 0..110 {
      supplier = if at >= acmes.size and (at < opening.size or rng.below(4) == 0) { 1 } else { 0 }
      step = opening.get(at) else models[supplier].random_step(edit rng)
      was_accepted = is_accepted(teams[supplier], step, models[supplier])
      is_allowed = apply(edit models, supplier, step)
      expect was_accepted == is_allowed
      if not was_accepted { continue }
      compare(teams[0], models[0], iban)
      compare(teams[1], models[1], birchs_account)
      compare_lists(acme, models)
      ledger.follow(acme, models, step)
    }

    for model in models { ledger.compare_recalls(acme, model) }
    ledger.compare_activity(acme, models)
  })
}
