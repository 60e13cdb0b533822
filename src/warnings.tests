import calls { Seen }
import random
import test_tabs { css }
import server/scenarios { wait }
import ./callbacks
import ./contacts
import ./decisions
import ./details { Arrival, BankDetails }
import ./directory
import ./fixtures {
  Team, acme_and_birch, arrival, bank_details, birchs_account, iban, person, x, y,
}
import ./main { play }
import ./people { invited }
import ./requests
import ./register { Contact, Register, Source, Stamp, contact_from, stamp }
import ./steps { add_contact, confirm_and_release, enter_naming, introduce, one_request }
import ./verdicts { Verdict }

with scenarios

fn texts(team: Team, request: Int) -> List<Text> {
  team.case(request).warnings.map(it => copy it.text)
}

test "a plain request has no warnings, and a typical fake has several" {
  play(() => {
    team = Team(first_account: iban)
    expect texts(team, team.enter("GB29NWBK60161331926819")).is_empty()
    abroad = BankDetails {
      holder: "AC Trading",
      bank: "Ostbank",
      account_number: "DE89370400440532013000",
    }

    urgent = Arrival { ..arrival(), is_urgent: true }
    fake = team.ann.send(
      Server.requests.enter(team.supplier_id, abroad, urgent, person("Mal", "07700 900666"))
    )
    expect texts(team, fake) == [
      "The account is in a different name.",
      "The account moves from GB to DE.",
      "The sender pressed for urgency or secrecy.",
      "The request names its own contact to phone.",
      "CR-1 is also open for this supplier.",
    ]
  })
}

test "a fraud's account and phone number are recognized at another supplier" {
  play(() => {
    team = Team()
    team.complete("11111111", 0, person("Mal", "07700 900666"))
    cedar = team.with_supplier("Cedar", "V-300")
    cedar.add_contact(:independent(:onboarding), "Mel", "+44 7700 900666")
    request = cedar.enter("1111 1111")
    expect texts(team, request) == ["This account has also been given for Acme."]

    team.rule(1, :fraud)
    expect texts(team, request) == ["This account was used in CR-1, a fraudulent request for Acme."]
    expect team.bo.send(Server.directory.of_supplier(cedar.supplier_id)).contacts[0].warnings
      == [serious("Mel's number also came with CR-1, a fraudulent request for Acme.")]
    expect team.bo.send(Server.directory.of_supplier(team.supplier_id)).contacts[0].warnings
      == [serious("Dana confirmed CR-1, which was fraudulent.")]
    again = cedar.enter("22222222", person("Max", "07700 900666"))
    expect texts(team, again)[0]
      == "Max's number also came with CR-1, a fraudulent request for Acme."
  })
}

test "a first account that a fraud asked for has a serious warning while it's on record"
    with test_tabs {
  play(() => {
    (acme, birch) = acme_and_birch()
    (asked, name) = if each(true, false) { (copy acme, "Acme") } else { (copy birch, "Birch") }
    _ = asked.enter(birchs_account)
    tab = acme.bo.open_tab("/suppliers/{birch.supplier_id}")
    expect tab.count(css(".serious")) == 0

    acme.rule(1, :fraud)
    tab.reload()
    warning = "This account was used in CR-1, a fraudulent request for {name}."
    expect tab.texts(css("hgroup .badge")) == ["Clear to pay"]
    expect tab.texts(css(".serious")) == [warning]
    birch.complete("11110012", 0)
    tab.reload()
    expect tab.count(css(".serious")) == 0
    birch.rule(2, :send_back)
    tab.reload()
    expect tab.texts(css(".serious")) == [warning]
  })
}

test "a release needs a reason if the clerk who entered the request then supplied its contact" {
  play(() => {
    team = Team()
    request = team.enter("11111111")
    wait(1m)
    team.add_contact(:contact(0), "Pat", "020 7946 0002")
    _ = team.phone(request, 1, "11111111")
    expect texts(team, request)
      == ["Pat was added after this request, by the clerk who entered it."]
    expect team.release(request) fails e and e.message.contains("serious warning")
    team.release(request, note: "I know Pat.")
  })
}

test "a release needs a reason if the caller added the contact after the request" {
  play(() => {
    team = Team()
    request = team.enter("11110010")
    team.bo.send(
      Server.contacts.add(team.supplier_id, :independent(:contract), person("Zed", "07700 900671"))
    )
    _ = team.phone(request, 1, "11110010")
    expect team.case(request).warnings[0]
      == serious("The caller, bo, added Zed after this request was entered.")
    expect team.release(request) fails e and e.message.contains("serious warning")
    team.release(request, note: "I've seen the contract.")
  })
}

test "calls that went badly are still shown after one that went well" {
  play(() => {
    team = Team()
    request = team.enter("11111111")
    _ = team.phone(request, 0, "99999999")
    _ = team.phone(request, 0, "11111111")
    team.cleo.send(Server.contacts.retire(team.supplier_id, 0, "She has left."))
    expect texts(team, request) == [
      "Dana read out a different account.",
      "Dana has been retired since confirming this.",
      "Dana was added less than 30 days before this request, by the clerk who entered it.",
    ]
  })
}

test "a request's number can be used once a second clerk finds it in the contract" {
  play(() => {
    team = Team()
    request = team.enter("11111111", person("Accounts", "020 7946 0500"))
    wait(1m)
    switchboard = person("Reception", "020 7946 0500")
    expect team.bo.send(Server.contacts.add(team.supplier_id, :contact(0), switchboard)) fails e
      and e.message.contains("only be trusted if another clerk finds it")
    team.bo.send(Server.contacts.add(team.supplier_id, :independent(:contract), switchboard))
    expect team.phone(request, 1, "11111111") fails e and e.message.contains("can never confirm it")
    expect team.phone(request, 2, "11111111") is :confirmed
    expect team.case(request).warnings[0] == serious(
      "This request gave Reception's number before it was on file. Check the source yourself."
    )
  })
}

test "a vouched number takes a reason even if its request is entered again, or it passes the call on" {
  play(() => {
    (team, switchboard) = (Team(), person("Reception", "020 7946 0500"))
    var request = team.enter("11111111", switchboard)
    is_entered_again = each(true, false)
    if is_entered_again {
      team.rule(request, :close)
      request = team.enter("11111111", switchboard)
    }

    team.bo.send(Server.contacts.add(team.supplier_id, :independent(:contract), switchboard))
    if not is_entered_again {
      team.bo.send(
        Server.contacts.add(team.supplier_id, :contact(2), person("Pat", "020 7946 0501"))
      )
    }

    expect team.phone(request, 3, "11111111") is :confirmed
    expect texts(team, request)[0].starts_with("This request gave Reception's number")
    expect team.release(request) fails e and e.message.contains("serious warning")
  })
}

fn serious_texts(team: Team, request: Int) -> List<Text> {
  team.case(request).warnings.filter(it => it.is_serious).map(it => copy it.text)
}

// How a request is corrected, and whom Bo then phones.
type Correction = names_mal | names_nobody | leaves_it_open | phones_nia

test "a vouched number's warning names the request that gave it, on a corrected request too"
    with test_tabs {
  correction = Correction.all[each(0..4)]
  play(() => {
    (team, mal) = (acme_and_birch().0, person("Mal", "07700 900666"))
    _ = team.enter(x, mal)
    team.bo.send(Server.contacts.add(team.supplier_id, :independent(:public_register), mal))
    if correction is :phones_nia {
      nia = person("Nia", "07700 900777")
      invited("eve").0.send(Server.contacts.add(team.supplier_id, :contact(2), nia))
    }

    if correction is not :leaves_it_open { team.rule(1, :close) }
    _ = team.enter(y, if correction is :names_nobody { none } else { some(mal) })
    expect team.phone(2, if correction is :phones_nia { 3 } else { 2 }, y) is :confirmed
    warning = "CR-1 gave Mal's number before it was on file. Check the source yourself."
    expect team.cleo.open_tab("/requests/2").texts(css(".signs .serious")) == [warning]
    expect team.release(2) fails e and e.message.contains("serious warning")
    team.release(2, note: "I've seen the register.")
    expect team.cleo.open_tab("/requests/2").texts(css(".confirmer .serious")) == [warning]
  })
}

test "a corrected request's own contact needs no reason, once it's confirmed by someone else" {
  is_vouched_for = each(false, true)
  play(() => {
    (team, mal) = (acme_and_birch().0, person("Mal", "07700 900666"))
    team.rule(team.enter(x, mal), :close)
    if is_vouched_for {
      team.bo.send(Server.contacts.add(team.supplier_id, :independent(:contract), mal))
    }

    _ = team.phone(team.enter(y, mal), 0, y)
    expect serious_texts(team, 2).is_empty()
    team.release(2)
    _ = team.phone(team.enter(x), if is_vouched_for { 3 } else { 2 }, x)
    expect serious_texts(team, 3).is_empty()
    team.release(3)
  })
}

test "a vouched number's warning comes when its request is sent back, and goes with its release" {
  play(() => {
    (team, mal) = (Team(), person("Mal", "07700 900666"))
    team.complete(x, 0, mal)
    invited("eve").0.send(Server.contacts.add(team.supplier_id, :independent(:contract), mal))
    _ = team.phone(team.enter(y), 2, y)
    expect serious_texts(team, 2).is_empty()
    team.rule(1, :send_back)
    expect team.case(2).stage is :needs_release
    expect serious_texts(team, 2)
      == ["CR-1 gave Mal's number before it was on file. Check the source yourself."]
    _ = team.phone(1, 0, x)
    team.release(1)
    expect serious_texts(team, 2).is_empty()
    team.release(2)
  })
}

// Eve adds Eli, who is contact 1, from Acme's contract.
fn with_eli() -> Team {
  (team, eli) = (acme_and_birch().0, person("Eli", "020 7946 0777"))
  invited("eve").0.send(Server.contacts.add(team.supplier_id, :independent(:contract), eli))
  team
}

fn deny(team: Team, request: Int, contact: Int) {
  _ = team.bo.send(Server.callbacks.record(request, contact, :denied, ""))
}

test "a denial is still a serious warning when its request is closed and entered again"
    with test_tabs {
  play(() => {
    team = with_eli()
    deny(team, team.enter(x), 0)
    team.rule(1, :close)
    expect team.phone(team.enter(x), 1, x) is :confirmed
    expect team.cleo.open_tab("/requests/2").texts(css(".signs .serious"))
      == ["Dana denied CR-1, which asked for the same account."]
    expect team.release(2) fails e and e.message.contains("serious warning")
    team.release(2, note: "Dana hadn't been told.")
  })
}

test "a later request isn't warned of a mismatch, or of a denial of another account" {
  is_denied = each(true, false)
  play(() => {
    (team, again) = (with_eli(), Text(if is_denied { y } else { x }))
    _ = team.enter(x)
    if is_denied { deny(team, 1, 0) } else { expect team.phone(1, 0, y) is :mismatch }
    team.rule(1, :close)
    expect team.phone(team.enter(again), 1, again) is :confirmed
    expect serious_texts(team, 2).is_empty()
    team.release(2)
  })
}

test "a denial of one request undoes nothing of another, and its warning names everyone who denied" {
  play(() => {
    team = with_eli()
    team.complete(x, 0)
    team.complete(x, 0)
    _ = team.phone(team.enter(x), 1, x)
    seen = Seen.of(team.case(3))
    for contact in [1, 0, 1] { deny(team, 1, contact) }
    expect team.case(2).stage is :released and team.case(3).stage is :needs_release
    expect serious_texts(team, 3) == ["Eli and Dana denied CR-1, which asked for the same account."]
    expect team.cleo.send(Server.decisions.release(seen, "I saw no denial.")) fails e
      and e.code == "changed_elsewhere"
  })
}

test "a fraud that's tried again has each of its warnings in order, and another supplier gets one" {
  play(() => {
    ((acme, birch), mal) = (acme_and_birch(), person("Mal", "07700 900666"))
    deny(acme, acme.enter(x, mal), 0)
    acme.rule(1, :fraud)
    urgent = Arrival { ..arrival(), is_urgent: true }
    _ = acme.ann.send(Server.requests.enter(acme.supplier_id, bank_details(x), urgent, mal))
    _ = acme.phone(2, 0, y)
    used = serious("This account was used in CR-1, a fraudulent request for Acme.")
    expect acme.case(2).warnings == [
      used,
      serious("Mal's number also came with CR-1, a fraudulent request for Acme."),
      serious("Dana read out a different account."),
      serious("Dana denied CR-1, which asked for the same account."),
      Warning { text: "The sender pressed for urgency or secrecy." },
      Warning { text: "The request names its own contact to phone." },
    ]

    expect birch.case(birch.enter(x)).warnings == [used]
  })
}

// The warnings about a contact that depend on the request that they'd be phoned about.
fn about_phoning(register: Register, id: Int, number: Int) -> List<Warning> {
  about_vouched_numbers(register, id, number) + about_timing(register, id, number)
}

// What became of an earlier request that gave the same number.
type Fate = open | closed | fraud

// How trust is passed on, by an introduction or by confirming a request that names someone.
type Hop = introduction | confirmation

// Returns the new contact's id.
fn pass_on(edit register: Register, from: Int, hop: Hop) -> Int {
  if hop is :introduction { return introduce(edit register, :contact(from)) }
  named = enter_naming(edit register, register.contacts.size)
  confirm_and_release(edit register, register.requests.size, from)
  named
}

test "any trust that comes through a request's own number is a serious warning, unless it was on file" (
  fates: List<Fate>,
  hops: List<Hop>,
  was_on_file: Bool,
) {
  var register = one_request()
  if was_on_file {
    add_contact(edit register, contact_from(:contact(0), line: 9999))
  }

  for fate in fates {
    _ = enter_naming(edit register, 9999)
    if fate is :open { continue }
    verdicts.give(
      edit register,
      register.requests.size,
      if fate is :closed { :close } else { :fraud },
    )
  }

  _ = enter_naming(edit register, 9999)
  number = register.requests.size
  add_contact(edit register, Contact {
    ..contact_from(:independent(:contract), line: 9999),
    added: stamp("bo"),
  })

  var phoned = register.contacts.size - 1
  for hop in hops { phoned = pass_on(edit register, phoned, hop) }

  expect about_phoning(register, phoned, number).any(it => it.is_serious) != was_on_file
}

// There are few lines, so they recur. Each vouching is by a new clerk, so none is refused.
fn take_random_step(edit register: Register, edit rng: random.Rng) {
  number = 1 + rng.below(register.requests.size)
  (contact, line) = (rng.below(register.contacts.size), rng.below(8))
  match rng.below(12) {
    0..=2 => _ = enter_naming(edit register, line)
    3..=4 => add_contact(edit register, contact_from(:contact(contact), line: line))
    5..=6 => add_contact(edit register, Contact {
      ..contact_from(:independent(:contract), line: line),
      added: stamp("clerk {register.contacts.size}"),
    })
    7..=9 => confirm_and_release(edit register, number, contact)
    else => verdicts.give(edit register, number, Verdict.all[rng.below(3)])
  }
}

// The request at which a source's introductions begin.
fn start(register: Register, source: Source) -> Int? {
  match source {
    :independent(_) => none
    :contact(id) => start(register, register.contacts[id].source)
    :request(number) => number
  }
}

// A trusted contact, and every entry that their trust comes through.
fn entries_behind(register: Register, id: Int) -> List<Int> {
  match register.contacts[id].source {
    :independent(_) => [id]
    :contact(introducer) => [id] + entries_behind(register, introducer)
    :request(number) => {
      call = register.requests[number].status.confirmation() else panic("it's released")
      [id] + entries_behind(register, call.contact)
    }
  }
}

// The requests that gave this entry's number first, if it's from an independent source.
fn vouched_against(register: Register, id: Int) -> List<Int> {
  var givers = List<Int>()
  if register.contacts[id].source is not :independent(_) { return givers }
  for listed in register.contacts {
    if listed.details.phone != register.contacts[id].details.phone { continue }
    givers.push(start(register, listed.source) else break)
  }

  givers
}

test "in any history, trust that comes through a vouching names each unreleased request behind it" (
  seed: u32,
) {
  var register = one_request(), rng = random.new(seed)
  for _ in 0..50 {
    take_random_step(edit register, edit rng) catch steps.Refusal(_) {}
  }

  _ = enter_naming(edit register, rng.below(8))
  for number in register.open_requests() {
    for id in 0..register.contacts.size {
      if not register.may_confirm(id, number) { continue }
      given = about_phoning(register, id, number).filter(it => it.is_serious)
      named = register.requests.keys().filter(request => {
        who: Text = if request == number { "This request" } else { "CR-{request}" }
        given.any(it => it.text.starts_with("{who} gave "))
      })

      behind = entries_behind(register, id)
      for giver in behind.flat_map(entry => vouched_against(register, entry)) {
        expect named.has(giver) != register.is_released(giver)
      }

      has_vouched_number = behind.any(entry => {
        phone = register.contacts[entry].details.phone
        so_far = register.contacts[..entry + 1].filter(it => it.details.phone == phone)
        so_far[0].source is not :independent(_) and so_far.any(it => it.source is :independent(_))
      })

      expect has_vouched_number or given.is_empty()
    }
  }
}

test "a vouched number doesn't lose its warning by being listed once more" {
  var register = one_request()
  _ = enter_naming(edit register, 666)
  vouching = Contact { ..contact_from(:independent(:contract), line: 666), added: stamp("bo") }
  add_contact(edit register, vouching)
  match each(0..3) {
    0 => add_contact(edit register, Contact { ..vouching, added: stamp("eve") })
    1 => add_contact(edit register, contact_from(:contact(0), line: 666))
    else => {
      _ = enter_naming(edit register, 666)
      confirm_and_release(edit register, 3, 0)
    }
  }

  if register.requests.size == 2 { verdicts.give(edit register, 2, :close) }
  expect about_phoning(register, 3, 1)[0]
    == serious("CR-2 gave Dana's number before it was on file. Check the source yourself.")
}

data Added { hop: Hop, is_by_caller: Bool, is_late: Bool }

test "the caller's warning names just those whom they added late, anywhere in the chain" (
  chain: List<Added>,
) {
  var register = one_request(), phoned = 0, expected = List<Warning>()
  for link in chain {
    phoned = pass_on(edit register, phoned, link.hop)

    edit contact = register.contacts[phoned]
    contact.details.name = "Pat {phoned}"
    contact.added = stamp(if link.is_by_caller { "bo" } else { "di" })
    contact.added.at = if link.is_late { Moment.epoch() + 1ms } else { Moment.epoch() - 1ms }
    if link.is_by_caller and link.is_late {
      expected.push(serious("The caller, Bo, added Pat {phoned} after this request was entered."))
    }
  }

  // The caller's other contacts don't count.
  aside = introduce(edit register, :contact(phoned))
  register.contacts[aside].added = Stamp { by: "bo", at: Moment.epoch() + 1ms }
  confirm_and_release(edit register, 1, phoned)
  var db = State {}
  db.names.put("bo", "Bo")
  expect about_callers_contacts(db, register, 1, register.requests[1].calls[0]) == expected
}

test "a contact counts as new for 30 days" {
  days = each(29, 30)
  var register = one_request()
  register.requests[1].entered.at = Moment.epoch() + 24h * days
  expect about_phoning(register, 0, 1).is_empty() == (days == 30)
}
