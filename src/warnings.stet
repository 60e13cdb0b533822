// Signs that a request or a contact deserves a second look. None of them changes who is trusted.
import unicode
import server/backend { User }
import ../share/cases { Warning }
import ../share/references { fraud_label, reference }
import ./access
import ./account
import ./register { Call, Contact, Register }
import ./repeated_numbers
import ./soundness { was_denied }
import ./tracing
import ./state { State, Supplier }

const new_contact_age = 720h

fn serious(text: Str) -> Warning { Warning { text, is_serious: true } }

// The serious ones come first.
pub fn of_request(db: State, user: User, supplier: Supplier, number: Int) -> List<Warning> {
  // A denial or a mismatch is never forgotten, whatever calls came after it.
  claim if supplier.register.requests.get(number) is some(request)
      and request.calls.any(call => call.outcome is :denied | :mismatch) {
    result.any(warning => warning.is_serious)
  }

  // Nor is a denial forgotten if the same account is asked for again.
  claim if supplier.register.requests.get(number) is some(request)
      and was_denied(supplier.register, request.account.number_id) {
    result.any(warning => warning.is_serious)
  }

  var found = about_other_uses(db, user, supplier, number)
    + about_own_contacts(db, user, supplier, number)
    + about_calls(supplier, number)
    + about_other_denials(supplier.register, number)
    + about_confirmer(db, user, supplier, number)
    + about_the_change(supplier, number)

  // Without this step, the first claim takes a long search.
  prove if about_calls(supplier, number) returns from_calls {
    every warning in from_calls { found.has(warning) }
  }

  found.sort_by(warning => not warning.is_serious)
  found
}

fn about_other_uses(db: State, user: User, supplier: Supplier, number: Int) -> List<Warning> {
  number_id = supplier.register.requests[number].account.number_id
  var found = List<Warning>()
  for other in access.suppliers_with_account(db, user, number_id) {
    if other.register.frauds_to(number_id).first_where(it => it != number) is some(earlier) {
      found.push(used_in_fraud(other, earlier))
    } else if other.id != supplier.id {
      found.push(serious("This account has also been given for {other.profile.name}."))
    }
  }

  found
}

// A first account isn't a change, so a fraud that asks for it can't put it on hold.
pub fn of_first_account(db: State, user: User, supplier: Supplier) -> List<Warning> {
  number_id = supplier.first_account.number_id
  if supplier.account().number_id != number_id { return [] }
  access.suppliers_with_account(db, user, number_id).flat_map(
    other => other.register.frauds_to(number_id).map(fraud => used_in_fraud(other, fraud))
  )
}

fn used_in_fraud(supplier: Supplier, fraud: Int) -> Warning {
  serious("This account was used in {fraud_label(fraud, supplier.profile.name)}.")
}

fn about_own_contacts(db: State, user: User, supplier: Supplier, number: Int) -> List<Warning> {
  supplier.register.contacts
    .filter(contact => contact.source == :request(number))
    .flat_map(contact => about_phone(db, user, contact))
}

fn about_calls(supplier: Supplier, number: Int) -> List<Warning> {
  claim if supplier.register.requests[number].calls.any(
    call => call.outcome is :denied | :mismatch
  ) {
    result.any(warning => warning.is_serious)
  }

  supplier.register.requests[number].calls.filter_map(call => {
    name = supplier.register.contacts[call.contact].details.name
    match call.outcome {
      :denied => some(serious("{name} denied asking for this change."))
      :mismatch => some(serious("{name} read out a different account."))
      :confirmed | :no_answer => none
    }
  })
}

// A mismatch isn't carried over, since that's how typos are found.
fn about_other_denials(register: Register, number: Int) -> List<Warning> {
  claim every other, request in register.requests {
    if other != number
        and request.account.number_id == register.requests[number].account.number_id
        and request.calls.any(call => call.outcome is :denied) {
      result.any(warning => warning.is_serious)
    }
  }

  number_id = register.requests[number].account.number_id
  var found = List<Warning>()
  for other, request in register.requests {
    if other == number or request.account.number_id != number_id { continue }
    denials = request.calls.filter(call => call.outcome is :denied)
    if denials.is_empty() { continue }
    who = names_of(register, denials)
    found.push(serious("{who} denied {reference(other)}, which asked for the same account."))
  }

  found
}

fn names_of(register: Register, calls: [Call]) -> Text {
  var names = List<Text>()
  for call in calls {
    name = register.contacts[call.contact].details.name
    if not names.has(name) { names.push(name) }
  }

  names.join(" and ")
}

fn about_confirmer(db: State, user: User, supplier: Supplier, number: Int) -> List<Warning> {
  call = supplier.register.requests[number].status.confirmation() else return []
  contact = supplier.register.contacts[call.contact]
  var found = of_contact(db, user, supplier, call.contact, number)
    + about_callers_contacts(db, supplier.register, number, call)
  if contact.is_retired {
    found.push(serious("{contact.details.name} has been retired since confirming this."))
  }

  found
}

// A caller who supplies the contact, or anyone whom that contact's trust comes through, has only
// their own word for who answered.
fn about_callers_contacts(db: State, register: Register, number: Int, call: Call) -> List<Warning> {
  caller = account.name_of(db, call.made.by)
  tracing.chain(register, call.contact).filter_map(link => {
    :contact(id) = link.source else return none
    added = register.contacts[id].added
    if added.by != call.made.by or added.at <= register.requests[number].entered.at { return none }
    some(serious("The caller, {caller}, added {link.label} after this request was entered."))
  })
}

fn about_the_change(supplier: Supplier, number: Int) -> List<Warning> {
  request = supplier.register.requests[number]
  before = supplier.account_before(number)
  var texts = List<Text>()
  if unicode.name_key(request.account.holder) != unicode.name_key(before.holder) {
    texts.push("The account is in a different name.")
  }

  if request.account.country is some(country) and country != before.country {
    texts.push(match before.country {
      some(earlier) => "The account moves from {earlier} to {country}."
      none => "The account is in {country}, which may be a different country."
    })
  }

  if request.arrival.is_urgent { texts.push("The sender pressed for urgency or secrecy.") }
  if supplier.register.contacts.any(contact => contact.source == :request(number)) {
    texts.push("The request names its own contact to phone.")
  }

  for other, it in supplier.register.requests {
    if other != number and it.status.is_open() {
      texts.push("{reference(other)} is also open for this supplier.")
    }
  }

  texts.map(text => Warning { text })
}

// `about` is the request that someone would be phoning about.
pub fn of_contact(
  db: State,
  user: User,
  supplier: Supplier,
  id: Int,
  about: Int?,
) -> List<Warning> {
  contact = supplier.register.contacts[id]
  name = contact.details.name
  var found = about_phone(db, user, contact)
  for number, request in supplier.register.requests {
    if request.status is :fraudulent
        and request.calls.any(call => call.contact == id and call.outcome is :confirmed) {
      found.push(serious("{name} confirmed {reference(number)}, which was fraudulent."))
    }
  }

  found += about_retired_number(supplier.register, id)
  number = about else return found
  found
    + about_vouched_numbers(supplier.register, id, number)
    + about_timing(supplier.register, id, number)
}

// The number may have been retired because it was stolen.
pub fn about_retired_number(register: Register, id: Int) -> List<Warning> {
  contact = register.contacts[id]
  line = contact.line()
  var found = List<Warning>()
  for other_id, other in register.contacts {
    if other_id != id and other.is_retired and other.is_on(line) {
      found.push(Warning {
        text: "{contact.details.name} has the same number as {other.details.name}, who was retired.",
      })
    }
  }

  found
}

fn about_timing(register: Register, id: Int, number: Int) -> List<Warning> {
  (contact, entered) = (register.contacts[id], register.requests[number].entered)
  name = contact.details.name
  whose: Str = if contact.added.by == entered.by { ", by the clerk who entered it" } else { "" }
  if contact.added.at > entered.at {
    text = "{name} was added after this request{whose}."
    return [Warning { text, is_serious: not whose.is_empty() }]
  }

  if entered.at - contact.added.at >= new_contact_age { return [] }
  [Warning { text: "{name} was added less than 30 days before this request{whose}." }]
}

// A clerk may have vouched for a number that a request gave, anywhere in a contact's chain. Nothing
// says which request corrects which, so it needn't be this one.
fn about_vouched_numbers(register: Register, id: Int, number: Int) -> List<Warning> {
  vouchings = repeated_numbers.vouchings_by_line(register)
  if vouchings.is_empty() { return [] }
  var found = List<Warning>()
  for link in tracing.chain(register, id) {
    :contact(entry) = link.source else continue
    contact = register.contacts[entry]
    vouching = vouchings.get(contact.line()) else continue
    if entry < vouching.entry { continue }
    gave = "gave {link.label}'s number before it was on file. Check the source yourself."
    if vouching.givers.has(number) { found.push(serious("This request {gave}")) }
    for giver in vouching.givers {
      if giver == number or register.is_released(giver) { continue }

      // A corrected request can give the number again, and its contact then needs no vouching.
      if register.requests[giver].status is :closed and contact.source is :request(_) { continue }
      found.push(serious("{reference(giver)} {gave}"))
    }
  }

  found
}

fn about_phone(db: State, user: User, contact: Contact) -> List<Warning> {
  line = contact.line()
  var labels = List<Text>()
  for supplier in access.suppliers_defrauded_from(db, user, line) {
    for id, other in supplier.register.contacts {
      fraud = supplier.register.fraud_behind(id) else continue
      if not other.is_on(line) { continue }
      label = fraud_label(fraud, supplier.profile.name)
      if not labels.has(label) { labels.push(label) }
    }
  }

  labels.map(label => serious("{contact.details.name}'s number also came with {label}."))
}
