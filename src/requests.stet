// Entering and listing requests to change a supplier's account.
import calls
import fields
import time
import server/backend { Tx, User }
import ../share/references { reference }
import ../share/stages { Stage }
import ./access
import ./account
import ./bank_accounts { check_leaves_out }
import ./contacts
import ./details { Arrival, BankDetails, ContactDetails }
import ./history
import ./register { Account, Request }
import ./save_proofs
import ./state { Event, State, Supplier }
import ./steps

pub data RequestRow {
  key number: Int,
  reference: Text,
  supplier: Text,
  stage: Stage,
  account: Text,
  received: time.Date,
  entered_by: Text,
}

pub RequestRow is fields.Fields

pub fn row(db: State, supplier: Supplier, number: Int, request: Request) -> RequestRow {
  RequestRow {
    number,
    reference: reference(number),
    supplier: supplier.profile.name,
    stage: request.status.stage(),
    account: bank_accounts.summary(request.account),
    received: request.arrival.received,
    entered_by: account.name_of(db, request.entered.by),
  }
}

// Newest first.
pub fn rows_of(db: State, supplier: Supplier) -> List<RequestRow> {
  supplier.register.requests.map((number, request) => row(db, supplier, number, request)).reversed()
}

export query list(user: User, db: State) -> List<RequestRow> {
  access.all_suppliers(db, user).flat_map(supplier => rows_of(db, supplier))
}

// `contact` is whoever the request says to phone. This returns the request's number.
export mutation enter(
  user: User,
  edit db: State,
  edit tx: Tx,
  supplier_id: Text,
  new_account: BankDetails,
  arrival: Arrival,
  contact: ContactDetails?,
) -> Int {
  // The request is saved for the supplier and the account that the clerk gave.
  claim if succeeds {
    db.request_at(supplier_id, result) is some(saved)
      and saved.status is :waiting
      and bank_accounts.has_number(db, saved.account.number_id, new_account.account_number)
  }

  // Its contact is saved as coming from it, which is what keeps them from confirming it.
  claim if succeeds and contact is some(named) {
    db.suppliers.row(supplier_id) is some(saved)
      and saved.register.contacts.last() is some(listed)
      and listed.details == named
      and listed.source == :request(result)
  }

  // Every register stays sound. State.rules asks for that, and saying it here saves its proof a
  // long search through this mutation.
  claim if succeeds { save_proofs.all_stay_sound(old db, db) }

  access.permit(tx, :enter)
  var supplier = access.supplier(db, user, supplier_id)
  spec before = supplier
  check_has_arrived(arrival, tx.now)
  check_keeps_number_hidden(new_account.account_number, arrival, contact)
  asked_for = bank_accounts.save(edit db, edit tx, new_account)
  check_is_not_repeated(supplier, asked_for)

  db.last_request += 1
  number = db.last_request
  steps.enter(edit supplier.register, number, Request {
    account: asked_for,
    arrival,
    entered: history.stamp(tx),
  })

  text = "entered {reference(number)}, to pay {bank_accounts.summary(asked_for)}"
  history.add(edit db, edit tx, supplier.id, Event { kind: :request, text, request: number })
  if contact is some(person) {
    contacts.introduce(edit db, edit tx, edit supplier, :request(number), person)
  }

  spec after = supplier
  db.suppliers.put(supplier.id, supplier)
  proof save_proofs.entry_keeps_rules(old db, db, before, after, number)
  number
}

// The clerk's clock may be up to 14 hours ahead of UTC.
fn check_has_arrived(arrival: Arrival, now: Moment) {
  if arrival.received > time.date(now + 14h) {
    fail calls.invalid("That date is in the future.", field: "arrival.received")
  }
}

// A pasted email would show the number to the clerk who has to hear it from the contact.
fn check_keeps_number_hidden(number: Str, arrival: Arrival, contact: ContactDetails?) {
  check_leaves_out(number, arrival.sender, "arrival.sender")
  check_leaves_out(number, arrival.note, "arrival.note")
  person = contact else return
  check_leaves_out(number, person.name, "contact.name")
  check_leaves_out(number, person.job_title, "contact.job_title")
  check_leaves_out(number, person.note, "contact.note")
}

// The same email often reaches two clerks.
fn check_is_not_repeated(supplier: Supplier, asked_for: Account) {
  for number, request in supplier.register.requests {
    if request.status.is_open() and request.account.number_id == asked_for.number_id {
      fail calls.invalid("{reference(number)} already asks for that account, and is still open.")
    }
  }
}
