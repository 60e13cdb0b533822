// Saving the changes that go back on hold, and saying why each one did.
import server/backend { Tx, User }
import ../share/references { reference }
import ./access
import ./history
import ./register { Register, Request }
import ./state { Event, State, Supplier }
import ./verdicts
import ./warnings

// What a step does to one supplier.
pub data Effect { before: Supplier, after: Supplier }

pub fn Effect.reopened(self) -> List<Int> { verdicts.reopened(@before.register, @after.register) }

// Saves the supplier, with an event for each change that has gone back on hold. A fraud's own
// supplier has to be saved first, since the others' events name it.
pub fn save(edit db: State, edit tx: Tx, user: User, effect: Effect) {
  supplier = effect.after
  db.suppliers.put(supplier.id, supplier)
  for change in effect.reopened() {
    text =
      "put {reference(change)} back on hold, since {reason(db, user, supplier.register, change)}"
    history.add(edit db, edit tx, supplier.id, Event { kind: :hold, text, request: change })
  }
}

fn reason(db: State, user: User, register: Register, number: Int) -> Text {
  :reopened(cause) = register.requests[number].status else panic("this change is back on hold")
  match shared_account(db, user, register, number) {
    some(it) if it.change == number => "it asks for the same account as {it.fraud}"
    some(it) => "it relied on {reference(cause)}, which asks for the same account as {it.fraud}"
    none => "it relied on {reference(cause)}"
  }
}

// A change, and the name of the fraud whose account it asks for.
pub data SharedAccount { change: Int, fraud: Text }

// If a request is back on hold for a fraud's account, this has the change that asks for it. That's
// the request itself, or else one that it relied on.
pub fn shared_account(db: State, user: User, register: Register, number: Int) -> SharedAccount? {
  :reopened(cause) = register.requests[number].status else return none
  if fraud_that_holds(db, user, register.requests[number]) is some(fraud) {
    return SharedAccount { change: number, fraud }
  }

  SharedAccount { change: cause, fraud: try fraud_that_holds(db, user, register.requests[cause]) }
}

fn fraud_that_holds(db: State, user: User, change: Request) -> Text? {
  :reopened(cause) = change.status else return none
  supplier = access.supplier_of(db, user, cause) catch _ { panic("a request is never removed") }
  request = supplier.register.requests[cause]
  if request.status is not :fraudulent or request.account.number_id != change.account.number_id {
    return none
  }

  warnings.fraud_label(supplier, cause)
}
