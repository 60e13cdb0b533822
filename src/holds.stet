// Which changes go back on hold across all suppliers, saving them, and saying why each one did.
import server/backend { Tx, User }
import ../share/references { fraud_label, reference }
import ./access
import ./history
import ./hold_proofs { are_saved, is_effect_of, is_plan, is_saved, only_saves }
import ./register { Register, Request }
import ./state { Event, State, Supplier }
import ./verdicts { Verdict }

// A verdict on one supplier's request, which asks for the account with this `number_id`.
pub data Ruling { supplier_id: Text, number: Int, number_id: Text, verdict: Verdict }

pub fn Ruling.new(supplier: Supplier, number: Int, verdict: Verdict) -> Ruling {
  number_id = supplier.register.requests[number].account.number_id
  Ruling { supplier_id: supplier.id, number, number_id, verdict }
}

// What a step does to one supplier.
pub data Effect { before: Supplier, after: Supplier }

pub fn Effect.reopened(self) -> List<Int> { verdicts.reopened(@before.register, @after.register) }

// What a verdict would do, to the request's own supplier first. A controller is shown the same
// effects that are then saved.
pub fn effects_of(
  db: State,
  user: User,
  supplier: Supplier,
  number: Int,
  verdict: Verdict,
) -> List<Effect> {
  claim if succeeds and identical(db.suppliers.row(supplier.id), some(supplier)) {
    is_plan(Ruling(supplier, number, verdict), db, result)
  }

  claim if succeeds { result.first()?.after.id == supplier.id }

  var own = Effect { before: supplier, after: supplier }
  verdicts.give(edit own.after.register, number, verdict)
  var effects: List<Effect> = if verdict is :fraud {
    effects_elsewhere(db, user, Ruling(supplier, number, verdict))
  } else {
    []
  }

  effects.insert(0, own)
  effects
}

fn effects_elsewhere(db: State, user: User, fraud: Ruling) -> List<Effect> {
  require fraud.verdict is :fraud
  claim every it in result {
    it.after.id != fraud.supplier_id and is_effect_of(fraud, db, it)
  }

  claim every id: Text, number: Int {
    if id != fraud.supplier_id and db.request_at(id, number)?.account.number_id == fraud.number_id {
      any it in result { it.after.id == id }
    }
  }

  suppliers = access.suppliers_with_account(db, user, fraud.number_id)
  var effects = List<Effect>()
  for before in suppliers {
    if before.id == fraud.supplier_id { continue }
    var after = copy before
    verdicts.hold_account(edit after.register, fraud.number_id, fraud.number)
    effects.push(Effect { before, after })
  }

  effects
}

// Saves a step's event under the first of these suppliers, and then what it did to each.
pub fn save(edit db: State, edit tx: Tx, user: User, effects: [Effect], event: Event) {
  require not effects.is_empty()
  claim only_saves(old db, db, history.stamp(tx))
  claim tx.user_id == old tx.user_id and tx.role == old tx.role and tx.now == old tx.now
  claim history.has_new(old db, db, effects[0].after.id, event.kind, event.request)
  claim are_saved(old db, db, effects, effects.size)

  history.add(edit db, edit tx, effects[0].after.id, event)
  for done, effect in effects {
    invariant only_saves(old db, db, history.stamp(tx))
    invariant are_saved(old db, db, effects, done)

    save_one(edit db, edit tx, user, effect)
  }
}

// Each change that has gone back on hold gets an event.
fn save_one(edit db: State, edit tx: Tx, user: User, effect: Effect) {
  claim only_saves(old db, db, history.stamp(tx))
  claim tx.user_id == old tx.user_id and tx.role == old tx.role and tx.now == old tx.now
  claim db.suppliers.differs_only_at(old db.suppliers, effect.after.id)
  claim is_saved(old db, db, effect)

  supplier = effect.after
  db.suppliers.put(supplier.id, supplier)
  reopened = effect.reopened()
  for done, change in reopened {
    // A later event leaves the earlier ones in place.
    invariant history.only_grew(old db, db, history.stamp(tx))
    invariant every at in 0..done {
      history.has_new(old db, db, supplier.id, :hold, reopened[at])
    }

    text =
      "put {reference(change)} back on hold, since {reason(db, user, supplier.register, change)}"
    history.add(edit db, edit tx, supplier.id, Event { kind: :hold, text, request: change })
  }
}

fn reason(db: State, user: User, register: Register, number: Int) -> Text {
  :reopened(cause) = register.requests[number].status else panic("this change is back on hold")
  match shared_account(db, user, register, number) {
    some(it) if it.change == number => "it asks for the same account as {it.fraud}"
    some(it) => "it relied on {reference(cause)}, which asks for the same account as {it.fraud}"
    none => "it relied on {reference(cause)}"
  }
}

// A change, and the name of the fraud whose account it asks for.
pub data SharedAccount { change: Int, fraud: Text }

// If a request is back on hold for a fraud's account, this has the change that asks for it. That's
// the request itself, or else one that it relied on.
pub fn shared_account(db: State, user: User, register: Register, number: Int) -> SharedAccount? {
  :reopened(cause) = register.requests[number].status else return none
  if fraud_that_holds(db, user, register.requests[number]) is some(fraud) {
    return SharedAccount { change: number, fraud }
  }

  SharedAccount { change: cause, fraud: try fraud_that_holds(db, user, register.requests[cause]) }
}

fn fraud_that_holds(db: State, user: User, change: Request) -> Text? {
  :reopened(cause) = change.status else return none
  supplier = access.supplier_of(db, user, cause) catch _ { panic("a request is never removed") }
  request = supplier.register.requests[cause]
  if request.status is not :fraudulent or request.account.number_id != change.account.number_id {
    return none
  }

  fraud_label(cause, supplier.profile.name)
}
