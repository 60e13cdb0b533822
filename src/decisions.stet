// A controller's decisions on a request.
import calls { Seen }
import server/backend { Tx, User }
import ../share/references { reference }
import ./access
import ./audit
import ./bank_accounts
import ./changes
import ./details { Note, Reason }
import ./history
import ./holds { Effect }
import ./stages { Stage, stage_of }
import ./state { Event, EventKind, State, Supplier }
import ./steps
import ./verdicts { Verdict }
import ./warnings { Warning }

// All that a decision depends on. The page passes back what the controller saw, and the decision is
// refused if any of it has changed since.
pub data Case {
  number: Int,
  stage: Stage,
  call_count: Int,
  warnings: List<Warning>,
  newer_change: Int?,  // A later change that's in force, and that releasing this won't replace.
  // What goes back on hold if it's sent back, denied or closed, and the account that's left.
  relied_on_by: List<Int>,
  account_without_it: Text,
  if_fraudulent: Fallout? = none,  // Only a verdict of fraud depends on this.
}

// All that a verdict puts back on hold, and the account that its own supplier is left with.
pub data Fallout { held: List<Held>, account: Text }
pub data Held { supplier: Text, changes: List<Int> }

pub fn case_of(db: State, user: User, supplier: Supplier, number: Int) -> Case {
  case = case_short_of_fraud(db, user, supplier, number)
  if case.stage is :fraudulent { return case }
  own = Effect { before: supplier, after: after_verdict(supplier, number, :fraud) }
  held = ([copy own] + others_held_by(db, user, supplier, number))
    .map(it => Held { supplier: it.after.profile.name, changes: it.reopened() })
    .filter(it => not it.changes.is_empty())
  Case {
    ..case,
    if_fraudulent: Fallout { held, account: bank_accounts.summary(own.after.account()) },
  }
}

fn case_short_of_fraud(db: State, user: User, supplier: Supplier, number: Int) -> Case {
  request = supplier.register.requests[number]
  in_force = supplier.register.change_in_force()
  is_overtaken = request.status is :confirmed(_) and in_force is some(newer) and newer > number
  fallen = after_verdict(supplier, number, :send_back)
  Case {
    number,
    stage: stage_of(request.status),
    call_count: request.calls.size,
    warnings: if request.status.is_open() {
      warnings.of_request(db, user, supplier, number)
    } else {
      []
    },
    newer_change: if is_overtaken { in_force } else { none },
    relied_on_by: verdicts.reopened(supplier.register, fallen.register),
    account_without_it: bank_accounts.summary(fallen.account()),
  }
}

// A verdict that would be refused changes nothing.
pub fn after_verdict(take supplier: Supplier, number: Int, verdict: Verdict) -> Supplier {
  verdicts.give(edit supplier.register, number, verdict) catch _ {}
  supplier
}

fn check_all_but_fraud(seen: Seen<Case>, case: Case) {
  seen.check_unchanged(Case { ..case, if_fraudulent: seen.value.if_fraudulent })
}

export mutation release(user: User, edit db: State, edit tx: Tx, seen: Seen<Case>, note: Note) {
  // This releases the request that was shown, and not without a reason if a call went badly.
  claim if succeeds {
    any id: Text {
      db.request_at(id, seen.value.number) is some(saved)
        and saved.status is :released(_, _)
        and if note.is_blank() {
          saved.calls.all(call => call.outcome is :confirmed | :no_answer)
        }
    }
  }

  access.permit(tx, :decide)
  number = seen.value.number
  var supplier = access.supplier_of(db, user, number)
  case = case_short_of_fraud(db, user, supplier, number)
  check_all_but_fraud(seen, case)
  steps.release(edit supplier.register, number, history.stamp(tx)) catch refusal {
    fail calls.invalid(refusal.message)
  }

  if note.is_blank() and case.warnings.any(warning => warning.is_serious) {
    fail calls.invalid("This change has a serious warning, so say why it's safe.", field: "note")
  }

  event = Event { kind: :release, text: "released {reference(number)}", request: number, note }
  history.save(edit db, edit tx, supplier, event)
}

export mutation rule_against(
  user: User,
  edit db: State,
  edit tx: Tx,
  seen: Seen<Case>,
  verdict: Verdict,
  reason: Reason,
) {
  claim if succeeds {
    any id: Text {
      db.request_at(id, seen.value.number)?.status == verdict.status
    }
  }

  access.permit(tx, :decide)
  number = seen.value.number
  before = access.supplier_of(db, user, number)
  if verdict is :fraud {
    seen.check_unchanged(case_of(db, user, before, number))
  } else {
    check_all_but_fraud(seen, case_short_of_fraud(db, user, before, number))
  }

  var supplier = copy before
  verdicts.give(edit supplier.register, number, verdict) catch refusal {
    fail calls.invalid(refusal.message)
  }

  (kind, text) = wording(verdict, reference(number))
  others = if verdict is :fraud { others_held_by(db, user, before, number) } else { [] }
  history.add(edit db, edit tx, supplier.id, Event { kind, text, request: number, note: reason })
  holds.save(edit db, edit tx, user, Effect { before, after: supplier })
  for other in others { holds.save(edit db, edit tx, user, other) }
}

// What this request would do to other suppliers if it proved fraudulent.
fn others_held_by(db: State, user: User, supplier: Supplier, fraud: Int) -> List<Effect> {
  number_id = supplier.register.requests[fraud].account.number_id
  var effects = List<Effect>()
  for before in access.suppliers_with_account(db, user, number_id) {
    if before.id == supplier.id { continue }
    var after = copy before
    verdicts.hold_account(edit after.register, number_id, fraud)
    effects.push(Effect { before, after })
  }

  effects
}

fn wording(verdict: Verdict, request: Str) -> (EventKind, Text) {
  match verdict {
    :send_back => (:hold, "sent {request} back for a new call")
    :close => (:close, "closed {request}")
    :fraud => (:fraud, "marked {request} fraudulent")
  }
}
