// A controller's decisions on a request.
import calls { Seen }
import server/backend { Tx, User }
import ../share/references { reference }
import ./access
import ./bank_accounts
import ./changes
import ./details { Note, Reason }
import ./history
import ./hold_proofs
import ./holds
import ./soundness
import ./stages { Stage, stage_of }
import ./state { Event, EventKind, State, Supplier }
import ./steps
import ./verdicts { Verdict }
import ./warnings { Warning }

// All that a decision depends on. The page passes back what the controller saw, and the decision is
// refused if any of it has changed since.
pub data Case {
  number: Int,
  stage: Stage,
  call_count: Int,
  warnings: List<Warning>,
  newer_change: Int?,  // A later change that's in force, and that releasing this won't replace.
  // What goes back on hold if it's sent back, denied or closed, and the account that's left.
  relied_on_by: List<Int>,
  account_without_it: Text,
  if_fraudulent: Fallout? = none,  // Only a verdict of fraud depends on this.
}

// All that a verdict puts back on hold, and the account that its own supplier is left with.
pub data Fallout { held: List<Held>, account: Text }
pub data Held { supplier: Text, changes: List<Int> }

pub fn case_of(db: State, user: User, supplier: Supplier, number: Int) -> Case {
  case = case_short_of_fraud(db, user, supplier, number)

  // This is only refused if the request is fraudulent already.
  effects = holds.effects_of(db, user, supplier, number, :fraud) catch _ { return case }
  held = effects
    .map(it => Held { supplier: it.after.profile.name, changes: it.reopened() })
    .filter(it => not it.changes.is_empty())
  Case {
    ..case,
    if_fraudulent: Fallout { held, account: bank_accounts.summary(effects[0].after.account()) },
  }
}

fn case_short_of_fraud(db: State, user: User, supplier: Supplier, number: Int) -> Case {
  request = supplier.register.requests[number]
  in_force = supplier.register.change_in_force()
  is_overtaken = request.status is :confirmed(_) and in_force is some(newer) and newer > number
  fallen = without(supplier, number)
  Case {
    number,
    stage: stage_of(request.status),
    call_count: request.calls.size,
    warnings: if request.status.is_open() {
      warnings.of_request(db, user, supplier, number)
    } else {
      []
    },
    newer_change: if is_overtaken { in_force } else { none },
    relied_on_by: verdicts.reopened(supplier.register, fallen.register),
    account_without_it: bank_accounts.summary(fallen.account()),
  }
}

// The supplier as it would be if this request were sent back.
pub fn without(take supplier: Supplier, number: Int) -> Supplier {
  // This is only refused if the request has no confirmation to lose.
  verdicts.give(edit supplier.register, number, :send_back) catch _ {}
  supplier
}

fn check_all_but_fraud(seen: Seen<Case>, case: Case) {
  seen.check_unchanged(Case { ..case, if_fraudulent: seen.value.if_fraudulent })
}

export mutation release(user: User, edit db: State, edit tx: Tx, seen: Seen<Case>, note: Note) {
  // This releases the request that was shown, and not without a reason if a call went badly.
  claim if succeeds {
    any id: Text {
      db.request_at(id, seen.value.number) is some(saved)
        and saved.status is :released(_, _)
        and if note.is_blank() {
          saved.calls.all(call => call.outcome is :confirmed | :no_answer)
        }
    }
  }

  // Nor if a contact has denied any of that supplier's requests for the account.
  claim if succeeds and note.is_blank() {
    any id: Text {
      db.suppliers.row(id) is some(saved)
        and saved.register.requests.get(seen.value.number) is some(change)
        and change.status is :released(_, _)
        and not soundness.was_denied(saved.register, change.account.number_id)
    }
  }

  access.permit(tx, :decide)
  number = seen.value.number
  var supplier = access.supplier_of(db, user, number)
  case = case_short_of_fraud(db, user, supplier, number)
  check_all_but_fraud(seen, case)
  steps.release(edit supplier.register, number, history.stamp(tx)) catch refusal {
    fail calls.invalid(refusal.message)
  }

  if note.is_blank() and case.warnings.any(warning => warning.is_serious) {
    fail calls.invalid("This change has a serious warning, so say why it's safe.", field: "note")
  }

  event = Event { kind: :release, text: "released {reference(number)}", request: number, note }
  history.save(edit db, edit tx, supplier, event)
}

export mutation rule_against(
  user: User,
  edit db: State,
  edit tx: Tx,
  seen: Seen<Case>,
  verdict: Verdict,
  reason: Reason,
) {
  claim if succeeds {
    any id: Text {
      db.request_at(id, seen.value.number) is some(saved)
        and saved.status == verdict.status
        and if verdict is :fraud { not db.confirms_account(saved.account.number_id) }
    }
  }

  claim if succeeds { hold_proofs.is_fair_save(old db, db, tx) }

  access.permit(tx, :decide)
  number = seen.value.number
  before = access.supplier_of(db, user, number)
  if verdict is :fraud {
    seen.check_unchanged(case_of(db, user, before, number))
  } else {
    check_all_but_fraud(seen, case_short_of_fraud(db, user, before, number))
  }

  effects = holds.effects_of(db, user, before, number, verdict) catch refusal {
    fail calls.invalid(refusal.message)
  }

  (kind, text) = wording(verdict, reference(number))
  holds.save(edit db, edit tx, user, effects, Event { kind, text, request: number, note: reason })

  spec actor = changes.Actor { id: tx.user_id, rank: tx.role, now: tx.now }
  proof hold_proofs.verdict_keeps_rules(
    holds.Ruling(before, number, verdict),
    old db,
    db,
    actor,
    effects,
  )
}

fn wording(verdict: Verdict, request: Str) -> (EventKind, Text) {
  match verdict {
    :send_back => (:hold, "sent {request} back for a new call")
    :close => (:close, "closed {request}")
    :fraud => (:fraud, "marked {request} fraudulent")
  }
}
