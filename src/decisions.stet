// A controller's decisions on a request.
import calls { Seen }
import server/backend { Tx, User }
import ../share/references { reference }
import ./access
import ./audit
import ./bank_accounts
import ./changes
import ./details { Note, Reason }
import ./history
import ./stages { Stage, stage_of }
import ./state { Event, EventKind, State, Supplier }
import ./steps
import ./verdicts { Verdict }
import ./warnings { Warning }

// All that a decision depends on. The page passes back what the controller saw, and the decision is
// refused if any of it has changed since.
pub data Case {
  number: Int,
  stage: Stage,
  call_count: Int,
  warnings: List<Warning>,
  newer_change: Int?,  // A later change that's in force, and that releasing this won't replace.
  relied_on_by: List<Int>,
  account_without_it: Text,
}

pub fn case_of(db: State, user: User, supplier: Supplier, number: Int) -> Case {
  request = supplier.register.requests[number]
  in_force = supplier.register.change_in_force()
  is_overtaken = request.status is :confirmed(_) and in_force is some(newer) and newer > number
  fallen = without(supplier, number)
  Case {
    number,
    stage: stage_of(request.status),
    call_count: request.calls.size,
    warnings: if request.status.is_open() {
      warnings.of_request(db, user, supplier, number)
    } else {
      []
    },
    newer_change: if is_overtaken { in_force } else { none },
    relied_on_by: verdicts.reopened(supplier.register, fallen.register),
    account_without_it: bank_accounts.summary(fallen.account()),
  }
}

// The supplier as it would be if this request proved fraudulent.
fn without(take supplier: Supplier, number: Int) -> Supplier {
  // This is only refused if the request is fraudulent already.
  verdicts.give(edit supplier.register, number, :fraud) catch _ {}
  supplier
}

export mutation release(user: User, edit db: State, edit tx: Tx, seen: Seen<Case>, note: Note) {
  // This releases the request that was shown, and not without a reason if a call went badly.
  claim if succeeds {
    any id: Text {
      db.request_at(id, seen.value.number) is some(saved)
        and saved.status is :released(_, _)
        and if note.is_blank() {
          saved.calls.all(call => call.outcome is :confirmed | :no_answer)
        }
    }
  }

  access.permit(tx, :decide)
  number = seen.value.number
  var supplier = access.supplier_of(db, user, number)
  case = case_of(db, user, supplier, number)
  seen.check_unchanged(case)
  steps.release(edit supplier.register, number, history.stamp(tx)) catch refusal {
    fail calls.invalid(refusal.message)
  }

  if note.is_blank() and case.warnings.any(warning => warning.is_serious) {
    fail calls.invalid("This change has a serious warning, so say why it's safe.", field: "note")
  }

  event = Event { kind: :release, text: "released {reference(number)}", request: number, note }
  history.save(edit db, edit tx, supplier, event)
}

export mutation rule_against(
  user: User,
  edit db: State,
  edit tx: Tx,
  seen: Seen<Case>,
  verdict: Verdict,
  reason: Reason,
) {
  claim if succeeds {
    any id: Text {
      db.request_at(id, seen.value.number)?.status == verdict.status
    }
  }

  access.permit(tx, :decide)
  number = seen.value.number
  before = access.supplier_of(db, user, number)
  seen.check_unchanged(case_of(db, user, before, number))
  var supplier = copy before
  verdicts.give(edit supplier.register, number, verdict) catch refusal {
    fail calls.invalid(refusal.message)
  }

  // This step is for State.rules' rule about roles.
  spec actor = changes.Actor { id: tx.user_id, rank: tx.role, now: tx.now }
  prove changes.may_change_requests(actor, before.register, supplier.register)

  (kind, text) = wording(verdict, reference(number))
  history.save(edit db, edit tx, supplier, Event { kind, text, request: number, note: reason })
  reopened = verdicts.reopened(before.register, supplier.register)
  log_holds(edit db, edit tx, supplier.id, reopened, number)

  // These steps show State.rules that only this supplier changed, and that its history says how.
  prove db.history.has_same_origin(old db.history)
  proof audit.verdict_is_told(old db, db, before, supplier, number, kind, reopened)
  prove db.suppliers.differs_only_at(old db.suppliers, supplier.id)
  prove identical((old db).suppliers.row(supplier.id), some(before))
  prove identical(db.suppliers.row(supplier.id), some(supplier))
}

fn log_holds(edit db: State, edit tx: Tx, supplier_id: Text, reopened: [Int], cause: Int) {
  claim identical(db, State { ..old db, history: db.history })
  claim tx.user_id == old tx.user_id and tx.role == old tx.role and tx.now == old tx.now
  claim db.history.has_same_origin(old db.history)
    and history.only_grew(old db, db, history.stamp(tx))
  claim every change in reopened { history.has_new(old db, db, supplier_id, :hold, change) }

  for done, change in reopened {
    // A later event leaves the earlier ones in place.
    invariant history.only_grew(old db, db, history.stamp(tx))
    invariant every at in 0..done {
      history.has_new(old db, db, supplier_id, :hold, reopened[at])
    }

    history.add(edit db, edit tx, supplier_id, Event {
      kind: :hold,
      text: "put {reference(change)} back on hold, since it relied on {reference(cause)}",
      request: change,
    })
  }
}

fn wording(verdict: Verdict, request: Str) -> (EventKind, Text) {
  match verdict {
    :send_back => (:hold, "sent {request} back for a new call")
    :close => (:close, "closed {request}")
    :fraud => (:fraud, "marked {request} fraudulent")
  }
}
