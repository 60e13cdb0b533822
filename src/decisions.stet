// A controller's decisions on a request.
import calls { Seen }
import server/backend { Tx, User }
import ../share/cases { Case, Fallout, Held }
import ../share/references { reference }
import ./access
import ./bank_accounts
import ./changes
import ./details { Note, Reason }
import ./history
import ./hold_proofs
import ./holds
import ./soundness
import ./state { Event, EventKind, State, Supplier }
import ./steps
import ./verdicts { Verdict }
import ./warnings

// What a fraud would undo is worked out only `for_fraud`, since that looks at other suppliers.
pub fn case_of(
  db: State,
  user: User,
  supplier: Supplier,
  number: Int,
  for_fraud: Bool = false,
) -> Case {
  request = supplier.register.requests[number]
  in_force = supplier.register.change_in_force()
  is_overtaken = request.status is :confirmed(_) and in_force is some(newer) and newer > number
  Case {
    number,
    stage: request.status.stage(),
    call_count: request.calls.size,
    warnings: if request.status.is_open() {
      warnings.of_request(db, user, supplier, number)
    } else {
      []
    },
    newer_change: if is_overtaken { in_force } else { none },
    // A request that can't be sent back has no confirmation to lose.
    if_sent_back: fallout_of(db, user, supplier, number, :send_back)
      else Fallout { held: [], account: bank_accounts.summary(supplier.account()) },
    if_fraudulent: if for_fraud { fallout_of(db, user, supplier, number, :fraud) } else { none },
  }
}

// This is none if the verdict would be refused.
fn fallout_of(
  db: State,
  user: User,
  supplier: Supplier,
  number: Int,
  verdict: Verdict,
) -> Fallout? {
  effects = holds.effects_of(db, user, supplier, number, verdict) catch _ { return none }
  held = effects
    .map(it => Held { supplier: it.after.profile.name, changes: it.reopened() })
    .filter(it => not it.changes.is_empty())
  Fallout { held, account: bank_accounts.summary(effects[0].after.account()) }
}

// Returns the case as it is now, and fails if the decision's grounds aren't what the controller
// saw.
fn checked_case(
  db: State,
  user: User,
  supplier: Supplier,
  seen: Seen<Case>,
  for_fraud: Bool = false,
) -> Case {
  case = case_of(db, user, supplier, seen.value.number, for_fraud)
  Seen.of(seen.value.grounds(for_fraud)).check_unchanged(case.grounds(for_fraud))
  case
}

export mutation release(user: User, edit db: State, edit tx: Tx, seen: Seen<Case>, note: Note) {
  // This releases the request that was shown, and not without a reason if a call went badly.
  claim if succeeds {
    any id: Text {
      db.request_at(id, seen.value.number) is some(saved)
        and saved.status is :released(_, _)
        and if note.is_blank() {
          saved.calls.all(call => call.outcome is :confirmed | :no_answer)
        }
    }
  }

  // Nor if a contact has denied any of that supplier's requests for the account.
  claim if succeeds and note.is_blank() {
    any id: Text {
      db.suppliers.row(id) is some(saved)
        and saved.register.requests.get(seen.value.number) is some(change)
        and change.status is :released(_, _)
        and not soundness.was_denied(saved.register, change.account.number_id)
    }
  }

  access.permit(tx, :decide)
  number = seen.value.number
  var supplier = access.supplier_of(db, user, number)
  case = checked_case(db, user, supplier, seen)
  steps.release(edit supplier.register, number, history.stamp(tx)) catch refusal {
    fail calls.invalid(refusal.message)
  }

  if note.is_blank() and case.warnings.any(warning => warning.is_serious) {
    fail calls.invalid("This change has a serious warning, so say why it's safe.", field: "note")
  }

  event = Event { kind: :release, text: "released {reference(number)}", request: number, note }
  history.save(edit db, edit tx, supplier, event)
}

export mutation rule_against(
  user: User,
  edit db: State,
  edit tx: Tx,
  seen: Seen<Case>,
  verdict: Verdict,
  reason: Reason,
) {
  claim if succeeds {
    any id: Text {
      db.request_at(id, seen.value.number) is some(saved)
        and saved.status == verdict.status
        and if verdict is :fraud { not db.confirms_account(saved.account.number_id) }
    }
  }

  // State.rules is proved of this mutation from this claim.
  claim if succeeds { hold_proofs.is_fair_save(old db, db, tx) }

  access.permit(tx, :decide)
  number = seen.value.number
  before = access.supplier_of(db, user, number)
  _ = checked_case(db, user, before, seen, for_fraud: verdict is :fraud)
  effects = holds.effects_of(db, user, before, number, verdict) catch refusal {
    fail calls.invalid(refusal.message)
  }

  (kind, text) = wording(verdict, reference(number))
  holds.save(edit db, edit tx, user, effects, Event { kind, text, request: number, note: reason })

  spec actor = changes.Actor { id: tx.user_id, rank: tx.role, now: tx.now }
  proof hold_proofs.verdict_keeps_rules(
    holds.Ruling(before, number, verdict),
    old db,
    db,
    actor,
    effects,
  )
}

fn wording(verdict: Verdict, request: Str) -> (EventKind, Text) {
  match verdict {
    :send_back => (:hold, "sent {request} back for a new call")
    :close => (:close, "closed {request}")
    :fraud => (:fraud, "marked {request} fraudulent")
  }
}
