// Recording a call to a supplier's contact.
import calls
import server/backend { Tx, User }
import ../share/references { reference }
import ./access
import ./bank_accounts { has_number }
import ./details { AccountNumber, Note }
import ./history
import ./hold_proofs
import ./holds { Effect }
import ./register { Call, Outcome, Request }
import ./save_proofs
import ./state { Event, State }
import ./steps

// A clerk can't simply say that a change was confirmed. They type the number that they heard.
pub type Answer = read_out(AccountNumber) | denied | no_answer

export mutation record(
  user: User,
  edit db: State,
  edit tx: Tx,
  number: Int,
  contact: Int,
  answer: Answer,
  note: Note,
) -> Outcome {
  // What's saved is what the clerk reported, and it's a match only if the whole number is right.
  claim if succeeds {
    any id: Text {
      (old db).request_at(id, number) is some(was)
        and db.request_at(id, number) is some(now)
        and now.calls == was.calls + [Call { contact, outcome: result, made: history.stamp(tx) }]
        and match answer {
          :read_out(heard) if has_number(old db, was.account.number_id, heard) =>
            result is :confirmed
          :read_out(_) => result is :mismatch
          :denied => result is :denied
          :no_answer => result is :no_answer
        }
    }
  }

  // State.rules is proved of this mutation from this claim.
  claim if succeeds { hold_proofs.is_fair_save(old db, db, tx) }

  access.permit(tx, :call)
  before = access.supplier_of(db, user, number)
  var supplier = copy before
  outcome = outcome_of(db, supplier.register.requests[number], answer)
  call = Call { contact, outcome, made: history.stamp(tx) }
  steps.record_call(edit supplier.register, number, call) catch refusal {
    fail calls.invalid(refusal.message)
  }

  person = supplier.register.contacts[contact].details
  text =
    "phoned {person.name} on {person.phone} about {reference(number)}: {history.wording(outcome)}"
  effect = Effect { before, after: supplier }
  event = Event { kind: :call, text, request: number, note }
  holds.save(edit db, edit tx, user, [copy effect], event)
  proof save_proofs.call_keeps_rules(old db, db, effect, number, call)
  outcome
}

fn outcome_of(db: State, request: Request, answer: Answer) -> Outcome {
  match answer {
    :read_out(heard) if bank_accounts.find_number(db, heard) == request.account.number_id =>
      :confirmed
    :read_out(_) => :mismatch
    :denied => :denied
    :no_answer => :no_answer
  }
}
