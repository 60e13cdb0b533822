// Why entering a request and recording a call keep State.rules. hold_proofs.stet does the same for
// a verdict. None of this runs.
import ./audit { Save }
import ./changes
import ./history
import ./hold_proofs { is_saved }
import ./holds { Effect }
import ./register { Call }
import ./soundness { only_reopens, stays_sound }
import ./state { State, Supplier }
import ./verdicts { is_held_though_trusted }

// A save replaced just one supplier's row. Both lemmas require this, so each mutation proves it
// once, and the proof of each rule needn't find it again.
spec fn replaces(before: State, after: State, was: Supplier, now: Supplier) -> Bool {
  after.suppliers.differs_only_at(before.suppliers, now.id)
    and identical(before.suppliers.row(now.id), some(was))
    and identical(after.suppliers.row(now.id), some(now))
}

pub spec fn all_stay_sound(before: State, after: State) -> Bool {
  every id: Text {
    if after.suppliers.row(id) is some(now) {
      before.suppliers.row(id) is some(was) and stays_sound(was.register, now.register)
    }
  }
}

// A new request takes nobody's trust away. It needs its own event, and one for any contact that it
// names.
pub proof fn entry_keeps_rules(
  before: State,
  after: State,
  was: Supplier,
  now: Supplier,
  number: Int,
) {
  require replaces(before, after, was, now) and was.profile == now.profile
  require after.history.has_same_origin(before.history)
  require history.has_new(before, after, now.id, :request, number)
  require not was.register.requests.has(number)
  require now.register.requests.get(number)?.status is some(:waiting)
  require every other: Int {
    other == number or identical(was.register.requests.get(other), now.register.requests.get(other))
  }

  require was.register.contacts.size <= now.register.contacts.size
  require every id, contact in now.register.contacts {
    if id < was.register.contacts.size {
      contact == was.register.contacts[id]
    } else {
      contact.source == :request(number)
        and history.has_new(before, after, now.id, :contact, number)
    }
  }

  claim all_stay_sound(before, after)
  claim Save { before, after, supplier_id: now.id }.tells_of(was, now)

  soundness.trust_lasts(was.register, now.register, was.register.contacts.size)
}

// A call marks no fraud, and holds only the changes whose contacts lose their trust. It needs its
// own event, and one for each change that it reopened.
pub proof fn call_keeps_rules(
  before: State,
  after: State,
  effect: Effect,
  number: Int,
  call: Call,
) {
  spec was = effect.before
  spec now = effect.after

  // These two are the prover's steps toward `replaces`, so they come first.
  require is_saved(before, after, effect)
  require every id: Text {
    id == now.id or identical(after.suppliers.row(id), before.suppliers.row(id))
  }

  require replaces(before, after, was, now) and was.profile == now.profile
  require after.history.has_same_origin(before.history)
  require history.has_new(before, after, now.id, :call, number)
  require only_reopens(was.register, now.register, number)
  require every change: Int {
    not is_held_though_trusted(was.register, now.register, change)
  }

  require 0 <= call.contact < now.register.contacts.size
  require was.register.requests.get(number) is some(earlier)
    and now.register.requests.get(number) is some(request)
    and request.calls == earlier.calls + [call]
    and (request.status == earlier.status or request.status is :confirmed(_) | :disputed)

  claim changes.holds_have_cause(before, after, was.register, now.register)
  claim changes.frauds_stop_their_accounts(after, was.register, now.register)
  claim Save { before, after, supplier_id: now.id }.tells_of(was, now)
}
