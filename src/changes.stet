// How a register may differ from one save to the next, for State.rules. This names the roles
// itself, so that a slip in access.stet can't get past it.
import ./register { Call, Register, Request, Stamp, Status }
import ./repeated_numbers { is_doubtful, vouches_for_own_number }
import ./roles { Role }
import ./state { State }

pub data Actor { id: Text, rank: Int, now: Moment }

// A contact that was backdated would escape the warning about new ones.
pub fn Actor.signed(self, stamp: Stamp) -> Bool { stamp.by == @id and stamp.at == @now }

pub fn Actor.is_clerk(self) -> Bool { @rank == Role.clerk.rank }
pub fn Actor.is_controller(self) -> Bool { @rank == Role.controller.rank }

// ## What has been entered

pub fn keeps_contacts(before: Register, after: Register) -> Bool {
  for id, was in before.contacts {
    now = after.contacts.get(id) else return false
    if now.details != was.details or now.source != was.source or now.added != was.added {
      return false
    }

    if was.is_retired and not now.is_retired { return false }
  }

  true
}

pub fn keeps_requests(before: Register, after: Register) -> Bool {
  before.requests.all((number, was) => {
    after.requests.get(number) is some(now)
      and now.account == was.account
      and now.arrival == was.arrival
      and now.entered == was.entered
      and now.calls.size >= was.calls.size
      and now.calls[..was.calls.size] == was.calls
      and (was.status is not :fraudulent or now.status is :fraudulent)
  })
}

pub fn numbers_new_requests(before: Register, after: Register, above: Int, up_to: Int) -> Bool {
  after.requests.all((number, _) => before.requests.has(number) or above < number <= up_to)
}

// ## Roles

pub fn may_change_contacts(actor: Actor, before: Register, after: Register) -> Bool {
  for id, now in after.contacts {
    is_allowed = match before.contacts.get(id) {
      some(was) => was.is_retired == now.is_retired or actor.is_clerk() or actor.is_controller()
      none => actor.is_clerk() and actor.signed(now.added)
    }

    if not is_allowed { return false }
  }

  true
}

pub fn may_change_requests(actor: Actor, before: Register, after: Register) -> Bool {
  after.requests.all((number, now) => match before.requests.get(number) {
    some(was) => (was.status == now.status or may_set(actor, now.status, before, after))
      and new_calls(was, now).all(call => actor.is_clerk() and actor.signed(call.made))
    none => actor.is_clerk() and actor.signed(now.entered)
  })
}

fn may_set(actor: Actor, status: Status, before: Register, after: Register) -> Bool {
  match status {
    :confirmed(call) => actor.is_clerk() and actor.signed(call.made)
    :released(_, release) => actor.is_controller() and actor.signed(release)
    :disputed => actor.is_clerk()
    :reopened(cause) => actor.is_controller()
      or (actor.is_clerk()
        and before.is_released(cause)
        and after.requests.get(cause)?.status is some(:disputed))
    :waiting | :closed | :fraudulent => actor.is_controller()
  }
}

// ## Statuses

pub fn moves_are_in_order(before: Register, after: Register) -> Bool {
  after.requests.all((number, now) => {
    was = before.requests.get(number) else return now.status is :waiting
    was.status == now.status or match now.status {
      :waiting => was.status is :disputed | :confirmed(_) | :released(_, _)
      :reopened(_) => was.status is :confirmed(_) | :released(_, _)
      :closed => was.status is :waiting | :reopened(_) | :disputed | :confirmed(_)
      :confirmed(_) => was.status is :waiting | :reopened(_)
      :disputed => was.status is :waiting | :reopened(_) | :confirmed(_) | :released(_, _)
      :released(call, _) => was.status == :confirmed(call)
      :fraudulent => true
    }
  })
}

// ## Frauds and holds

// A change goes back on hold only if its contact has lost their trust, or if this very save marks a
// request for its account fraudulent.
pub fn holds_have_cause(old_db: State, db: State, before: Register, after: Register) -> Bool {
  after.requests.all((number, now) => {
    :reopened(cause) = now.status else return true
    was = before.requests.get(number) else return true
    call = was.status.confirmation() else return true
    marks_fraudulent(old_db, db, cause, now.account.number_id) or not after.trusts(call.contact)
  })
}

fn marks_fraudulent(old_db: State, db: State, number: Int, number_id: Str) -> Bool {
  (id, now) = db.suppliers.find(it => it.request, number) else return false
  was = old_db.suppliers.get(id) else return false
  is_new_fraud(was.register, now.register, number)
    and now.register.requests[number].account.number_id == number_id
}

// `db` is as the save leaves it. An earlier fraud's account may have been confirmed again.
pub fn frauds_stop_their_accounts(db: State, before: Register, after: Register) -> Bool {
  after.requests.all((number, now) => {
    not is_new_fraud(before, after, number) or is_stopped(db, now.account.number_id)
  })
}

fn is_new_fraud(before: Register, after: Register, number: Int) -> Bool {
  after.requests.get(number)?.status is some(:fraudulent)
    and before.requests.get(number)?.status is not some(:fraudulent)
}

fn is_stopped(db: State, number_id: Text) -> Bool {
  // The verdict finds its suppliers by the same index, so this says that it misses none.
  claim result != db.confirms_account(number_id)

  db.suppliers.all_with_key(it => it.account, number_id).values().all(supplier => {
    supplier.register.requests.all((_, request) => {
      request.account.number_id != number_id or request.status.confirmation() is none
    })
  })
}

// ## New contacts

pub fn introductions_are_in_order(before: Register, after: Register) -> Bool {
  for id in before.contacts.size..after.contacts.size {
    contact = after.contacts[id]
    has_introducer = match contact.source {
      :independent(_) => not contact.details.note.is_blank()
      :request(number) => after.requests.has(number)
      :contact(introducer) => before.contacts.get(introducer) is some(it) and not it.is_retired
    }

    if not has_introducer { return false }
    has_trusted_source = match contact.source {
      :independent(_) => true
      :request(number) => after.is_released(number)
      :contact(introducer) => before.trusts(introducer)
    }

    // In `after`, the new contact would itself be a trusted entry of its number.
    if has_trusted_source and is_doubtful(before, contact) { return false }

    // `before` would miss a request or an entry that gave the number earlier in this same save.
    if vouches_for_own_number(after, contact) { return false }
  }

  true
}

// ## Calls

pub fn new_calls(was: Request, now: Request) -> [Call] {
  now.calls[min(was.calls.size, now.calls.size)..]
}

pub fn calls_are_in_order(before: Register, after: Register) -> Bool {
  after.requests.all((number, now) => {
    was = before.requests.get(number) else return now.calls.is_empty()
    new_calls(was, now).all(call => {
      may_record = if call.outcome is :denied {
        was.status.is_open() or (was.status is :released(_, _) and after.trusts(call.contact))
      } else {
        was.status.is_open() and call.made.by != was.entered.by
      }

      may_record
        and before.may_confirm(call.contact, number)
        and takes_effect(call, was.status, now.status)
    }) and (was.status == now.status or has_its_call(now.status, new_calls(was, now)))
  })
}

fn takes_effect(call: Call, was: Status, now: Status) -> Bool {
  match call.outcome {
    :confirmed => was is :waiting | :reopened(_) and now == :confirmed(call)
    :denied => now is :disputed
    :mismatch | :no_answer => true
  }
}

// A change that has gone back on hold still has its old call, which mustn't count again.
fn has_its_call(status: Status, added: [Call]) -> Bool {
  match status {
    :confirmed(call) => added.has(call)
    :disputed => added.any(call => call.outcome is :denied)
    else => true
  }
}
