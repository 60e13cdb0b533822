// How a register may differ from one save to the next, for State.rules. This names the roles
// itself, so that a slip in access.stet can't get past it.
import ./register { Register, Status }
import ./roles { Role }

pub data Actor { id: Text, rank: Int }

fn Actor.is_clerk(self) -> Bool { @rank == Role.clerk.rank }
fn Actor.is_controller(self) -> Bool { @rank == Role.controller.rank }

pub fn keeps_contacts(before: Register, after: Register) -> Bool {
  for id, was in before.contacts {
    now = after.contacts.get(id) else return false
    if now.details != was.details or now.source != was.source or now.added != was.added {
      return false
    }
  }

  true
}

pub fn keeps_requests(before: Register, after: Register) -> Bool {
  before.requests.all((number, was) => {
    after.requests.get(number) is some(now)
      and now.account == was.account
      and now.arrival == was.arrival
      and now.entered == was.entered
      and (was.status is not :fraudulent or now.status is :fraudulent)
  })
}

pub fn may_change_contacts(actor: Actor, before: Register, after: Register) -> Bool {
  for id, now in after.contacts {
    is_allowed = match before.contacts.get(id) {
      some(was) => was.is_retired == now.is_retired or actor.is_clerk() or actor.is_controller()
      none => actor.is_clerk() and now.added.by == actor.id
    }

    if not is_allowed { return false }
  }

  true
}

pub fn may_change_requests(actor: Actor, before: Register, after: Register) -> Bool {
  after.requests.all((number, now) => match before.requests.get(number) {
    some(was) => was.status == now.status or may_move(actor, was.status, now.status)
    none => actor.is_clerk() and now.entered.by == actor.id and now.status is :waiting
  })
}

fn may_move(actor: Actor, was: Status, now: Status) -> Bool {
  match now {
    :confirmed(call) => actor.is_clerk() and call.made.by == actor.id and was.needs_call()
    :released(call, release) =>
      actor.is_controller() and release.by == actor.id and was == :confirmed(call)
    :disputed => actor.is_clerk() and was.is_open()
    :waiting | :reopened(_) | :closed | :fraudulent => actor.is_controller()
  }
}
