// What has to be true of every register. Each step is proved to keep it true, and State.invariants
// tests it of whatever is saved.
import ./contact_specs { is_trusted }
import ./register { Origin, Contact, Register, Request, origin }

pub fn is_sound(register: Register) -> Bool {
  none_confirms_itself(register)
    and confirmers_are_trusted(register)
    and duties_are_separate(register)
    and confirmations_are_calls(register)
}

pub fn none_confirms_itself(register: Register) -> Bool {
  register.requests.all((number, request) => {
    call = request.status.confirmation() else return true
    origin(register.contacts, call.contact) != :request(number)
  })
}

pub fn confirmers_are_trusted(register: Register) -> Bool {
  register.requests.all((_, request) => {
    call = request.status.confirmation() else return true
    register.trusts(call.contact)
  })
}

pub fn duties_are_separate(register: Register) -> Bool {
  register.requests.all((_, request) => took_different_people(request))
}

fn took_different_people(request: Request) -> Bool {
  enterer = request.entered.by
  match request.status {
    :confirmed(call) => call.made.by != enterer
    :released(call, release) =>
      call.made.by != enterer and release.by != enterer and release.by != call.made.by
    else => true
  }
}

// A confirmation is one of its request's own calls, which matched and hasn't been denied since.
pub fn confirmations_are_calls(register: Register) -> Bool {
  register.requests.all((_, request) => {
    call = request.status.confirmation() else return true
    call.outcome is :confirmed
      and request.calls.last_where(it => it.outcome is :confirmed | :denied) == call
  })
}

// ## For proofs

// `is_sound` builds lists, so the prover can't take it that a call of it returns. `f() returns x`
// names the answer if there is one, so this says: if both return, and the register was sound
// before, then it's sound after. That's enough, since nothing is saved unless State.rules returns.
pub spec fn stays_sound(before: Register, after: Register) -> Bool {
  if is_sound(before) returns was_sound and is_sound(after) returns is_still_sound {
    is_still_sound or not was_sound
  }
}

pub spec fn chain_start(contacts: [Contact], id: Int) -> Origin {
  decreases max(id, 0)

  if id < 0 or id >= contacts.size { return :unknown }
  match contacts[id].source {
    :independent(_) => :independent
    :request(number) => :request(number)
    :contact(introducer) => if 0 <= introducer < id {
      chain_start(contacts, introducer)
    } else {
      :unknown
    }
  }
}

// Whether `change` was confirmed by one of `source`'s contacts, or by a contact of a request that
// itself relies on `source`, through at most `depth` requests.
pub spec fn relies_on(register: Register, change: Int, source: Int, depth: Int) -> Bool {
  if depth <= 0 { return false }
  request = register.requests.get(change) else return false
  call = request.status.confirmation() else return false
  :request(parent) = chain_start(register.contacts, call.contact) else return false
  parent == source or relies_on(register, parent, source, depth - 1)
}

pub proof fn adding_keeps_chains(before: [Contact], after: [Contact], id: Int) {
  require id < before.size <= after.size
  require every i in 0..before.size { after[i].source == before[i].source }
  claim chain_start(after, id) == chain_start(before, id)
  decreases max(id, 0)

  if id >= 0 and before[id].source is :contact(introducer) and 0 <= introducer < id {
    adding_keeps_chains(before, after, introducer)
  }
}

// Nobody loses their trust unless a request stops being released or closed.
pub proof fn trust_lasts(before: Register, after: Register, count: Int) {
  require count <= before.contacts.size <= after.contacts.size
  require every id, was in before.contacts {
    after.contacts[id].source == was.source and after.contacts[id].details == was.details
  }

  require every number, was in before.requests {
    (if was.status is :released(_, _) { after.is_released(number) })
      and if was.status is :closed { after.requests.get(number)?.status is some(:closed) }
  }

  claim every id in 0..count {
    chain_start(after.contacts, id) == chain_start(before.contacts, id)
      and if is_trusted(before, id) { is_trusted(after, id) }
  }

  if count > 0 {
    trust_lasts(before, after, count - 1)
    adding_keeps_chains(before.contacts, after.contacts, count - 1)
  }
}

// If no untrusted confirmation is left, then nothing that relied on `source` has been missed.
pub proof fn none_is_missed(
  before: Register,
  after: Register,
  change: Int,
  source: Int,
  depth: Int,
) {
  require identical(after.contacts, before.contacts) and is_supported(after)
  require not after.is_released(source)
  require every number, was in before.requests {
    after.requests.get(number) is some(now)
      and (now.status == was.status or now.status.confirmation() is none)
  }

  claim if relies_on(before, change, source, depth) { not is_confirmed(after, change) }

  if depth > 0
      and before.requests.get(change) is some(request)
      and request.status.confirmation() is some(call)
      and chain_start(before.contacts, call.contact) is :request(parent) {
    none_is_missed(before, after, parent, source, depth - 1)
  }
}

pub spec fn is_supported(register: Register) -> Bool {
  every _, request in register.requests {
    if request.status.confirmation() is some(call) { is_trusted(register, call.contact) }
  }
}

// A released change counts too.
pub spec fn is_confirmed(register: Register, number: Int) -> Bool {
  register.requests.get(number) is some(it) and it.status is :confirmed(_) | :released(_, _)
}

pub spec fn confirms_account(register: Register, number_id: Str) -> Bool {
  any number, request in register.requests {
    request.account.number_id == number_id and is_confirmed(register, number)
  }
}

pub spec fn was_denied(register: Register, number_id: Str) -> Bool {
  any _, request in register.requests {
    request.account.number_id == number_id and request.calls.any(call => call.outcome is :denied)
  }
}

// Each request but `source` is as it was, or else differs only in being back on hold.
pub spec fn only_reopens(before: Register, after: Register, source: Int?) -> Bool {
  identical(after.contacts, before.contacts)
    and (every number, _ in after.requests { before.requests.has(number) })
    and every number, request in before.requests {
      after.requests.get(number) is some(now)
        and (source == number
          or identical(now, request)
          or (identical(now, Request { ..request, status: now.status })
            and request.status.confirmation() is not none
            and now.status is :reopened(_)))
    }
}
