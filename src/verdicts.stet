// A controller's verdicts against a request, and what they do to the changes that relied on it.
import ./changes
import ./contact_specs { is_trusted }
import ./register { Register, Status }
import ./steps { Refusal }
import ./soundness { is_sound, only_reopens, relies_on }

pub table Verdict | status: Status {
  send_back       | :waiting
  close           | :closed
  fraud           | :fraudulent
}

pub table refusal(verdict: Verdict, status: Status) -> Refusal? {
  _          | :fraudulent              => :already_fraudulent
  :fraud     | _                        => none
  _          | :closed                  => :not_open
  :close     | :released(_, _)          => :not_open
  :send_back | :waiting or :reopened(_) => :already_waiting
  _          | _                        => none
}

// Each change that goes back on hold takes the trust of its own contacts with it, so this goes on
// until every confirmation that's left has a trusted contact.
pub fn give(edit register: Register, number: Int, verdict: Verdict) {
  claim if is_sound(old register) { is_sound(register) }

  // Only statuses change, and this request gets the verdict's.
  claim identical(register.contacts, old register.contacts)
    and only_reopens(old register, register, number)
  claim every other, _ in register.requests { (old register).requests.has(other) }
  claim if succeeds {
    register.requests.get(number) is some(it) and it.status == verdict.status
  }

  claim succeeds
    == ((old register).requests.get(number) is some(it) and match verdict {
      :send_back => it.status is :disputed | :confirmed(_) | :released(_, _)
      :close => it.status is :waiting | :reopened(_) | :disputed | :confirmed(_)
      :fraud => it.status is not :fraudulent
    })

  claim every other, now in register.requests {
    (old register).requests.get(other) is some(was)
      and identical(now.calls, was.calls)
      and (was.status == now.status
        or now.status is :waiting | :reopened(_) | :closed | :fraudulent)
  }

  // Every change that relied on this request goes back on hold.
  claim if succeeds {
    every change: Int, depth: Int {
      if change != number and relies_on(old register, change, number, depth) {
        register.requests.get(change) is some(it) and it.status == :reopened(number)
      }
    }
  }

  // It keeps the rules of a save.
  claim changes.keeps_requests(old register, register)
  claim changes.calls_are_in_order(old register, register)
  claim changes.moves_are_in_order(old register, register)

  // No other change is touched: one that stands in any sound outcome of this verdict stands here.
  claim every other: Register {
    if succeeds and is_sound_outcome(old register, other, number, verdict) {
      spares_as_much(register, other)
    }
  }

  request = register.requests.get(number) else fail Refusal.no_request
  if refusal(verdict, request.status) is some(reason) { fail reason }
  register.requests[number].status = verdict.status
  while first_unsupported(register) is some(next) {
    invariant identical(register.contacts, old register.contacts)
    invariant every other, _ in register.requests { (old register).requests.has(other) }
    invariant register.requests.get(number) is some(it) and it.status == verdict.status
    invariant only_reopens(old register, register, number)
    invariant every other: Register {
      if is_sound_outcome(old register, other, number, verdict) { spares_as_much(register, other) }
    }

    invariant every change, was in old register.requests {
      if change != number
          and was.status.confirmation() is some(call)
          and is_trusted(register, call.contact) {
        register.requests.get(change)?.status == was.status
      }
    }

    // No sound outcome trusts anyone whom this one doesn't, so none can spare `next`.
    prove every other: Register {
      if is_sound_outcome(old register, other, number, verdict) {
        other.requests.get(next) is some(it) and it.status.confirmation() is none
      }
    } by {
      if is_sound_outcome(old register, other, number, verdict) {
        soundness.trust_lasts(other, register, other.contacts.size)
      }
    }

    spec earlier = register
    register.requests[next].status = :reopened(number)
    proof soundness.trust_lasts(register, earlier, earlier.contacts.size)
  }

  prove every change: Int, depth: Int {
    if change != number and relies_on(old register, change, number, depth) {
      register.requests.get(change) is some(it) and it.status == :reopened(number)
    }
  } by {
    soundness.none_is_missed(old register, register, change, number, depth)
  }
}

spec fn is_sound_outcome(before: Register, after: Register, number: Int, verdict: Verdict) -> Bool {
  is_sound(after)
    and identical(after.contacts, before.contacts)
    and only_reopens(before, after, number)
    and after.requests.get(number)?.status == verdict.status
    and every change, _ in after.requests { before.requests.has(change) }
}

spec fn spares_as_much(register: Register, other: Register) -> Bool {
  every change, spared in other.requests {
    if spared.status.confirmation() is not none {
      register.requests.get(change)?.status == spared.status
    }
  }
}

fn first_unsupported(register: Register) -> Int? {
  bases = register.bases()
  for number, request in register.requests {
    call = request.status.confirmation() else continue
    if not register.stands(bases.get(call.contact) else :unknown) { return number }
  }

  none
}

// The changes that have gone back on hold between two versions of a register.
pub fn reopened(before: Register, after: Register) -> List<Int> {
  claim every number, now in after.requests {
    if now.status is :reopened(_)
        and before.requests.get(number) is some(was)
        and was.status is not :reopened(_) {
      result.has(number)
    }
  }

  after.requests.keys().filter(number => {
    after.requests.get(number)?.status is some(:reopened(_))
      and before.requests.get(number)?.status is not some(:reopened(_))
  })
}
