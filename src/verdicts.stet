// A controller's verdicts against a request, and what they do to the changes that relied on it.
import ./changes
import ./contact_specs { is_trusted }
import ./register { Register, Status }
import ./steps { Refusal }
import ./soundness { is_sound, only_reopens, relies_on }

pub table Verdict | status: Status {
  send_back       | :waiting
  close           | :closed
  fraud           | :fraudulent
}

pub table refusal(verdict: Verdict, status: Status) -> Refusal? {
  _          | :fraudulent              => :already_fraudulent
  :fraud     | _                        => none
  _          | :closed                  => :not_open
  :close     | :released(_, _)          => :not_open
  :send_back | :waiting or :reopened(_) => :already_waiting
  _          | _                        => none
}

// For a fraud, the caller also has to give every other supplier to `hold_account`.
pub fn give(edit register: Register, number: Int, verdict: Verdict) {
  claim if is_sound(old register) { is_sound(register) }

  // Only statuses change, and this request gets the verdict's.
  claim identical(register.contacts, old register.contacts)
    and only_reopens(old register, register, number)
  claim every other, _ in register.requests { (old register).requests.has(other) }
  claim if succeeds {
    register.requests.get(number) is some(it) and it.status == verdict.status
  }

  claim succeeds
    == ((old register).requests.get(number) is some(it) and match verdict {
      :send_back => it.status is :disputed | :confirmed(_) | :released(_, _)
      :close => it.status is :waiting | :reopened(_) | :disputed | :confirmed(_)
      :fraud => it.status is not :fraudulent
    })

  claim every other, now in register.requests {
    (old register).requests.get(other) is some(was)
      and identical(now.calls, was.calls)
      and (was.status == now.status
        or now.status is :waiting | :reopened(_) | :closed | :fraudulent)
  }

  // Every change that relied on this request goes back on hold.
  claim if succeeds {
    every change: Int, depth: Int {
      if change != number and relies_on(old register, change, number, depth) {
        register.requests.get(change) is some(it) and it.status == :reopened(number)
      }
    }
  }

  // It keeps the rules of a save.
  claim changes.keeps_requests(old register, register)
  claim changes.calls_are_in_order(old register, register)
  claim changes.moves_are_in_order(old register, register)

  // No other change is touched: one that stands in any sound outcome of this verdict stands here.
  claim every other: Register {
    if succeeds and is_sound_outcome(old register, other, number, verdict) {
      spares_as_much(register, other)
    }
  }

  request = register.requests.get(number) else fail Refusal.no_request
  if refusal(verdict, request.status) is some(reason) { fail reason }
  register.requests[number].status = verdict.status
  reopen_unsupported(edit register, number)
  if verdict is :fraud {
    hold_account(edit register, request.account.number_id, number)
  }
}

// Puts each change to a fraud's account back on hold, along with those that relied on it.
pub fn hold_account(edit register: Register, number_id: Str, fraud: Int) {
  while first_confirmed_to(register, number_id) is some(next) {
    register.requests[next].status = :reopened(fraud)
    reopen_unsupported(edit register, next)
  }
}

// Each change that goes back on hold takes the trust of its own contacts with it, so this goes on
// until every confirmation that's left has a trusted contact.
pub fn reopen_unsupported(edit register: Register, cause: Int) {
  while first_unsupported(register) is some(next) {
    register.requests[next].status = :reopened(cause)
  }
}

spec fn is_sound_outcome(before: Register, after: Register, number: Int, verdict: Verdict) -> Bool {
  is_sound(after)
    and identical(after.contacts, before.contacts)
    and only_reopens(before, after, number)
    and after.requests.get(number)?.status == verdict.status
    and every change, _ in after.requests { before.requests.has(change) }
}

spec fn spares_as_much(register: Register, other: Register) -> Bool {
  every change, spared in other.requests {
    if spared.status.confirmation() is not none {
      register.requests.get(change)?.status == spared.status
    }
  }
}

fn first_confirmed_to(register: Register, number_id: Str) -> Int? {
  for number, request in register.requests {
    if request.account.number_id == number_id and request.status.confirmation() is not none {
      return number
    }
  }

  none
}

fn first_unsupported(register: Register) -> Int? {
  bases = register.bases()
  for number, request in register.requests {
    call = request.status.confirmation() else continue
    if not register.stands(bases.get(call.contact) else :unknown) { return number }
  }

  none
}

// The changes that have gone back on hold between two versions of a register.
pub fn reopened(before: Register, after: Register) -> List<Int> {
  claim every number, now in after.requests {
    if now.status is :reopened(_)
        and before.requests.get(number) is some(was)
        and was.status is not :reopened(_) {
      result.has(number)
    }
  }

  after.requests.keys().filter(number => {
    after.requests.get(number)?.status is some(:reopened(_))
      and before.requests.get(number)?.status is not some(:reopened(_))
  })
}
