// A controller's verdicts against a request, and what they do to the changes that relied on it.
import ./changes
import ./contact_specs { is_trusted }
import ./register { Register, Request, Status }
import ./steps { Refusal }
import ./soundness {
  confirms_account, is_confirmed, is_sound, is_supported, only_reopens, relies_on,
}

pub table Verdict | status: Status {
  send_back       | :waiting
  close           | :closed
  fraud           | :fraudulent
}

pub table refusal(verdict: Verdict, status: Status) -> Refusal? {
  _          | :fraudulent              => :already_fraudulent
  :fraud     | _                        => none
  _          | :closed                  => :not_open
  :close     | :released(_, _)          => :not_open
  :send_back | :waiting or :reopened(_) => :already_waiting
  _          | _                        => none
}

// For a fraud, the caller also has to give every other supplier to `hold_account`.
pub fn give(edit register: Register, number: Int, verdict: Verdict) {
  claim if is_sound(old register) { is_sound(register) }
  claim if succeeds { is_supported(register) }

  // Only statuses change, and this request gets the verdict's.
  claim only_reopens(old register, register, number)
  claim if succeeds {
    register.requests.get(number) is some(it) and it.status == verdict.status
  }

  claim succeeds
    == ((old register).requests.get(number) is some(it) and match verdict {
      :send_back => it.status is :disputed | :confirmed(_) | :released(_, _)
      :close => it.status is :waiting | :reopened(_) | :disputed | :confirmed(_)
      :fraud => it.status is not :fraudulent
    })

  claim every other, now in register.requests {
    (old register).requests.get(other) is some(was)
      and identical(now, Request { ..was, status: now.status })
      and (was.status == now.status
        or now.status is :waiting | :reopened(_) | :closed | :fraudulent)
  }

  // Every change that relied on this request goes back on hold.
  claim if succeeds {
    every change: Int, depth: Int {
      if change != number and relies_on(old register, change, number, depth) {
        register.requests.get(change) is some(it) and it.status == :reopened(number)
      }
    }
  }

  // For a fraud, so does every change to its account, and every change that relied on one.
  claim if succeeds and verdict is :fraud {
    register.requests.get(number) is some(it)
      and holds_account(old register, register, it.account.number_id)
  }

  // It keeps the rules of a save.
  claim changes.keeps_requests(old register, register)
  claim changes.calls_are_in_order(old register, register)
  claim changes.moves_are_in_order(old register, register)
  claim every change, now in register.requests {
    if is_held_though_trusted(old register, register, change) {
      verdict is :fraud
        and now.status == :reopened(number)
        and register.requests.get(number)?.account.number_id == now.account.number_id
    }
  }

  // No other change is touched: one that stands in any sound outcome of this verdict stands here.
  claim every other: Register {
    if succeeds and is_sound_outcome(old register, other, number, verdict) {
      fits_within(other, register)
    }
  }

  request = register.requests.get(number) else fail Refusal.no_request
  if refusal(verdict, request.status) is some(reason) { fail reason }
  register.requests[number].status = verdict.status
  prove every other: Register {
    if is_sound_outcome(old register, other, number, verdict) { fits_within(other, register) }
  }

  reopen_unsupported(edit register, number)
  prove only_reopens(old register, register, number)
  prove if is_sound(old register) { is_sound(register) }
  prove every change: Int, depth: Int {
    if change != number and relies_on(old register, change, number, depth) {
      register.requests.get(change) is some(it) and it.status == :reopened(number)
    }
  } by {
    soundness.none_is_missed(old register, register, change, number, depth)
  }

  if verdict is :fraud {
    spec earlier = register
    hold_account(edit register, request.account.number_id, number)
    proof reopenings_add_up(old register, earlier, register, number)
    proof soundness.trust_lasts(register, earlier, earlier.contacts.size)
    proof account_is_held(old register, register, request.account.number_id)
  }
}

// Puts each change to a fraud's account back on hold, along with those that relied on it.
pub fn hold_account(edit register: Register, number_id: Str, fraud: Int) {
  claim only_holds_for(old register, register, number_id, fraud)
  claim not confirms_account(register, number_id)
  claim if is_supported(old register) { is_supported(register) }
  claim if is_sound(old register) {
    is_sound(register) and holds_account(old register, register, number_id)
  }

  // No other change is touched.
  claim every other: Register {
    if fits_within(other, old register) and not confirms_account(other, number_id) {
      fits_within(other, register)
    }
  }

  while first_confirmed_to(register, number_id) is some(next) {
    invariant only_holds_for(old register, register, number_id, fraud)
    invariant if is_supported(old register) { is_supported(register) }
    invariant every other: Register {
      if fits_within(other, old register) and not confirms_account(other, number_id) {
        fits_within(other, register)
      }
    }

    spec earlier = register
    register.requests[next].status = :reopened(fraud)
    reopen_unsupported(edit register, next)
    proof soundness.trust_lasts(register, earlier, earlier.contacts.size)
  }

  prove if is_sound(old register) { holds_account(old register, register, number_id) } by {
    if is_sound(old register) { account_is_held(old register, register, number_id) }
  }
}

// Each change that goes back on hold takes the trust of its own contacts with it, so this goes on
// until every confirmation that's left has a trusted contact.
pub fn reopen_unsupported(edit register: Register, cause: Int) {
  claim is_supported(register)
  claim only_reopens(old register, register, none)
    and only_untrusted_fall(old register, register, cause)
  claim every other: Register {
    if fits_within(other, old register) { fits_within(other, register) }
  }

  while first_unsupported(register) is some(next) {
    invariant only_reopens(old register, register, none)
    invariant only_untrusted_fall(old register, register, cause)
    invariant every other: Register {
      if fits_within(other, old register) { fits_within(other, register) }
    }

    // No sound outcome trusts anyone whom this one doesn't, so none can spare `next`.
    prove every other: Register {
      if fits_within(other, old register) { not is_confirmed(other, next) }
    } by {
      if fits_within(other, old register) {
        soundness.trust_lasts(other, register, other.contacts.size)
      }
    }

    spec earlier = register
    register.requests[next].status = :reopened(cause)
    proof soundness.trust_lasts(register, earlier, earlier.contacts.size)
  }
}

fn first_confirmed_to(register: Register, number_id: Str) -> Int? {
  claim match result {
    some(found) =>
      is_confirmed(register, found) and register.requests.get(found)?.account.number_id == number_id
    none => not confirms_account(register, number_id)
  }

  for number, request in register.requests {
    if request.account.number_id == number_id and request.status.confirmation() is not none {
      return number
    }
  }

  none
}

fn first_unsupported(register: Register) -> Int? {
  bases = register.bases()
  for number, request in register.requests {
    call = request.status.confirmation() else continue
    if not register.stands(bases.get(call.contact) else :unknown) { return number }
  }

  none
}

// The changes that have gone back on hold between two versions of a register.
pub fn reopened(before: Register, after: Register) -> List<Int> {
  claim every number, now in after.requests {
    if now.status is :reopened(_)
        and before.requests.get(number) is some(was)
        and was.status is not :reopened(_) {
      result.has(number)
    }
  }

  after.requests.keys().filter(number => {
    after.requests.get(number)?.status is some(:reopened(_))
      and before.requests.get(number)?.status is not some(:reopened(_))
  })
}

// ## For proofs

// No change to this account is confirmed or released, and nor is any that relied on one.
spec fn holds_account(before: Register, after: Register, number_id: Str) -> Bool {
  not confirms_account(after, number_id) and every change: Int, source: Int, depth: Int {
    if before.requests.get(source)?.account.number_id == number_id
        and relies_on(before, change, source, depth) {
      not is_confirmed(after, change)
    }
  }
}

proof fn account_is_held(before: Register, after: Register, number_id: Str) {
  require identical(after.contacts, before.contacts) and is_supported(after)
  require not confirms_account(after, number_id)
  require every number, was in before.requests {
    after.requests.get(number) is some(now)
      and now.account == was.account
      and (now.status == was.status or now.status.confirmation() is none)
  }

  claim holds_account(before, after, number_id)

  prove every change: Int, source: Int, depth: Int {
    if not after.is_released(source) and relies_on(before, change, source, depth) {
      not is_confirmed(after, change)
    }
  } by {
    if not after.is_released(source) {
      soundness.none_is_missed(before, after, change, source, depth)
    }
  }
}

proof fn reopenings_add_up(first: Register, second: Register, third: Register, source: Int) {
  require only_reopens(first, second, source) and only_reopens(second, third, none)
  claim only_reopens(first, third, source)
  claim every change: Int {
    is_confirmed(second, change)
      or identical(third.requests.get(change), second.requests.get(change))
  }
}

// Whether a change has gone back on hold although its contact is still trusted.
pub spec fn is_held_though_trusted(before: Register, after: Register, change: Int) -> Bool {
  before.requests.get(change) is some(was)
    and was.status.confirmation() is some(call)
    and is_trusted(after, call.contact)
    and after.requests.get(change)?.status is some(:reopened(_))
}

// Any other change that has moved has lost its contact's trust, and names `cause`.
pub spec fn only_untrusted_fall(before: Register, after: Register, cause: Int) -> Bool {
  every change, now in after.requests {
    not is_held_though_trusted(before, after, change)
      and (change == cause
        or before.requests.get(change)?.status == now.status
        or now.status == :reopened(cause))
  }
}

// Changes have only gone back on hold, for their contact's lost trust or for this fraud's account.
pub spec fn only_holds_for(before: Register, after: Register, number_id: Str, fraud: Int) -> Bool {
  only_reopens(before, after, none) and every change, now in after.requests {
    if is_held_though_trusted(before, after, change) {
      now.status == :reopened(fraud) and now.account.number_id == number_id
    }
  }
}

spec fn is_sound_outcome(before: Register, after: Register, number: Int, verdict: Verdict) -> Bool {
  is_sound(after)
    and only_reopens(before, after, number)
    and after.requests.get(number) is some(it)
    and it.status == verdict.status
    and before.requests.get(number)?.account == it.account
    and if verdict is :fraud { not confirms_account(after, it.account.number_id) }
}

// `other` is a sound version of the register, in which nothing more is confirmed or closed.
pub spec fn fits_within(other: Register, register: Register) -> Bool {
  is_sound(other)
    and identical(other.contacts, register.contacts)
    and every change, it in other.requests {
      if it.status is :confirmed(_) | :released(_, _) | :closed {
        register.requests.get(change) is some(own)
          and own.status == it.status
          and own.account == it.account
      }
    }
}
