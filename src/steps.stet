// The steps that change a register. Whether someone's role allows a step is up to access.stet.
import ./changes
import ./contact_specs {
  can_confirm, can_introduce, gives_trust, has_unproven_line, have_same_line, is_active,
  is_self_vouched, is_trusted, is_vouched_for,
}
import ./register { Call, Contact, Outcome, Register, Request, Source, Stamp, Status }
import ./repeated_numbers { is_doubtful, vouches_for_own_number }
import ./roles { Role }
import ./soundness { chain_start, is_confirmed, is_sound, only_reopens }
import ./verdicts

pub table Refusal    | message: Str {
  no_request         | "There's no such request for this supplier."
  no_contact         | "There's no such contact for this supplier."
  retired            | "That contact has been retired."
  doubtful_number    | "That number came from a request that isn't released. It can only be trusted if another clerk finds it in an independent source."
  own_number         | "You entered a request that this number came from, or listed it for one, so another clerk has to make this entry."
  own_contact        | "This request introduced that contact, so they can never confirm it."
  untrusted_contact  | "That contact came from a request that isn't released, so they can't confirm anything."
  dependent_contact  | "That contact is only trusted because of this request, so they can't deny it."
  entered_it         | "You entered this request, so someone else has to take this step."
  confirmed_it       | "You recorded the confirming call, so someone else has to release it."
  already_confirmed  | "This change has already been confirmed."
  disputed           | "A contact has denied this request, so a controller has to decide on it."
  not_confirmed      | "This change hasn't been confirmed by a trusted contact."
  not_open           | "This request is no longer open."
  already_waiting    | "This request is already waiting for a call."
  already_fraudulent | "This request has been marked fraudulent, which can't be undone."
}

// ## Contacts

pub fn add_contact(edit register: Register, contact: Contact) {
  claim if is_sound(old register) { is_sound(register) }
  claim if fails { identical(register, old register) }
  claim if succeeds { register.contacts == (old register).contacts + [contact] }
  claim identical(register.requests, old register.requests)
  claim succeeds
    == (can_introduce(old register, contact.source)
      and not is_self_vouched(old register, contact)
      and if gives_trust(old register, contact.source)
          and has_unproven_line(old register, contact) {
            is_vouched_for(old register, contact)
          })

  claim if succeeds {
    is_trusted(register, old register.contacts.size) == gives_trust(old register, contact.source)
  }

  // A new number from any trusted source can confirm whichever request is open.
  claim if succeeds
      and not contact.is_retired
      and gives_trust(old register, contact.source)
      and every listed in old register.contacts { not have_same_line(listed, contact) } {
    every number, request in register.requests {
      if request.status.is_open() { can_confirm(register, old register.contacts.size, number) }
    }
  }

  // It keeps the rule of a save about new contacts, unless an independent source lacks its note,
  // which contacts.add refuses. `soundness.stays_sound` explains `returns`.
  claim if changes.introductions_are_in_order(old register, register) returns kept {
    kept or (contact.source is :independent(_) and contact.details.note.is_blank())
  }

  would_be_trusted = passes_on_trust(register, contact.source)
  if would_be_trusted and is_doubtful(register, contact) { fail Refusal.doubtful_number }
  if vouches_for_own_number(register, contact) { fail Refusal.own_number }
  register.contacts.push(contact)
  proof soundness.trust_lasts(old register, register, old register.contacts.size)
}

fn passes_on_trust(register: Register, source: Source) -> Bool {
  match source {
    :independent(_) => true
    :request(number) => {
      if not register.requests.has(number) { fail Refusal.no_request }
      register.is_released(number)
    }
    :contact(id) => {
      check_is_active(register, id)
      register.trusts(id)
    }
  }
}

// Someone who has left can't be phoned, but what they confirmed and whom they introduced stand.
pub fn retire(edit register: Register, id: Int) {
  claim if is_sound(old register) { is_sound(register) }
  claim succeeds == is_active(old register, id)
  claim if fails { identical(register, old register) }
  claim identical(register.requests, old register.requests)
  claim register.contacts.size == old register.contacts.size
  claim if succeeds {
    every other, was in old register.contacts {
      register.contacts[other] == Contact { ..was, is_retired: was.is_retired or other == id }
    }
  }

  check_is_active(register, id)
  register.contacts[id].is_retired = true
  proof soundness.trust_lasts(old register, register, old register.contacts.size)
}

fn check_is_active(register: Register, id: Int) {
  contact = register.contacts.get(id) else fail Refusal.no_contact
  if contact.is_retired { fail Refusal.retired }
}

// ## Entering, confirming and releasing

pub fn enter(edit register: Register, number: Int, request: Request) {
  require not register.requests.has(number) and request.status is :waiting
  claim if is_sound(old register) { is_sound(register) }
  claim register.requests.get(number) == request and only_touches(old register, register, number)

  register.requests[number] = request
  proof soundness.trust_lasts(old register, register, old register.contacts.size)
}

pub fn call_refusal(request: Request, clerk: Str, outcome: Outcome) -> Refusal? {
  if outcome is :denied and request.status is not (:closed | :fraudulent) { return none }
  if not request.status.is_open() { return :not_open }
  if request.entered.by == clerk { :entered_it } else { none }
}

// A call that goes badly is recorded even if another has just confirmed the change.
pub fn record_call(edit register: Register, number: Int, call: Call) {
  claim if is_sound(old register) { is_sound(register) }
  claim if chain_start(old register.contacts, call.contact) == :request(number) { fails }

  // Refusing every call would keep the rules too, so this says which ones are accepted.
  spec is_fair = (old register).requests.get(number) is some(it)
    and can_confirm(old register, call.contact, number)
    and (it.entered.by != call.made.by or call.outcome is :denied)
    and match it.status {
      :waiting | :reopened(_) => true
      :confirmed(_) | :disputed => call.outcome is not :confirmed
      :released(_, _) => call.outcome is :denied
      :closed | :fraudulent => false
    }

  claim if succeeds { is_fair and is_trusted(register, call.contact) }
  claim if is_fair and not (old register).is_released(number) { succeeds }

  // A release can be denied by anyone who could be trusted without it.
  claim every other: Register {
    if is_fair
        and verdicts.fits_within(other, old register)
        and not is_confirmed(other, number)
        and is_trusted(other, call.contact) {
      succeeds
    }
  }

  claim if fails { identical(register, old register) }
  claim if (old register).is_released(number) {
    only_reopens(old register, register, number)
      and verdicts.only_untrusted_fall(old register, register, number)
  } else {
    only_touches(old register, register, number)
  }

  // It keeps the rules of a save.
  claim changes.calls_are_in_order(old register, register)
  claim changes.moves_are_in_order(old register, register)
  claim changes.may_change_requests(
    changes.Actor { id: call.made.by, rank: Role.clerk.rank, now: call.made.at },
    old register,
    register,
  )

  // The call is added to the others, and only a match confirms the change.
  claim if succeeds {
    (old register).requests.get(number) is some(was)
      and register.requests.get(number) is some(now)
      and identical(now, Request { ..was, calls: now.calls, status: now.status })
      and now.calls == was.calls + [call]
      and now.status == match call.outcome {
        :confirmed => Status.confirmed(call)
        :denied => Status.disputed
        :mismatch | :no_answer => was.status
      }
  }

  var request = copy (register.requests.get(number) else fail Refusal.no_request)
  if call_refusal(request, call.made.by, call.outcome) is some(refusal) { fail refusal }
  check_is_active(register, call.contact)
  if not register.may_confirm(call.contact, number) {
    if register.came_with(call.contact, number) { fail Refusal.own_contact }
    fail Refusal.untrusted_contact
  }

  request.status = match (call.outcome, request.status) {
    (:confirmed, :confirmed(_)) => fail Refusal.already_confirmed
    (:confirmed, :disputed) => fail Refusal.disputed
    (:confirmed, _) => :confirmed(call)
    (:denied, _) => :disputed
    (:mismatch | :no_answer, status) => status
  }

  request.calls.push(call)
  if register.is_released(number) {
    return undo_release(edit register, number, request, call.contact)
  }

  register.requests[number] = request
  proof soundness.trust_lasts(old register, register, old register.contacts.size)
}

// Anyone who loses their trust along with a release could never have confirmed it, so can't deny
// it.
fn undo_release(edit register: Register, number: Int, denied: Request, denier: Int) {
  claim if succeeds { is_trusted(register, denier) }

  var after = copy register
  after.requests[number] = denied
  verdicts.reopen_unsupported(edit after, number)
  prove every other: Register {
    if verdicts.fits_within(other, after) and is_trusted(other, denier) {
      is_trusted(after, denier)
    }
  } by {
    if verdicts.fits_within(other, after) {
      soundness.trust_lasts(other, after, other.contacts.size)
    }
  }

  if not after.trusts(denier) { fail Refusal.dependent_contact }
  register = after
}

pub fn release_refusal(request: Request, controller: Str) -> Refusal? {
  if not request.status.is_open() { return :not_open }
  :confirmed(call) = request.status else return :not_confirmed
  if request.entered.by == controller { return :entered_it }
  if call.made.by == controller { :confirmed_it } else { none }
}

pub fn release(edit register: Register, number: Int, stamp: Stamp) {
  claim if is_sound(old register) { is_sound(register) }
  claim succeeds
    == ((old register).requests.get(number) is some(open)
      and open.status is :confirmed(confirming)
      and stamp.by != open.entered.by
      and stamp.by != confirming.made.by)
  claim if fails { identical(register, old register) }
  claim only_touches(old register, register, number)
  claim if succeeds {
    (old register).requests.get(number) is some(was)
      and was.status is :confirmed(confirming)
      and register.requests.get(number) == Request { ..was, status: :released(confirming, stamp) }
  }

  request = register.requests.get(number) else fail Refusal.no_request
  if release_refusal(request, stamp.by) is some(refusal) { fail refusal }
  call = request.status.confirmation() else panic("release_refusal has found its call")
  register.requests[number].status = :released(call, stamp)
  proof soundness.trust_lasts(old register, register, old register.contacts.size)
}

// The contacts are as they were, and so is every request but this one.
spec fn only_touches(before: Register, after: Register, number: Int) -> Bool {
  identical(after.contacts, before.contacts) and every other: Int {
    other == number or identical(after.requests.get(other), before.requests.get(other))
  }
}
