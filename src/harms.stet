// What must never happen to the company that pays. These follow from State.rules alone, so they
// hold for any mutation, and they stop being proved if those rules are loosened too far.
import ./changes { Actor }
import ./contact_specs { first_came_with, have_same_line, is_trusted }
import ./payment_runs { Run }
import ./register { Contact, Register }
import ./roles { Role }
import ./run_changes
import ./run_steps
import ./soundness { chain_start, is_sound, relies_on }
import ./state { Supplier }

// Money never goes to a new account that three people and a trusted contact haven't agreed on.
pub proof fn no_unchecked_account_is_paid(supplier: Supplier) {
  require is_sound(supplier.register)
  claim supplier.account() == supplier.first_account
    or any number, request in supplier.register.requests {
      request.account == supplier.account()
        and request.status is :released(call, release)
        and call.outcome is :confirmed
        and request.calls.has(call)
        and is_trusted(supplier.register, call.contact)
        and chain_start(supplier.register.contacts, call.contact) != :request(number)
        and request.entered.by != call.made.by
        and request.entered.by != release.by
        and call.made.by != release.by
    }
}

// However many clerks act together, they can't lift a hold or redirect a payment. The account on
// record moves only by a denial of a released change, which leaves the supplier on hold. A payment
// run goes by vendor numbers, so moving a number to another supplier would do both harms.
pub proof fn clerks_can_only_stop_payment(actor: Actor, before: Supplier, after: Supplier) {
  require actor.rank != Role.controller.rank
  require state.keeps_entries(before, after)
  require changes.may_change_requests(actor, before.register, after.register)
  require changes.moves_are_in_order(before.register, after.register)
  require changes.calls_are_in_order(before.register, after.register)
  claim after.profile.vendor_number == before.profile.vendor_number
  claim if before.register.is_on_hold() { after.register.is_on_hold() }
  claim if after.account() != before.account() { after.register.is_on_hold() }
  claim if after.account() != before.account() {
    any number, was in before.register.requests {
      was.status is :released(_, _)
        and after.register.requests.get(number) is some(now)
        and changes.new_calls(was, now).any(call => call.outcome is :denied)
    }
  }

  prove every number: Int {
    if after.register.is_released(number) { before.register.is_released(number) }
  }

  prove every number, was in before.register.requests {
    if was.status is :released(_, _) and not after.register.is_released(number) {
      after.register.requests.get(number) is some(now) and now.status is :disputed | :reopened(_)
    }
  }

  prove if after.account() != before.account() {
    any number, now in after.register.requests {
      before.register.is_released(number) and now.status is :disputed
    }
  }
}

// No confirmation rests on a fraud, or on any request that isn't released, however far back.
pub proof fn nothing_rests_on_a_fraud(register: Register, change: Int, source: Int, depth: Int) {
  require is_sound(register)
  claim if relies_on(register, change, source, depth) { register.is_released(source) }

  if depth > 0 and parent_of(register, change) is some(parent) {
    nothing_rests_on_a_fraud(register, parent, source, depth - 1)
  }
}

// However often it's listed, a number that came from a fraud or from an open request confirms
// nothing, and nor does anyone whom it introduced, unless it has been found independently.
pub proof fn nothing_rests_on_a_suspect_number(register: Register, listing: Int, source: Int) {
  require is_sound(register)
  require has_suspect_number(register, listing, source)
  claim every _, change in register.requests {
    if change.status.confirmation() is some(call) {
      not leads_back_to(register.contacts, call.contact, listing)
    }
  }

  suspicion_spreads(register, listing, source, register.contacts.size)
}

proof fn suspicion_spreads(register: Register, listing: Int, source: Int, count: Int) {
  require has_suspect_number(register, listing, source) and count <= register.contacts.size
  claim every id in 0..count {
    if have_same_line(register.contacts[id], register.contacts[listing])
        or leads_back_to(register.contacts, id, listing) {
      not is_trusted(register, id)
    }
  }

  if count > 0 { suspicion_spreads(register, listing, source, count - 1) }
}

spec fn has_suspect_number(register: Register, listing: Int, source: Int) -> Bool {
  register.requests.get(source) is some(suspect)
    and (suspect.status is :fraudulent or suspect.status.is_open())
    and first_came_with(register.contacts, listing, source)
    and every other in register.contacts {
      if have_same_line(other, register.contacts[listing]) { other.source is not :independent(_) }
    }
}

spec fn leads_back_to(contacts: [Contact], id: Int, ancestor: Int) -> Bool {
  decreases max(id, 0)

  id == ancestor
    or (contacts.get(id)?.source is some(:contact(introducer))
      and 0 <= introducer < id
      and leads_back_to(contacts, introducer, ancestor))
}

// No save lets a clerk vouch for a number that first came from a request that they entered.
pub proof fn nobody_vouches_for_their_own_request(before: Register, after: Register, source: Int) {
  require changes.introductions_are_in_order(before, after)
  claim every id in before.contacts.size..after.contacts.size {
    if after.contacts[id].source is :independent(_)
        and first_came_with(after.contacts, id, source)
        and after.requests.get(source) is some(request) {
      after.contacts[id].added.by != request.entered.by
    }
  }
}

// Requests can't vouch for each other in a ring. A new register has none, and no save makes one.
pub proof fn no_save_closes_a_ring(before: Register, after: Register, change: Int, depth: Int) {
  require is_sound(before) and is_sound(after)
  require changes.keeps_contacts(before, after) and changes.moves_are_in_order(before, after)
  claim if relies_on(after, change, change, depth) { relies_on(before, change, change, depth) }

  nothing_rests_on_a_fraud(after, change, change, depth)
  released_chains_are_old(before, after, change, change, depth)
}

proof fn released_chains_are_old(
  before: Register,
  after: Register,
  change: Int,
  source: Int,
  depth: Int,
) {
  require is_sound(before) and is_sound(after)
  require changes.keeps_contacts(before, after) and changes.moves_are_in_order(before, after)
  claim if after.is_released(change) and relies_on(after, change, source, depth) {
    relies_on(before, change, source, depth)
  }

  prove every id in 0..before.contacts.size {
    chain_start(after.contacts, id) == chain_start(before.contacts, id)
  } by {
    soundness.adding_keeps_chains(before.contacts, after.contacts, id)
  }

  if depth > 0 and parent_of(after, change) is some(parent) {
    released_chains_are_old(before, after, parent, source, depth - 1)
  }
}

// The request whose contact confirmed this change.
spec fn parent_of(register: Register, change: Int) -> Int? {
  call = try (try register.requests.get(change)).status.confirmation()
  if chain_start(register.contacts, call.contact) is :request(parent) { parent } else { none }
}

// Approving or cancelling a run adds one step to Activity, and doesn't change or move the others.
pub proof fn earlier_steps_stay(actor: Actor, number: Int, before: Run, after: Run) {
  require run_changes.is_in_order(actor, before, after)

  spec was = run_steps.of(before)
  spec now = run_steps.of(after)
  spec old_orders = run_steps.orders(number, before)
  spec new_orders = run_steps.orders(number, after)
  claim now.size == was.size + 1 and actor.signed(now[was.size].stamp)
  claim now[..was.size] == was
  claim new_orders.size == old_orders.size + 1 and new_orders[..old_orders.size] == old_orders
}
