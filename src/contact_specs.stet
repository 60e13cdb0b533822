// NOTES.md's rules on who may be listed and who may confirm, for claims to hold the code to. None
// of this runs. Don't call register.stet or steps.stet from here, or one slip would change both.
import ../share/phones
import ./register { Contact, Register, Source }
import ./soundness { chain_start }

pub spec fn is_active(register: Register, id: Int) -> Bool {
  register.contacts.get(id) is some(contact) and not contact.is_retired
}

// A contact needs a trusted source. If that isn't independent and their number was already listed,
// one of its earlier entries has to be trusted too.
pub spec fn is_trusted(register: Register, id: Int) -> Bool {
  claim if result {
    match chain_start(register.contacts, id) {
      :independent => true
      :request(start) => register.requests.get(start) is some(it) and it.status is :released(_, _)
      :unknown => false
    }
  }

  decreases max(id, 0)

  if id < 0 or id >= register.contacts.size { return false }
  contact = register.contacts[id]
  has_trusted_source = match contact.source {
    :independent(_) => return true
    :request(number) => register.requests.get(number) is some(it) and it.status is :released(_, _)
    :contact(introducer) => 0 <= introducer < id and is_trusted(register, introducer)
  }

  is_new = every earlier in 0..id {
    if have_same_line(register.contacts[earlier], contact) { is_withdrawn(register, earlier) }
  }

  has_trusted_source
    and (is_new or any earlier in 0..id {
      have_same_line(register.contacts[earlier], contact) and is_trusted(register, earlier)
    })
}

// A mistaken request is closed and entered again, with the same contacts.
pub spec fn is_withdrawn(register: Register, id: Int) -> Bool {
  chain_start(register.contacts, id) is :request(start)
    and register.requests.get(start) is some(it)
    and it.status is :closed
}

pub spec fn have_same_line(one: Contact, other: Contact) -> Bool {
  phones.last_seven_digits(one.details.phone) == phones.last_seven_digits(other.details.phone)
}

// Whether the earliest entry with this contact's number traces back to the request.
pub spec fn first_came_with(contacts: [Contact], id: Int, request: Int) -> Bool {
  0 <= id < contacts.size and any first in 0..contacts.size {
    have_same_line(contacts[first], contacts[id])
      and chain_start(contacts, first) == :request(request)
      and every earlier in 0..first { not have_same_line(contacts[earlier], contacts[id]) }
  }
}

pub spec fn can_confirm(register: Register, id: Int, request: Int) -> Bool {
  is_active(register, id)
    and is_trusted(register, id)
    and chain_start(register.contacts, id) != :request(request)
    and (register.contacts[id].source is :independent(_)
      or not first_came_with(register.contacts, id, request))
}

// ## Listing a contact

pub spec fn can_introduce(register: Register, source: Source) -> Bool {
  match source {
    :independent(_) => true
    :request(number) => register.requests.has(number)
    :contact(id) => is_active(register, id)
  }
}

pub spec fn gives_trust(register: Register, source: Source) -> Bool {
  match source {
    :independent(_) => true
    :request(number) => register.requests.get(number) is some(it) and it.status is :released(_, _)
    :contact(id) => is_trusted(register, id)
  }
}

// Whether the number is listed already, but only for contacts who aren't trusted.
pub spec fn has_unproven_line(register: Register, contact: Contact) -> Bool {
  (any listed in register.contacts { have_same_line(listed, contact) })
    and every id, listed in register.contacts {
      if have_same_line(listed, contact) { not is_trusted(register, id) }
    }
}

// Whether a clerk who had no hand in this number's entries has found it in an independent source.
pub spec fn is_vouched_for(register: Register, contact: Contact) -> Bool {
  contact.source is :independent(_) and every id, listed in register.contacts {
    if have_same_line(listed, contact) { not had_a_hand_in(register, id, contact.added.by) }
  }
}

// Whether this is an entry from an independent source, by a clerk who had a hand in its number
// before any chain from an independent source had that. No request's status matters.
pub spec fn is_self_vouched(register: Register, contact: Contact) -> Bool {
  contact.source is :independent(_) and any id in 0..register.contacts.size {
    have_same_line(register.contacts[id], contact)
      and had_a_hand_in(register, id, contact.added.by)
      and every so_far in 0..=id {
        if have_same_line(register.contacts[so_far], contact) {
          chain_start(register.contacts, so_far) is not :independent
        }
      }
  }
}

// Whether a clerk listed this contact, or entered the request at which their chain begins.
pub spec fn had_a_hand_in(register: Register, id: Int, clerk: Str) -> Bool {
  (register.contacts.get(id) is some(listed) and listed.added.by == clerk)
    or (chain_start(register.contacts, id) is :request(start)
      and register.requests.get(start) is some(request)
      and request.entered.by == clerk)
}
