// Puts into words where each contact's trust comes from. register.stet decides who is trusted.
import ../share/references { reference }
import ./contact_specs { can_confirm, is_active, is_trusted }
import ./register { Register, Source, origin }
import ./stages { Stage, stage_of }

pub table Standing | title: Str      | tone: Literal {
  safe             | "Safe to phone" | "success"
  unproven         | "Don't phone"   | "warning"
  tainted          | "From a fraud"  | "danger"
  retired          | "Retired"       | "muted"
}

// A document, a request or a contact, and what its trust comes from. Only a request has a stage.
pub data Link { source: Source, label: Text, parent: Source?, stage: Stage? }

pub fn label(register: Register, source: Source) -> Text {
  match source {
    :independent(evidence) => evidence.title
    :request(number) => reference(number)
    :contact(id) => register.contacts[id].details.name
  }
}

// A released request gets its trust from the contact who confirmed it. Any other has none.
fn parent(register: Register, source: Source) -> Source? {
  match source {
    :contact(id) => register.contacts[id].source
    :request(number) if register.requests[number].status is :released(call, _) =>
      :contact(call.contact)
    else => none
  }
}

fn link(register: Register, source: Source) -> Link {
  stage = if source is :request(number) {
    some(stage_of(register.requests[number].status))
  } else {
    none
  }

  Link { source, label: label(register, source), parent: parent(register, source), stage }
}

// From where a contact's trust begins, to the contact.
pub fn chain(register: Register, contact: Int) -> List<Link> {
  var links = List<Link>(), next: Source? = :contact(contact)
  while next is some(source) {
    links.push(link(register, source))
    next = parent(register, source)
  }

  links.reversed()
}

// Every contact, and each document or request that introduced one.
pub fn all_links(register: Register) -> List<Link> {
  var sources = Set<Source>()
  for id, contact in register.contacts {
    sources.add(contact.source)
    sources.add(:contact(id))
  }

  var links = List<Link>()
  for source in sources { links.push(link(register, source)) }
  links
}

// `about` is the request that someone would be phoning about.
pub fn standing(register: Register, contact: Int, about: Int?) -> Standing {
  // The page offers just the contacts that steps.record_call accepts.
  claim (result is :safe) == match about {
    some(request) => can_confirm(register, contact, request)
    none => is_active(register, contact) and is_trusted(register, contact)
  }

  is_safe = match about {
    some(request) => register.may_confirm(contact, request)
    none => register.is_safe_to_phone(contact)
  }

  if is_safe { return :safe }
  if register.basis(contact) is :request(number)
      and register.requests[number].status is :fraudulent {
    return :tainted
  }

  if register.contacts[contact].is_retired { :retired } else { :unproven }
}

// Why a contact may or may not be phoned, about one request or in general.
pub fn explain(register: Register, contact: Int, about: Int?) -> Text {
  if standing(register, contact, about) is :retired {
    return "No longer a contact for this supplier."
  }

  if about is some(request)
      and not register.may_confirm(contact, request)
      and register.came_with(contact, request) {
    return "Traces back to this very request, so can never confirm it."
  }

  basis = register.basis(contact)
  :request(number) = basis else return "Traces back to an independent source."
  outcome: Str = match register.requests[number].status {
    :released(_, _) => "was confirmed by a trusted contact and released"
    :fraudulent => "was fraudulent"
    :closed => "was closed"
    else => "isn't released"
  }

  if basis == origin(register.contacts, contact) {
    "Traces back to {reference(number)}, which {outcome}."
  } else {
    "Relies on a number that first came with {reference(number)}, which {outcome}."
  }
}
