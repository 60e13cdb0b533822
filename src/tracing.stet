// Puts into words where each contact's trust comes from. register.stet decides who is trusted.
import ../share/references { reference }
import ../share/stages { Stage }
import ./contact_specs { can_confirm, is_active, is_trusted }
import ./register { Register, Source, origin }
import ./verdicts

pub table Standing | title: Str      | tone: Literal {
  safe             | "Safe to phone" | "success"
  unproven         | "Don't phone"   | "warning"
  tainted          | "From a fraud"  | "danger"
  retired          | "Retired"       | "muted"
}

// A document, a request or a contact, and what its trust comes from. Only a request has a stage.
pub data Link { source: Source, label: Text, parent: Source?, stage: Stage? }

pub fn label(register: Register, source: Source) -> Text {
  match source {
    :independent(evidence) => evidence.title
    :request(number) => reference(number)
    :contact(id) => register.contacts[id].details.name
  }
}

// A released request gets its trust from the contact who confirmed it. Any other has none.
fn parent(register: Register, source: Source) -> Source? {
  match source {
    :contact(id) => register.contacts[id].source
    :request(number) if register.requests[number].status is :released(call, _) =>
      :contact(call.contact)
    else => none
  }
}

fn link(register: Register, source: Source) -> Link {
  stage: Stage? = if source is :request(number) {
    register.requests[number].status.stage()
  } else {
    none
  }

  Link { source, label: label(register, source), parent: parent(register, source), stage }
}

// From where a contact's trust begins, to the contact.
pub fn chain(register: Register, contact: Int) -> List<Link> {
  var links = List<Link>(), next: Source? = :contact(contact)
  while next is some(source) {
    links.push(link(register, source))
    next = parent(register, source)
  }

  links.reversed()
}

// Every contact, and each document or request that introduced one.
pub fn all_links(register: Register) -> List<Link> {
  var sources = Set<Source>()
  for id, contact in register.contacts {
    sources.add(contact.source)
    sources.add(:contact(id))
  }

  var links = List<Link>()
  for source in sources { links.push(link(register, source)) }
  links
}

// A request that someone would be phoning about. Once it's released, the only call is its denial,
// which can't come from its `dependents`, since they'd have no trust without that release.
pub data Topic { request: Int, dependents: Set<Int> = Set() }

pub fn Topic.new(register: Register, request: Int) -> Topic {
  claim result.request == request
  claim if not register.is_released(request) {
    every id: Int { not result.dependents.has(id) }
  }

  var topic = Topic { request }
  if not register.is_released(request) { return topic }
  var without = copy register
  verdicts.give(edit without, request, :send_back) catch _ { panic("a release can be sent back") }
  for id, basis in without.bases() {
    if not without.stands(basis) { topic.dependents.add(id) }
  }

  topic
}

pub fn standing(register: Register, contact: Int, about: Topic?) -> Standing {
  // The page offers just the contacts that steps.record_call accepts.
  claim (result is :safe) == match about {
    some(it) => can_confirm(register, contact, it.request) and not it.dependents.has(contact)
    none => is_active(register, contact) and is_trusted(register, contact)
  }

  is_safe = match about {
    some(it) => register.may_confirm(contact, it.request) and not it.dependents.has(contact)
    none => register.is_safe_to_phone(contact)
  }

  if is_safe { return :safe }
  if register.basis(contact) is :request(number)
      and register.requests[number].status is :fraudulent {
    return :tainted
  }

  if register.contacts[contact].is_retired { :retired } else { :unproven }
}

// Why a contact may or may not be phoned, about one request or in general.
pub fn explain(register: Register, contact: Int, about: Topic?) -> Text {
  if register.contacts[contact].is_retired and standing(register, contact, about) is :retired {
    return "No longer a contact for this supplier."
  }

  if about is some(topic) {
    may_confirm = register.may_confirm(contact, topic.request)
    if may_confirm and topic.dependents.has(contact) {
      return "Only trusted because of this request, so can't deny it."
    }

    if not may_confirm and register.came_with(contact, topic.request) {
      return "Traces back to this very request, so can never confirm it."
    }
  }

  basis = register.basis(contact)
  :request(number) = basis else return "Traces back to an independent source."
  outcome: Str = match register.requests[number].status {
    :released(_, _) => "was confirmed by a trusted contact and released"
    :fraudulent => "was fraudulent"
    :closed => "was closed"
    else => "isn't released"
  }

  if basis == origin(register.contacts, contact) {
    "Traces back to {reference(number)}, which {outcome}."
  } else {
    "Relies on a number that first came with {reference(number)}, which {outcome}."
  }
}
