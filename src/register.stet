// One supplier's contacts and requests, and how trust is traced through them.
import ./contact_specs { can_confirm, first_came_with, is_trusted, is_withdrawn }
import ./details { Arrival, ContactDetails, Name }
import ./soundness { chain_start }
import ../share/phones
import ../share/stages { Stage }

// Who did something, by their user id, and when.
pub data Stamp { by: Text, at: Moment }

// Two accounts have the same `number_id` just if they have the same number.
pub data Account { holder: Name, bank: Name, number_id: Text, ending: Text, country: Text? }

// The places to find a phone number that the sender of a request can't tamper with.
pub table Evidence | title: Str {
  contract         | "Signed contract"
  onboarding       | "Onboarding file"
  public_register  | "Official register"
  in_person        | "Met in person"
}

// What introduced a contact. A contact's id is its place in the list, and an introducer is always
// earlier in it.
pub type Source = independent(Evidence) | request(Int) | contact(Int)

pub data Contact { details: ContactDetails, source: Source, added: Stamp, is_retired: Bool = false }

pub type Outcome = confirmed | mismatch | denied | no_answer
pub data Call { contact: Int, outcome: Outcome, made: Stamp }

pub type Status =
  | waiting
  | reopened(cause: Int)  // It relied on that request, or else that's a fraud with its account.
  | disputed
  | confirmed(Call)
  | released(Call, Stamp)
  | closed
  | fraudulent

pub data Request {
  account: Account,
  arrival: Arrival,
  entered: Stamp,
  calls: List<Call> = [],
  status: Status = :waiting,
}

// Requests are kept by their numbers, which go up as they're entered.
pub data Register { contacts: List<Contact> = [], requests: Map<Int, Request> = Map() }

// Where a chain of introductions begins. A chain with a missing link is `unknown`.
pub type Origin = independent | request(Int) | unknown

pub table Status.is_open(self) -> Bool {
  :waiting or :reopened(_) or :disputed or :confirmed(_) => true
  :released(_, _) or :closed or :fraudulent              => false
}

pub table Status.stage(self) -> Stage {
  :waiting        => :needs_call
  :reopened(_)    => :back_on_hold
  :disputed       => :disputed
  :confirmed(_)   => :needs_release
  :released(_, _) => :released
  :closed         => :closed
  :fraudulent     => :fraudulent
}

pub fn Status.needs_call(self) -> Bool { self is :waiting | :reopened(_) }

pub fn Status.confirmation(self) -> Call? {
  // The rules and the steps both call this and `trusts`, so only their own claims would catch a
  // slip.
  claim (result is not none) == (self is :confirmed(_) | :released(_, _))

  match self {
    :confirmed(call) | :released(call, _) => call
    else => none
  }
}

// Two contacts have the same number just if they have the same line.
pub fn Contact.line(self) -> Text { phones.line_key(@details.phone) }

pub fn Contact.is_on(self, line: Str) -> Bool { @line() == line }

// The ids of the contacts on a line, earliest first.
pub fn Register.entries_on(self, line: Str) -> List<Int> {
  claim every id: Int {
    result.has(id)
      == (@contacts.get(id) is some(it)
        and phones.last_seven_digits(it.details.phone) == line.bytes)
  }

  claim every later in 0..result.size {
    every earlier in 0..later { result[earlier] < result[later] }
  }

  var ids = List<Int>()
  for id, contact in @contacts {
    if contact.is_on(line) { ids.push(id) }
  }

  ids
}

pub fn origin(contacts: [Contact], id: Int) -> Origin {
  claim result == chain_start(contacts, id)

  var current = id
  loop {
    // Everyone on one chain has the same start.
    invariant chain_start(contacts, current) == chain_start(contacts, id)

    contact = contacts.get(current) else return :unknown
    match contact.source {
      :independent(_) => return :independent
      :request(number) => return :request(number)
      :contact(introducer) if 0 <= introducer < current => current = introducer
      :contact(_) => return :unknown
    }
  }
}

pub fn Register.is_released(self, number: Int) -> Bool {
  @requests.get(number) is some(request) and request.status is :released(_, _)
}

// A request that's waiting for its call isn't released, so none of its own contacts is trusted.
pub fn Register.stands(self, basis: Origin) -> Bool {
  match basis {
    :independent => true
    :request(number) => @is_released(number)
    :unknown => false
  }
}

// What each contact's trust hangs on. That's their origin, unless they or one of their introducers
// only repeats a number that isn't trusted. Then it's the request behind that number.
pub fn Register.bases(self) -> List<Origin> {
  claim result.size == @contacts.size
  claim every id, basis in result { @stands(basis) == is_trusted(self, id) }

  var bases = List<Origin>(), by_line = Map<Text, Origin>()
  for id, contact in @contacts {
    invariant bases.size == id
    invariant every done in 0..id { @stands(bases[done]) == is_trusted(self, done) }
    invariant every done in 0..id { @was_closed(bases[done]) == is_withdrawn(self, done) }

    // `by_line` has the basis of one entry of each number, and of a trusted one if there is any.
    invariant every done in 0..id {
      @was_closed(bases[done]) or any key, best in by_line {
        key.bytes == phones.last_seven_digits(@contacts[done].details.phone)
          and if @stands(bases[done]) { @stands(best) }
      }
    }

    invariant every key, best in by_line {
      not @was_closed(best) and any done in 0..id {
        key.bytes == phones.last_seven_digits(@contacts[done].details.phone) and bases[done] == best
      }
    }

    line = contact.line()
    var basis: Origin = match contact.source {
      :independent(_) => :independent
      :request(number) => :request(number)
      :contact(introducer) => bases.get(introducer) else :unknown
    }

    if contact.source is not :independent(_)
        and @stands(basis)
        and by_line.get(line) is some(earlier)
        and not @stands(earlier) {
      basis = earlier
    }

    // A mistaken request is closed and entered again, so its numbers aren't held against anyone.
    if @stands(basis) or not (by_line.has(line) or @was_closed(basis)) { by_line[line] = basis }
    bases.push(basis)
  }

  bases
}

fn Register.was_closed(self, basis: Origin) -> Bool {
  basis is :request(number) and @requests.get(number) is some(request) and request.status is :closed
}

pub fn Register.basis(self, contact: Int) -> Origin { @bases().get(contact) else :unknown }

pub fn Register.trusts(self, contact: Int) -> Bool {
  claim result == is_trusted(self, contact)

  @stands(@basis(contact))
}

pub fn Register.is_safe_to_phone(self, id: Int) -> Bool {
  @contacts.get(id) is some(contact) and not contact.is_retired and @trusts(id)
}

// Whether a contact's phone number first reached the list through this request. It may have been
// entered again since, under a source that's trusted.
pub fn Register.phone_came_with(self, contact: Int, request: Int) -> Bool {
  claim result == first_came_with(@contacts, contact, request)

  listed = @contacts.get(contact) else return false
  line = listed.line()
  first = @contacts.find_where(it => it.is_on(line)) else return false
  origin(@contacts, first) == :request(request)
}

pub fn Register.came_with(self, contact: Int, request: Int) -> Bool {
  origin(@contacts, contact) == :request(request) or @phone_came_with(contact, request)
}

pub fn Register.may_confirm(self, contact: Int, request: Int) -> Bool {
  claim result == can_confirm(self, contact, request)

  // Nothing that a request says can rule out a contact from an independent source.
  claim if @contacts.get(contact) is some(it)
      and it.source is :independent(_)
      and not it.is_retired {
    result
  }

  @is_safe_to_phone(contact)
    and origin(@contacts, contact) != :request(request)
    and (@contacts[contact].source is :independent(_) or not @phone_came_with(contact, request))
}

pub fn Register.has_someone_to_confirm(self, request: Int) -> Bool {
  claim result == any id in 0..@contacts.size { can_confirm(self, id, request) }

  for id in 0..@contacts.size {
    if @may_confirm(id, request) { return true }
  }

  false
}

pub fn Register.safe_contact_count(self) -> Int {
  var count = 0
  for id, basis in @bases() {
    if @stands(basis) and not @contacts[id].is_retired { count += 1 }
  }

  count
}

// The fraudulent request that introduced a contact, if one did.
pub fn Register.fraud_behind(self, contact: Int) -> Int? {
  :request(number) = origin(@contacts, contact) else return none
  if (try @requests.get(number)).status is :fraudulent { number } else { none }
}

pub fn Register.frauds_to(self, number_id: Str) -> List<Int> {
  claim every number: Int {
    result.has(number)
      == (@requests.get(number) is some(it)
        and it.status is :fraudulent
        and it.account.number_id == number_id)
  }

  @requests.keys().filter(number => {
    request = @requests[number]
    request.status is :fraudulent and request.account.number_id == number_id
  })
}

pub fn Register.is_on_hold(self) -> Bool {
  // A supplier is never shown as clear while a controller has yet to decide on one of its requests.
  claim result
    != every _, request in @requests { request.status is :released(_, _) | :closed | :fraudulent }

  @requests.any((_, request) => request.status.is_open())
}

pub fn Register.open_requests(self) -> List<Int> {
  @requests.keys().filter(number => @requests[number].status.is_open())
}

// The newest released change, so releasing an old one again can't undo a later one.
pub fn Register.change_in_force(self) -> Int? {
  claim if result is some(number) {
    @requests.get(number) is some(it) and it.status is :released(_, _)
  }

  claim every number, request in @requests {
    if request.status is :released(_, _) { result is some(newest) and newest >= number }
  }

  @requests.keys().filter(number => @is_released(number)).max()
}
