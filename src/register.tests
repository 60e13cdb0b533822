import time

pub fn stamp(by: Str) -> Stamp { Stamp { by, at: Moment.epoch() } }

// Each `line` gives a different phone number.
pub fn contact_from(source: Source, line: Int = 0) -> Contact {
  details = ContactDetails {
    name: "Dana",
    job_title: "",
    phone: "020 7946 {line.zero_pad(4)}",
    note: "Page 4",
  }

  Contact { details, source, added: stamp("ann") }
}

pub fn request_by(clerk: Str, status: Status = :waiting) -> Request {
  received = time.date(Moment.epoch())
  Request {
    account: Account {
      holder: "Acme",
      bank: "Westbank",
      number_id: "n",
      ending: "1234",
      country: none,
    },
    arrival: Arrival { channel: :email, sender: "Mal", received, is_urgent: false, note: "" },
    entered: stamp(clerk),
    calls: if status.confirmation() is some(call) { [call] } else { [] },
    status,
  }
}

pub fn request_for(number_id: Str) -> Request {
  var request = request_by("ann")
  request.account.number_id = number_id
  request
}

pub fn call_to(contact: Int, by: Str = "bo", outcome: Outcome = :confirmed) -> Call {
  Call { contact, outcome, made: stamp(by) }
}

fn with_statuses(statuses: [Status]) -> Register {
  var register = Register {}
  for i, status in statuses { register.requests[i + 1] = request_by("ann", status) }
  register
}

fn released() -> Status { :released(call_to(0), stamp("cleo")) }

test "a chain of introductions is followed to where it begins" {
  sources: List<Source> = [
    :independent(:contract), :request(7), :contact(1), :contact(0), :contact(2),
  ]
  contacts = sources.map(source => contact_from(source))
  expect origin(contacts, each(0, 3)) == :independent
  expect origin(contacts, each(1, 2, 4)) == :request(7)
}

test "a chain that loops or has a missing link isn't trusted" {
  sources: List<Source> = [:contact(1), :contact(0), :contact(2), :contact(-1), :request(9)]
  register = Register { contacts: sources.map(source => contact_from(source)) }
  expect not register.trusts(each(-1..7))
}

test "a request's contacts are trusted only while it's released" {
  var register = with_statuses([
    released(), :waiting, :reopened(1), :disputed, :confirmed(call_to(0)), :closed, :fraudulent,
  ])
  for number in 1..=7 { register.contacts.push(contact_from(:request(number))) }
  expect register.trusts(0) and not register.trusts(each(1..7))
}

test "one open request puts a supplier on hold" {
  open = each(Status.waiting, Status.reopened(1), Status.disputed, Status.confirmed(call_to(0)))
  expect with_statuses([open, released()]).is_on_hold()
  expect not with_statuses([released(), :closed, :fraudulent]).is_on_hold()
  expect not Register {}.is_on_hold()
}

test "the newest released change is in force" {
  expect with_statuses([released(), released(), :fraudulent, :waiting]).change_in_force() == 2
  expect with_statuses([:confirmed(call_to(0))]).change_in_force() is none
}
