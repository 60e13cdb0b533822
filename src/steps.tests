import ./register { call_to, contact_from, request_by, request_for, stamp }
import ./verdicts

// Contact 0 is in the contract, and Ann has entered request 1.
pub fn one_request() -> Register {
  var register = Register {}
  _ = introduce(edit register, :independent(:contract))
  enter(edit register, 1, request_by("ann"))
  register
}

// Returns the new contact's id.
pub fn introduce(edit register: Register, source: Source) -> Int {
  id = register.contacts.size
  add_contact(edit register, contact_from(source, line: id))
  id
}

pub fn confirm_and_release(edit register: Register, number: Int, contact: Int) {
  record_call(edit register, number, call_to(contact))
  release(edit register, number, stamp("cleo"))
}

test "a request's own contact can't confirm it, however long the chain" {
  var register = one_request()
  var contact = introduce(edit register, :request(1))
  for _ in 0..each(0, 1, 50) { contact = introduce(edit register, :contact(contact)) }
  expect record_call(edit register, 1, call_to(contact)) fails Refusal.own_contact
}

test "two requests can't vouch for each other" {
  var register = one_request()
  enter(edit register, 2, request_by("ann"))
  from_first = introduce(edit register, :request(1))
  from_second = introduce(edit register, :request(2))
  expect record_call(edit register, 1, call_to(from_second)) fails Refusal.untrusted_contact
  expect record_call(edit register, 2, call_to(from_first)) fails Refusal.untrusted_contact
  confirm_and_release(edit register, 1, 0)
  confirm_and_release(edit register, 2, from_first)
}

test "entering, confirming and releasing take three people" {
  var register = one_request()
  expect release(edit register, 1, stamp("cleo")) fails Refusal.not_confirmed
  expect record_call(edit register, 1, call_to(0, by: "ann")) fails Refusal.entered_it
  record_call(edit register, 1, call_to(0, by: "bo"))
  expect release(edit register, 1, stamp("ann")) fails Refusal.entered_it
  expect release(edit register, 1, stamp("bo")) fails Refusal.confirmed_it
  expect register.is_on_hold()
  release(edit register, 1, stamp("cleo"))
  expect not register.is_on_hold()
}

test "a call that fails confirms nothing" {
  var register = one_request()
  record_call(edit register, 1, call_to(0, outcome: each(:mismatch, :no_answer)))
  expect register.requests[1].status is :waiting and register.requests[1].calls.size == 1
}

test "a denial outweighs a confirmation, whichever comes first" {
  var register = one_request()
  record_call(edit register, 1, call_to(0))
  record_call(edit register, 1, call_to(0, outcome: :denied))
  expect record_call(edit register, 1, call_to(0)) fails Refusal.disputed
  expect release(edit register, 1, stamp("cleo")) fails Refusal.not_confirmed
}

test "a request's number can't be entered again under a trusted source" {
  var register = one_request()
  add_contact(edit register, contact_from(:request(1), line: 666))
  laundered = contact_from(each(Source.independent(:contract), Source.contact(0)), line: 666)
  expect add_contact(edit register, laundered) fails Refusal.doubtful_number
}

test "a number can't confirm the request that first gave it, even if a later one is released" {
  var register = one_request()
  add_contact(edit register, contact_from(:request(1), line: 666))
  enter(edit register, 2, request_by("ann"))
  add_contact(edit register, contact_from(:request(2), line: 666))
  confirm_and_release(edit register, 2, 0)
  expect record_call(edit register, 1, call_to(2)) fails Refusal.own_contact
}

// Enters the next request, which gives this line, and returns the contact's id.
pub fn enter_naming(edit register: Register, line: Int) -> Int {
  number = register.requests.size + 1
  enter(edit register, number, request_for("account {number}"))
  add_contact(edit register, contact_from(:request(number), line: line))
  register.contacts.size - 1
}

test "whoever a request's number introduces under a later entry can't confirm that request" {
  var register = one_request()
  add_contact(edit register, contact_from(:request(1), line: 666))
  again = enter_naming(edit register, 666)
  confirm_and_release(edit register, 2, 0)
  friend = introduce(edit register, :contact(again))
  expect record_call(edit register, 1, call_to(friend)) fails Refusal.untrusted_contact
}

test "closing a request and entering it again doesn't let its number confirm it" {
  var register = one_request()
  add_contact(edit register, contact_from(:request(1), line: 666))
  verdicts.give(edit register, 1, :close)
  corrected = enter_naming(edit register, 666)
  again = enter_naming(edit register, 666)
  confirm_and_release(edit register, 3, 0)
  expect record_call(edit register, 2, call_to(again)) fails Refusal.untrusted_contact
  confirm_and_release(edit register, 2, 0)
  expect register.is_safe_to_phone(corrected) and register.is_safe_to_phone(again)
}

test "a request that quotes a trusted number doesn't spoil it" {
  var register = one_request()
  add_contact(edit register, contact_from(:request(1), line: 0))
  add_contact(edit register, contact_from(:contact(0), line: 0))
  expect [0, 1, 2].filter(id => register.is_safe_to_phone(id)) == [0, 2]
  confirm_and_release(edit register, 1, 0)
}

test "a retired contact can't confirm or introduce, but those they introduced can" {
  var register = one_request()
  successor = introduce(edit register, :contact(0))
  retire(edit register, 0)
  expect record_call(edit register, 1, call_to(0)) fails Refusal.retired
  expect introduce(edit register, :contact(0)) fails Refusal.retired
  confirm_and_release(edit register, 1, successor)
}

test "an introducer has to exist" {
  var register = one_request()
  expect introduce(edit register, :contact(each(-1, 1))) fails Refusal.no_contact
  expect introduce(edit register, :request(2)) fails Refusal.no_request
}
