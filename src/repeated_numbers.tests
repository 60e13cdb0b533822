import ./register { Source, contact_from, stamp }
import ./steps { add_contact, confirm_and_release, one_request }
import ./verdicts

fn entry_by(clerk: Str, source: Source = :independent(:contract)) -> Contact {
  Contact { ..contact_from(source, line: 666), added: stamp(clerk) }
}

// Ann's request 1 is open, and gave the number that `entry_by` lists.
fn given_by_request() -> Register {
  var register = one_request()
  add_contact(edit register, entry_by("ann", :request(1)))
  register
}

type Refuser = neither | only_doubt | only_own_number | both

fn refuser(register: Register, contact: Contact) -> Refuser {
  match (is_doubtful(register, contact), vouches_for_own_number(register, contact)) {
    (false, false) => :neither
    (true, false) => :only_doubt
    (false, true) => :only_own_number
    (true, true) => :both
  }
}

test "an open request's number takes an independent source and another clerk" {
  expect refuser(given_by_request(), entry_by("ann")) is :both
  expect refuser(given_by_request(), entry_by("bo", :contact(0))) is :only_doubt
  expect refuser(given_by_request(), entry_by("bo")) is :neither
}

test "the clerk who brought a number in is still refused once it's trusted" {
  var register = given_by_request()
  if each(true, false) {
    confirm_and_release(edit register, 1, 0)
  } else {
    add_contact(edit register, entry_by("bo"))
  }

  expect refuser(register, entry_by("ann")) is :only_own_number
}

test "a clerk who relisted a number under a trusted contact is refused only while it's untrusted" {
  var register = given_by_request()
  confirm_and_release(edit register, 1, 0)
  add_contact(edit register, entry_by("bo", :contact(0)))
  expect refuser(register, entry_by("bo")) is :neither
  verdicts.give(edit register, 1, :send_back)
  expect refuser(register, entry_by("bo")) is :only_doubt
}
