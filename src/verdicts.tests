import ./register { call_to, contact_from, request_for, stamp }
import ./steps {
  confirm_and_release, enter, enter_naming, introduce, one_request, record_call, release,
}

// Request 2 relies on 1 through two contacts, and 3 and 4 rely on 2. Request 5 stands by itself.
// All are released except 4, which is only confirmed.
fn family() -> Register {
  var register = one_request()
  for number in 2..=5 {
    enter(edit register, number, request_for("account {number}"))
  }

  confirm_and_release(edit register, 1, 0)
  from_first = introduce(edit register, :request(1))
  colleague = introduce(edit register, :contact(from_first))
  confirm_and_release(edit register, 2, colleague)
  from_second = introduce(edit register, :request(2))
  confirm_and_release(edit register, 3, from_second)
  record_call(edit register, 4, call_to(from_second))
  confirm_and_release(edit register, 5, 0)
  register
}

test "fraud puts back on hold just the changes that relied on it, however remotely" {
  cases: List<(Int, List<Int>)> = [(1, [2, 3, 4]), (2, [3, 4]), (3, []), (5, [])]
  for (fraudulent, expected) in cases {
    var register = family()
    give(edit register, fraudulent, :fraud)
    expect reopened(family(), register) == expected
  }
}

test "fraud puts a change back on hold even if its contact had been listed a second time" {
  var register = one_request()
  steps.add_contact(edit register, contact_from(:request(1), line: 666))
  confirm_and_release(edit register, 1, 0)
  again = enter_naming(edit register, 666)
  confirm_and_release(edit register, 2, 0)
  enter(edit register, 3, request_for("account 3"))
  confirm_and_release(edit register, 3, again)
  give(edit register, 1, :fraud)
  expect register.is_released(2) and register.requests[3].status == :reopened(1)
  expect not register.is_safe_to_phone(again)
}

test "sending a released change back reopens what relied on it" {
  var register = family()
  give(edit register, 2, :send_back)
  expect register.requests[2].status is :waiting and reopened(family(), register) == [3, 4]
}

test "a reopened change needs a new call, to someone who is still trusted" {
  var register = family()
  give(edit register, 1, :fraud)
  expect release(edit register, 4, stamp("cleo")) fails Refusal.not_confirmed
  expect record_call(edit register, 2, call_to(each(1, 2))) fails Refusal.untrusted_contact
  confirm_and_release(edit register, 2, 0)
  expect register.requests[3].status == :reopened(1)
  confirm_and_release(edit register, 3, 3)
}

test "fraud is final, and can be found after a request was closed" {
  var register = one_request()
  give(edit register, 1, :close)
  expect not register.is_on_hold()
  give(edit register, 1, :fraud)
  expect give(edit register, 1, each(:send_back, :close, :fraud)) fails Refusal.already_fraudulent
  expect record_call(edit register, 1, call_to(0)) fails Refusal.not_open
}
