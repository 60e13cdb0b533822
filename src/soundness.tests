import random
import ./register { call_to, request_for, stamp }
import ./steps { enter, introduce, one_request, record_call, release }
import ./verdicts { Verdict }

// A plain model, which shares no code with the register: every request that a contact's trust
// passes through on its way back to an independent source.
fn requests_behind(register: Register, contact: Int) -> List<Int> {
  match register.contacts[contact].source {
    :independent(_) => []
    :contact(introducer) => requests_behind(register, introducer)
    :request(number) => [number] + requests_behind_change(register, number)
  }
}

fn requests_behind_change(register: Register, number: Int) -> List<Int> {
  match register.requests[number].status {
    :confirmed(call) | :released(call, _) => requests_behind(register, call.contact)
    else => []
  }
}

fn give_and_compare(edit register: Register, number: Int, verdict: Verdict) {
  before = copy register
  verdicts.give(edit register, number, verdict)
  account = before.requests[number].account
  fallen = before.requests.keys().filter(it => {
    it == number or (verdict is :fraud and before.requests[it].account == account)
  })

  held = before.requests.keys().filter(it => {
    it != number
      and before.requests[it].status is :confirmed(_) | :released(_, _)
      and (fallen.has(it) or requests_behind_change(before, it).any(source => fallen.has(source)))
  })

  expect verdicts.reopened(before, register) == held
}

// Recent contacts are favored, so that long chains form.
fn take_random_step(edit register: Register, edit rng: random.Rng) {
  number = 1 + rng.below(register.requests.size)
  contact = max(0, register.contacts.size - 1 - rng.below(6))
  match rng.below(30) {
    0..=1 => enter(edit register, register.requests.size + 1, request_for("account {rng.below(8)}"))
    2..=4 => _ = introduce(edit register, :request(number))
    5..=6 => _ = introduce(edit register, :contact(contact))
    7 => record_call(edit register, number, call_to(0))
    8..=18 => record_call(edit register, number, call_to(contact))
    19..=28 => release(edit register, number, stamp("cleo"))
    else => give_and_compare(edit register, number, Verdict.all[rng.below(3)])
  }
}

test "in a long history, each verdict reopens what a plain model says it should" {
  var register = one_request(), rng = random.new(each(0..30))
  for _ in 0..300 {
    take_random_step(edit register, edit rng) catch steps.Refusal(_) {}
    expect is_sound(register)
  }
}
