// A controller's verdicts against a request, and what they do to the changes that relied on it.
import ./register { Register, Status }
import ./steps { Refusal }

pub table Verdict | status: Status {
  send_back       | :waiting
  close           | :closed
  fraud           | :fraudulent
}

pub table refusal(verdict: Verdict, status: Status) -> Refusal? {
  _          | :fraudulent              => :already_fraudulent
  :fraud     | _                        => none
  _          | :closed                  => :not_open
  :close     | :released(_, _)          => :not_open
  :send_back | :waiting or :reopened(_) => :already_waiting
  _          | _                        => none
}

// Each change that goes back on hold takes the trust of its own contacts with it, so this goes on
// until every confirmation that's left has a trusted contact.
pub fn give(edit register: Register, number: Int, verdict: Verdict) {
  request = register.requests.get(number) else fail Refusal.no_request
  if refusal(verdict, request.status) is some(reason) { fail reason }
  register.requests[number].status = verdict.status
  while first_unsupported(register) is some(next) {
    register.requests[next].status = :reopened(number)
  }
}

fn first_unsupported(register: Register) -> Int? {
  for number, request in register.requests {
    if request.status.confirmation() is some(call) and not register.trusts(call.contact) {
      return number
    }
  }

  none
}

// The changes that have gone back on hold between two versions of a register.
pub fn reopened(before: Register, after: Register) -> List<Int> {
  after.requests.keys().filter(number => {
    after.requests.get(number)?.status is some(:reopened(_))
      and before.requests.get(number)?.status is not some(:reopened(_))
  })
}
