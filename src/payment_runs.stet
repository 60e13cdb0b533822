// A payment run. Its file is saved apart, since that has whole account numbers.
import json { Json }
import ../share/amounts { Money }
import ./register { Stamp }

// A payment that agrees with the register.
pub data Transfer { supplier_id: Text, number_id: Text, amount: Money }

pub Transfer is Json

// What the register says about one line.
pub type Finding =
  | unreadable
  | fraud(requests: List<Int>)
  | unknown_supplier
  | on_hold(requests: List<Int>)
  | wrong_account(number_id: Text)  // This is the one on record.
  | pay(Transfer)

pub Finding is Json

// The payments among a run's findings, in order. They're borrowed, since a page of Activity adds up
// those of 50 runs.
pub fn transfers_in(findings: [Finding]) -> List<read Transfer> {
  // run_steps.of is checked against `Run.transfers`, and both call this.
  claim result.size == findings.count(it => it is :pay(_))
  claim result.sum(it => it.amount)
    == findings.sum(it => if it is :pay(paid) { paid.amount } else { 0 })

  findings.filter_map(finding => if finding is :pay(transfer) { some(transfer) } else { none })
}

// A run that's decided keeps a finding for each line of its file, in order.
pub type Status = open | approved(List<Finding>, Stamp) | cancelled(List<Finding>, Cancellation)

// `approval` is the one that the run had, if any.
pub data Cancellation { stamp: Stamp, reason: Text, approval: Stamp? }

pub data Run { loaded: Stamp, line_count: Int, status: Status = :open }

pub table Refusal | message: Str {
  approved        | "This run has already been approved."
  cancelled       | "This run has been cancelled."
  nothing_to_pay  | "No line of this run can be paid."
}

pub fn Run.approve(edit self, findings: [Finding], stamp: Stamp) {
  claim succeeds == (old @status is :open and findings.any(it => it is :pay(_)))
  claim if succeeds {
    self == Run { ..old self, status: :approved(findings, stamp) }
  }

  if @status is :approved(_, _) { fail Refusal.approved }
  if @status is :cancelled(_, _) { fail Refusal.cancelled }
  if not findings.any(it => it is :pay(_)) { fail Refusal.nothing_to_pay }
  @status = :approved(findings, stamp)
}

// `findings` are only needed for a run that hasn't fixed its own.
pub fn Run.cancel(edit self, findings: [Finding], stamp: Stamp, reason: Str) {
  claim succeeds == (old @status is not :cancelled(_, _))

  @status = match @status {
    :open => :cancelled(findings, Cancellation { stamp, reason, approval: none })
    :approved(fixed, approval) => :cancelled(fixed, Cancellation { stamp, reason, approval })
    :cancelled(_, _) => fail Refusal.cancelled
  }
}

pub fn Run.approval(self) -> Stamp? {
  match @status {
    :open => none
    :approved(_, approval) => approval
    :cancelled(_, cancellation) => cancellation.approval
  }
}

// The payments that are approved for the bank.
pub fn Run.transfers(self) -> List<read Transfer> {
  :approved(findings, _) = @status else return []
  transfers_in(findings)
}

// A run's status, as the page shows it.
pub table Stage | title: Str     | tone: Literal {
  open          | "Not approved" | "warning"
  approved      | "Approved"     | "success"
  cancelled     | "Cancelled"    | "muted"
}

pub fn Run.stage(self) -> Stage {
  match @status {
    :open => :open
    :approved(_, _) => :approved
    :cancelled(_, _) => :cancelled
  }
}
