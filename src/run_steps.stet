// What has been done to a payment run. This is worked out from the run, so it needs no saved
// history.
import ../share/amounts { Money }
import ../share/references { run_reference }
import ./payment_runs { Finding, Run }
import ./register { Stamp }

pub type Deed = loaded(lines: Int) | approved(payments: Int, total: Money) | cancelled(reason: Text)

pub data Step { deed: Deed, stamp: Stamp }

// Oldest first.
pub fn of(run: Run) -> List<Step> {
  var steps: List<Step> = [Step { deed: :loaded(run.line_count), stamp: run.loaded }]
  match run.status {
    :open => {}
    :approved(findings, stamp) => steps.push(approval(findings, stamp))
    :cancelled(findings, it) => {
      if it.approval is some(stamp) { steps.push(approval(findings, stamp)) }
      steps.push(Step { deed: :cancelled(it.reason), stamp: it.stamp })
    }
  }

  steps
}

fn approval(findings: [Finding], stamp: Stamp) -> Step {
  paid = findings.filter_map(it => if it is :pay(transfer) { some(transfer.amount) } else { none })
  Step { deed: :approved(paid.size, paid.sum()), stamp }
}

// Where a step comes among those of all runs: a time in milliseconds, its run's number, and its
// position in that run.
pub type Order = (Int, Int, Int)

// A step takes the time of its run's latest so far, so it comes after the one before it even if the
// clock was set back.
pub fn orders(number: Int, run: Run) -> List<Order> {
  var found = List<Order>(), latest = run.loaded.at.ms()
  for position, step in of(run) {
    latest = max(latest, step.stamp.at.ms())
    found.push((latest, number, position))
  }

  found
}

// This follows a person's name.
pub fn Deed.wording(self, number: Int) -> Text {
  run = run_reference(number)
  match self {
    :loaded(lines) => "loaded {run}, with {lines.with_noun("line")}"
    :approved(payments, total) =>
      "approved {run}: {payments.with_noun("payment")}, for {amounts.printed(total)}"
    :cancelled(_) => "cancelled {run}"
  }
}
