// What has been done to a payment run. This is worked out from the run, so it needs no saved
// history.
import ../share/amounts { Money }
import ../share/references { run_reference }
import ./payment_runs { Finding, Run }
import ./register { Stamp }

pub type Deed = loaded(lines: Int) | approved(payments: Int, total: Money) | cancelled(reason: Text)

pub data Step { deed: Deed, stamp: Stamp }

// Oldest first.
pub fn of(run: Run) -> List<Step> {
  var steps: List<Step> = [Step { deed: :loaded(run.line_count), stamp: run.loaded }]
  match run.status {
    :open => {}
    :approved(findings, stamp) => steps.push(approval(findings, stamp))
    :cancelled(findings, it) => {
      if it.approval is some(stamp) { steps.push(approval(findings, stamp)) }
      steps.push(Step { deed: :cancelled(it.reason), stamp: it.stamp })
    }
  }

  steps
}

fn approval(findings: [Finding], stamp: Stamp) -> Step {
  paid = findings.filter_map(it => if it is :pay(transfer) { some(transfer.amount) } else { none })
  Step { deed: :approved(paid.size, paid.sum()), stamp }
}

// This follows a person's name.
pub fn Deed.wording(self, number: Int) -> Text {
  run = run_reference(number)
  match self {
    :loaded(lines) => "loaded {run}, with {lines.with_noun("line")}"
    :approved(payments, total) =>
      "approved {run}: {payments.with_noun("payment")}, for {amounts.printed(total)}"
    :cancelled(_) => "cancelled {run}"
  }
}
