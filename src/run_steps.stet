// What has been done to a payment run. This is worked out from the run, so it needs no saved
// history.
import ../share/amounts { Money }
import ../share/references { run_reference }
import ./payment_runs { Finding, Run, transfers_in }
import ./register { Stamp }

pub type Deed = loaded(lines: Int) | approved(payments: Int, total: Money) | cancelled(reason: Text)

pub data Step { deed: Deed, stamp: Stamp }

// Oldest first.
pub fn of(run: Run) -> List<Step> {
  spec cancellations = if run.stage() is :cancelled { 1 } else { 0 }
  claim result.size == 1 + (if run.approval() is none { 0 } else { 1 }) + cancellations
  claim result.map(step => copy step.stamp) == stamps(run)
  claim result[0] == Step { deed: :loaded(run.line_count), stamp: run.loaded }
  claim if run.approval() is some(stamp) {
    result[1].stamp == stamp and result[1].deed is :approved(_, _)
  }

  claim if run.status is :approved(_, _) {
    result[1].deed is :approved(payments, total)
      and payments == run.transfers().size
      and total == run.transfers().sum(it => it.amount)
  }

  claim if run.status is :cancelled(_, it) {
    result.last() == Step { deed: :cancelled(it.reason), stamp: it.stamp }
  }

  var steps: List<Step> = [Step { deed: :loaded(run.line_count), stamp: run.loaded }]
  match run.status {
    :open => {}
    :approved(findings, stamp) => steps.push(approval(findings, stamp))
    :cancelled(findings, it) => {
      if it.approval is some(stamp) { steps.push(approval(findings, stamp)) }
      steps.push(Step { deed: :cancelled(it.reason), stamp: it.stamp })
    }
  }

  steps
}

fn approval(findings: [Finding], stamp: Stamp) -> Step {
  paid = transfers_in(findings)
  Step { deed: :approved(paid.size, paid.sum(it => it.amount)), stamp }
}

// Where a step comes among those of all runs: a time in milliseconds, its run's number, and its
// position in that run.
pub type Order = (Int, Int, Int)

// A step takes the time of its run's latest so far, so it comes after the one before it even if the
// clock was set back.
pub fn orders(number: Int, run: Run) -> List<Order> {
  claim result.size == stamps(run).size and result[0] == (run.loaded.at.ms(), number, 0)
  claim every i in 1..result.size {
    result[i] == (max(result[i - 1].0, stamps(run)[i].at.ms()), number, i)
  }

  claim every i in 1..result.size { result[i - 1] < result[i] }

  var found = List<Order>(), latest = run.loaded.at.ms()
  for position, stamp in stamps(run) {
    latest = max(latest, stamp.at.ms())
    found.push((latest, number, position))
  }

  found
}

// These are all that an order needs, so indexing a run doesn't add up its payments.
fn stamps(run: Run) -> List<Stamp> {
  var found: List<Stamp> = [run.loaded]
  if run.approval() is some(stamp) { found.push(stamp) }
  if run.status is :cancelled(_, it) { found.push(it.stamp) }
  found
}

// This follows a person's name.
pub fn Deed.wording(self, number: Int) -> Text {
  run = run_reference(number)
  match self {
    :loaded(lines) => "loaded {run}, with {lines.with_noun("line")}"
    :approved(payments, total) =>
      "approved {run}: {payments.with_noun("payment")}, for {amounts.printed(total)}"
    :cancelled(_) => "cancelled {run}"
  }
}
