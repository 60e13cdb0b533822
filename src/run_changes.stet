// How a payment run may differ from one save to the next, for State.rules.
import ./changes { Actor }
import ./payment_runs { Run, Transfer }
import ./state { State }

pub fn is_in_order(actor: Actor, before: Run?, after: Run?) -> Bool {
  now = after else return false
  was = before else return actor.signed(now.loaded) and now.status is :open
  now.loaded == was.loaded and now.line_count == was.line_count and match (was.status, now.status) {
    (:open, :approved(_, approval)) => actor.signed(approval)
    (:open, :cancelled(_, it)) => actor.signed(it.stamp) and it.approval is none
    (:approved(fixed, approval), :cancelled(kept, it)) =>
      actor.signed(it.stamp) and it.approval == approval and kept == fixed
    else => false
  }
}

pub fn approves_only_payable(db: State, after: Run?) -> Bool {
  some(:approved(findings, _)) = after?.status else return true
  findings.all(finding => if finding is :pay(it) { is_payable(db, it) } else { true })
}

fn is_payable(db: State, transfer: Transfer) -> Bool {
  db.suppliers.get(transfer.supplier_id) is some(supplier)
    and not supplier.register.is_on_hold()
    and supplier.account().number_id == transfer.number_id
}
