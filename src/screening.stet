// Comparing a run's lines with the register.
import server/backend { User }
import ./access
import ./bank_accounts
import ./ledger_files { Line }
import ./payment_runs { Finding, Run, Transfer }
import ./state { State, Supplier }

// A run's findings follow the register until it's decided.
pub fn findings(db: State, user: User, run: Run, lines: [Line]) -> List<Finding> {
  match run.status {
    :open => lines.map(line => finding(db, user, line))
    :approved(fixed, _) | :cancelled(fixed, _) => fixed
  }
}

pub fn finding(db: State, user: User, line: Line) -> Finding {
  :payment(payment) = line.content else return :unreadable
  number_id = bank_accounts.find_number(db, payment.account)
  payee = access.supplier_numbered(db, user, payment.vendor_number)
  if number_id is some(id) {
    frauds = access.frauds_to(db, user, id)
    if not frauds.is_empty() and not (payee is some(it) and was_cleared(db, user, it, id, frauds)) {
      return :fraud(frauds)
    }
  }

  supplier = payee else return :unknown_supplier
  if supplier.register.is_on_hold() { return :on_hold(supplier.register.open_requests()) }
  on_record = supplier.account().number_id
  if number_id != on_record { return :wrong_account(on_record) }
  :pay(Transfer { supplier_id: supplier.id, number_id: on_record, amount: payment.amount })
}

// Whether a supplier has this account on record by a change that was released after all of these
// frauds were marked. The history's ids give the order, since times can tie or go backward.
fn was_cleared(db: State, user: User, supplier: Supplier, number_id: Str, frauds: [Int]) -> Bool {
  change = supplier.register.change_in_force() else return false
  supplier.register.requests[change].account.number_id == number_id
    and access.last_decision(db, user, change, :release) is some(release)
    and frauds.all(
      it => access.last_decision(db, user, it, :fraud) is some(mark) and mark < release
    )
}
