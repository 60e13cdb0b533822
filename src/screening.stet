// Comparing a run's lines with the register.
import unicode
import server/backend { User }
import ../share/account_numbers
import ./access
import ./bank_accounts
import ./history
import ./ledger_files { Line }
import ./payment_runs { Finding, Run, Transfer }
import ./state { State, Supplier }

// A run's findings follow the register until it's decided.
pub fn findings(db: State, user: User, run: Run, lines: [Line]) -> List<Finding> {
  claim if run.status is :open { all_agree(db, lines, result) }

  match run.status {
    :open => lines.map(line => finding(db, user, line))
    :approved(fixed, _) | :cancelled(fixed, _) => fixed
  }
}

pub fn finding(db: State, user: User, line: Line) -> Finding {
  claim if result is :pay(transfer) { agrees(db, line, transfer) }

  // Money goes to a fraud's account only if a controller has released it since the verdict.
  claim every fraud: Int {
    if result is :pay(transfer) and db.is_fraud_to(fraud, transfer.number_id) {
      is_released_since(db, transfer, fraud)
    }
  }

  // An honest payment isn't stopped.
  claim every transfer: Transfer {
    if agrees(db, line, transfer)
        and every fraud: Int { not db.is_fraud_to(fraud, transfer.number_id) } {
      result == :pay(transfer)
    }
  }

  :payment(payment) = line.content else return :unreadable

  // An earlier release may have read the file, and accepted impossible check digits.
  if not account_numbers.is_valid(payment.account) { return :unreadable }
  number_id = bank_accounts.find_number(db, payment.account)
  payee = access.supplier_numbered(db, user, payment.vendor_number)
  if number_id is some(id) {
    frauds = access.frauds_to(db, user, id)
    prove if not frauds.is_empty() { db.is_fraud_to(frauds[0], id) }
    if not frauds.is_empty() and not (payee is some(it) and was_cleared(db, user, it, id, frauds)) {
      return :fraud(frauds)
    }
  }

  supplier = payee else return :unknown_supplier
  if supplier.register.is_on_hold() { return :on_hold(supplier.register.open_requests()) }
  on_record = supplier.account().number_id
  if number_id != on_record { return :wrong_account(on_record) }
  :pay(Transfer { supplier_id: supplier.id, number_id: on_record, amount: payment.amount })
}

// What would stop an approved payment today, if anything. `fixed` is the line's finding when its
// run was approved.
pub fn now_stopped(db: State, user: User, line: Line, fixed: Finding) -> Finding? {
  if fixed is not :pay(_) { return none }
  today = finding(db, user, line)
  if today is :pay(_) { none } else { today }
}

// Whether a supplier has this account on record by a change that was released after all of these
// frauds were marked. The history's ids give the order, since times can tie or go backward.
fn was_cleared(db: State, user: User, supplier: Supplier, number_id: Str, frauds: [Int]) -> Bool {
  change = supplier.register.change_in_force() else return false
  supplier.register.requests[change].account.number_id == number_id
    and access.last_decision(db, user, change, :release) is some(release)
    and frauds.all(
      it => access.last_decision(db, user, it, :fraud) is some(mark) and mark < release
    )
}

// ## For proofs

// The line's supplier isn't on hold, and its account is valid and is the one on record.
pub spec fn agrees(db: State, line: Line, transfer: Transfer) -> Bool {
  line.content is :payment(payment)
    and account_numbers.is_valid(payment.account)
    and db.suppliers.row(transfer.supplier_id) is some(supplier)
    and unicode.name_key(supplier.profile.vendor_number) == unicode.name_key(payment.vendor_number)
    and not supplier.register.is_on_hold()
    and supplier.account().number_id == transfer.number_id
    and bank_accounts.has_number(db, transfer.number_id, payment.account)
    and transfer.amount == payment.amount
}

pub spec fn all_agree(db: State, lines: [Line], found: [Finding]) -> Bool {
  found.size == lines.size and every at, it in found {
    if it is :pay(transfer) { agrees(db, lines[at], transfer) }
  }
}

spec fn is_released_since(db: State, transfer: Transfer, fraud: Int) -> Bool {
  any change: Int, release: (Text, Text), mark: (Text, Text) {
    db.request_at(transfer.supplier_id, change) is some(it)
      and it.status is :released(_, _)
      and it.account.number_id == transfer.number_id
      and history.tells(db, release, :release, change)
      and history.tells(db, mark, :fraud, fraud)
      and mark.1 < release.1
  }
}
