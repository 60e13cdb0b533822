// The approved payments to an account, which the bank is asked to recall after a fraud.
import fields
import server/backend { User }
import ../share/amounts { Money }
import ../share/references { run_reference }
import ./access
import ./payment_runs { transfers_in }
import ./roles { Role }
import ./state { State }

pub data PaidRow {
  key id: Int,
  run: Int,
  reference: Text,
  approved_at: Moment,
  supplier: Text,
  amount: Money,
}

pub PaidRow is fields.Fields

pub data Recall { payments: List<PaidRow>, total: Money }

// This is none for someone who may not see runs.
pub fn of_account(db: State, user: User, number_id: Str) -> Recall? {
  claim if user.role != Role.controller.rank and user.role != Role.auditor.rank {
    succeeds and result is none
  }

  runs = access.runs(db, user) catch _ { return none }
  var payments = List<PaidRow>()
  for row in runs.all_with_key(it => it.paid_account, number_id) {
    :approved(findings, approval) = row.value().status else continue
    for transfer in transfers_in(findings) {
      if transfer.number_id != number_id { continue }
      payments.push(PaidRow {
        id: payments.size,
        run: row.key(),
        reference: run_reference(row.key()),
        approved_at: approval.at,
        supplier: access.supplier(db, user, transfer.supplier_id).profile.name,
        amount: transfer.amount,
      })
    }
  }

  total = payments.sum(it => it.amount)
  Recall { payments, total }
}
