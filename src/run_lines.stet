// A run's lines and their results, as the page shows them.
import fields
import server/backend { User }
import ../share/account_numbers
import ../share/amounts { Money }
import ./access
import ./ledger_files { Flaw, Line }
import ./payment_runs { Finding }
import ./state { State }

pub table Result   | title: Str         | tone: Literal {
  unreadable       | "Unreadable"       | "muted"
  fraud            | "Fraud's account"  | "danger"
  unknown_supplier | "Unknown supplier" | "warning"
  on_hold          | "On hold"          | "warning"
  wrong_account    | "Wrong account"    | "danger"
  pay              | "Pay"              | "success"
}

table result_of(finding: Finding) -> Result {
  :unreadable       => :unreadable
  :fraud(_)         => :fraud
  :unknown_supplier => :unknown_supplier
  :on_hold(_)       => :on_hold
  :wrong_account(_) => :wrong_account
  :pay(_)           => :pay
}

pub data LineRow {
  key number: Int,
  result: Result,
  vendor_number: Text = "",
  supplier: Text = "",
  account: Text = "",
  amount: Money? = none,
  why: Text = "",
  requests: List<Int> = [],  // These end the sentence in `why`.
}

pub LineRow is fields.Fields

pub fn row(db: State, user: User, line: Line, finding: Finding) -> LineRow {
  (number, result) = (line.number, result_of(finding))
  payment = match line.content {
    :payment(it) => it
    // Its flaw was found when the file was read, so it has no payment to show.
    :unreadable(flaw) => return LineRow {
      number,
      result,
      why: "{flaw.explanation}\nIt reads: {line.row.trim()}",
    }
  }

  shown = LineRow {
    number,
    result,
    vendor_number: payment.vendor_number,
    supplier: access.supplier_numbered(db, user, payment.vendor_number)?.profile.name else "",
    account: account_numbers.printed(payment.account),
    amount: payment.amount,
  }

  match finding {
    :fraud(requests) => LineRow { ..shown, why: "It was asked for by", requests }
    :on_hold(requests) => LineRow { ..shown, why: "It's waiting on", requests }
    :wrong_account(number_id) => {
      on_record = access.whole_number(db, user, number_id) else panic("they may read runs")
      LineRow { ..shown, why: "The one on record is {account_numbers.printed(on_record)}" }
    }
    // It may have been added since these results were fixed.
    :unknown_supplier => LineRow {
      ..shown,
      supplier: "",
      why: "No supplier was found with this vendor number.",
    }
    // An earlier release read this as a payment, though its IBAN has impossible check digits.
    :unreadable => LineRow { ..shown, why: Flaw.account.explanation }
    :pay(_) => shown
  }
}

pub data Total { result: Result, count: Int, amount: Money? }

pub fn total_of(rows: [LineRow], result: Result) -> Total {
  amounts = rows.filter_map(it => if it.result == result { it.amount } else { none })
  Total {
    result,
    count: rows.count(it => it.result == result),
    amount: if result is :unreadable { none } else { amounts.sum() },
  }
}
