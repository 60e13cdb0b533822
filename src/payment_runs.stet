// A payment run. Its file is saved apart, since that has whole account numbers.
import ../share/amounts { Money }
import ./register { Stamp }

// A payment that agrees with the register.
pub data Transfer { supplier_id: Text, number_id: Text, amount: Money }

// What the register says about one line.
pub type Finding =
  | unreadable
  | fraud(requests: List<Int>)
  | unknown_supplier
  | on_hold(requests: List<Int>)
  | wrong_account(number_id: Text)  // This is the one on record.
  | pay(Transfer)

pub data Run { loaded: Stamp, line_count: Int }
