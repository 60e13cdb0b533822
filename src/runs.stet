// What a controller does with a payment run. None of it touches the register or its history.
import calls
import server/backend { Tx }
import server/private_rows { Private }
import ./access
import ./history
import ./ledger_files
import ./payment_runs { Run }
import ./state { State }

// This returns the run's number.
export mutation load(edit db: State, edit tx: Tx, file: calls.Upload<2_000_000>) -> Int {
  access.permit(tx, :manage_runs)
  ledger = ledger_files.read(file.bytes) catch bad { fail calls.invalid(bad.why) }
  number = db.runs.size() + 1
  db.runs.insert(number, Run { loaded: history.stamp(tx), line_count: ledger.lines.size })
  db.run_files.insert(number, Private("controllers", ledger))
  number
}
