// Payment runs, as controllers and auditors read them.
import fields
import server/backend { User }
import ../share/amounts { Money }
import ../share/references { run_reference }
import ./access
import ./account
import ./ledger_files { Line }
import ./payment_runs { Run, Stage }
import ./review { Signature, signature }
import ./run_lines { LineRow, Result, Total }
import ./runs { Results }
import ./screening
import ./state { State }

pub data RunRow {
  key number: Int,
  reference: Text,
  stage: Stage,
  line_count: Int,
  approved: Money?,
  loaded_by: Text,
  loaded_at: Moment,
}

pub RunRow is fields.Fields

// Newest first.
export query list(user: User, db: State) -> List<RunRow> {
  access.runs(db, user).all().reversed().map(row => run_row(db, row.key(), row.value()))
}

fn run_row(db: State, number: Int, run: Run) -> RunRow {
  RunRow {
    number,
    reference: run_reference(number),
    stage: run.stage(),
    line_count: run.line_count,
    approved: if run.stage() is :approved { run.transfers().sum(it => it.amount) } else { none },
    loaded_by: account.name_of(db, run.loaded.by),
    loaded_at: run.loaded.at,
  }
}

pub data Cancelled { signature: Signature, reason: Text }

pub data RunPage {
  results: Results,
  stage: Stage,
  loaded: Signature,
  approved: Signature?,
  cancelled: Cancelled?,
  totals: List<Total>,
  stopped: List<LineRow>,
  to_pay: List<LineRow>,
  now_stopped: List<LineRow>,  // Approved payments, with the results that they'd get today.
}

export query one(user: User, db: State, number: Int) -> RunPage {
  run = access.run(db, user, number)
  lines = access.run_file(db, user, number).lines
  findings = screening.findings(db, user, run, lines)
  rows = List.filled_by(lines.size, at => run_lines.row(db, user, lines[at], findings[at]))
  RunPage {
    results: Results(number, findings),
    stage: run.stage(),
    loaded: signature(db, run.loaded),
    approved: run.approval().map(stamp => signature(db, stamp)),
    cancelled: if run.status is :cancelled(_, it) {
      Cancelled { signature: signature(db, it.stamp), reason: it.reason }
    } else {
      none
    },
    totals: Result.all.map(result => run_lines.total_of(rows, result)),
    stopped: rows.filter(it => it.result is not :pay),
    to_pay: rows.filter(it => it.result is :pay),
    now_stopped: rows_now_stopped(db, user, run, lines),
  }
}

fn rows_now_stopped(db: State, user: User, run: Run, lines: [Line]) -> List<LineRow> {
  :approved(fixed, _) = run.status else return []
  var rows = List<LineRow>()
  for at, line in lines {
    today = screening.now_stopped(db, user, line, fixed[at]) else continue
    rows.push(run_lines.row(db, user, line, today))
  }

  rows
}
