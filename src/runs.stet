// What a controller does with a payment run. None of it touches the register or its history.
import calls { Seen }
import json
import server/backend { Tx, User }
import server/private_rows { Private }
import ./access
import ./details { Reason }
import ./history
import ./ledger_files
import ./payment_runs { Finding, Run, Stage }
import ./screening
import ./state { State }

// This returns the run's number.
export mutation load(edit db: State, edit tx: Tx, file: calls.Upload<2_000_000>) -> Int {
  access.permit(tx, :manage_runs)
  ledger = ledger_files.read(file.bytes) catch bad { fail calls.invalid(bad.why) }
  number = db.runs.size() + 1
  db.runs.insert(number, Run { loaded: history.stamp(tx), line_count: ledger.lines.size })
  db.run_files.insert(number, Private("controllers", ledger))
  number
}

// Stands for every line's result, which the page passes back as the controller saw it.
pub data Results { number: Int, digest: Text }

pub fn Results.new(number: Int, findings: List<Finding>) -> Results {
  Results { number, digest: state.digest_of(json.encode(findings)) }
}

export mutation approve(user: User, edit db: State, edit tx: Tx, seen: Seen<Results>) {
  // State.rules checks each approved payment, and this ties it to its line of the file.
  claim if succeeds {
    db.run_file(seen.value.number) is some(file)
      and db.runs.row(seen.value.number)?.status is some(:approved(fixed, _))
      and screening.all_agree(old db, file.lines, fixed)
  }

  access.permit(tx, :manage_runs)
  number = seen.value.number
  var run = access.run(db, user, number)
  findings = screening.findings(db, user, run, access.run_file(db, user, number).lines)
  seen.check_unchanged(Results(number, findings))
  run.approve(findings, history.stamp(tx)) catch refusal { fail calls.invalid(refusal.message) }
  db.runs.put(number, run)
}

// Someone else may have approved a run, and sent it to the bank, since the controller looked.
pub data RunStage { number: Int, stage: Stage }

export mutation cancel(
  user: User,
  edit db: State,
  edit tx: Tx,
  seen: Seen<RunStage>,
  reason: Reason,
) {
  access.permit(tx, :manage_runs)
  number = seen.value.number
  var run = access.run(db, user, number)
  seen.check_unchanged(RunStage { number, stage: run.stage() })
  findings = screening.findings(db, user, run, access.run_file(db, user, number).lines)
  run.cancel(findings, history.stamp(tx), reason) catch refusal {
    fail calls.invalid(refusal.message)
  }

  db.runs.put(number, run)
}
