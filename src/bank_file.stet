// The file of a run's approved payments. The bank reads it, so no cell is guarded against formulas.
import calls { CallError }
import error
import server/backend { Request, User }
import server/http
import ../share/references { run_reference }
import ./access
import ./ledger_files { LedgerFile, Line }
import ./payment_runs { Finding, Transfer }
import ./roles { Role }
import ./screening
import ./state { State, database }

pub fn download(user: User, request: Request, number: Int) -> http.Response {
  database.read(request, db => {
    file = approved_file(db, user, number) catch CallError(refusal) { fail for_route(refusal) }
    http.bytes(200, "text/csv", file.bytes())
      .as_attachment("{run_reference(number)}.csv")
      .header("cache-control", "private, no-store")
  })
}

// A route can't fail as an export does.
fn for_route(refusal: CallError) -> error.Error {
  if refusal.kind is :not_found { return error.not_found("There's no such payment run.") }
  error.forbidden("Only a controller can download a payment run.")
}

fn approved_file(db: State, user: User, number: Int) -> LedgerFile {
  claim if succeeds { user.role == Role.controller.rank }
  claim if succeeds {
    every line in result.lines {
      any transfer: Transfer { screening.agrees(db, line, transfer) }
    }
  }

  claim if succeeds {
    db.run_file(number) is some(loaded)
      and db.runs.row(number)?.status is some(:approved(fixed, _))
      and result.header == loaded.header
      and result.lines == approved_lines(loaded.lines, fixed, loaded.lines.size)
  }

  access.permit_reading(user, :manage_runs)
  run = access.run(db, user, number)
  :approved(findings, _) = run.status else fail error.conflict("This run isn't approved.")
  file = access.run_file(db, user, number)
  var lines = List<Line>()
  for at, line in file.lines {
    invariant lines == approved_lines(file.lines, findings, at)

    if screening.now_stopped(db, user, line, findings[at]) is not none {
      fail error.conflict("The payment on line {line.number} would now be stopped.")
    }

    if findings[at] is :pay(_) { lines.push(line) }
  }

  LedgerFile { ..file, lines }
}

// Those that were approved, among the first `count` lines.
spec fn approved_lines(lines: [Line], findings: [Finding], count: Int) -> [Line] {
  if count <= 0 { return [] }
  earlier = approved_lines(lines, findings, count - 1)
  if findings.get(count - 1) is some(:pay(_)) and lines.get(count - 1) is some(line) {
    earlier + [line]
  } else {
    earlier
  }
}
