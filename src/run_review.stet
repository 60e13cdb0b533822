// Payment runs, as controllers and auditors read them.
import fields
import server/backend { User }
import ../share/references { run_reference }
import ./access
import ./account
import ./payment_runs { Run }
import ./state { State }

pub data RunRow {
  key number: Int,
  reference: Text,
  line_count: Int,
  loaded_by: Text,
  loaded_at: Moment,
}

pub RunRow is fields.Fields

// Newest first.
export query list(user: User, db: State) -> List<RunRow> {
  access.runs(db, user).all().reversed().map(row => run_row(db, row.key(), row.value()))
}

fn run_row(db: State, number: Int, run: Run) -> RunRow {
  RunRow {
    number,
    reference: run_reference(number),
    line_count: run.line_count,
    loaded_by: account.name_of(db, run.loaded.by),
    loaded_at: run.loaded.at,
  }
}
