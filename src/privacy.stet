// Proves that no saved account number, and nothing in a payment run, makes a difference to what a
// clerk or an admin reads. Nothing calls this code. Add a case for each new query.
import server/backend { User }
import server/private_rows { Private }
import server/store
import ./account
import ./activity
import ./directory
import ./ledger_files { LedgerFile }
import ./queue
import ./requests
import ./review
import ./roles { Role }
import ./run_review
import ./state { Runs, State }
import ./suppliers

pub type Query =
  | suppliers
  | supplier(id: Text)
  | contacts(id: Text)
  | requests
  | request(number: Int)
  | queue
  | activity(cursor: Text?)
  | supplier_activity(id: Text)
  | request_activity(number: Int)
  | runs
  | run(number: Int)
  | me

pub fn hidden_number_changes_no_reply(
  edit db: State,
  user: User,
  query: Query,
  number_id: Text,
  other_number: Text,
) -> ProofOnly<Bool> fails nothing {
  claim result

  if user.role == Role.controller.rank or user.role == Role.auditor.rank { return proof_only(true) }
  before = copy db
  db.numbers.put(number_id, Private("controllers", other_number))
  replies_agree(before, db, user, query)
}

pub fn runs_change_no_reply(
  edit db: State,
  user: User,
  query: Query,
  take other_runs: Runs,
  take other_files: store.Table<Int, Private<LedgerFile>>,
) -> ProofOnly<Bool> fails nothing {
  claim result

  if user.role == Role.controller.rank or user.role == Role.auditor.rank { return proof_only(true) }
  before = copy db
  db.runs = other_runs
  db.run_files = other_files
  replies_agree(before, db, user, query)
}

fn replies_agree(before: State, db: State, user: User, query: Query) -> ProofOnly<Bool> {
  match query {
    :suppliers => agree(before, db, it => suppliers.list(user, it))
    :supplier(id) => agree(before, db, it => suppliers.one(user, it, id))
    :contacts(id) => agree(before, db, it => directory.of_supplier(user, it, id))
    :requests => agree(before, db, it => requests.list(user, it))
    :request(number) => agree(before, db, it => review.of_request(user, it, number))
    :queue => agree(before, db, it => queue.open(user, it))
    :activity(cursor) => agree(before, db, it => activity.all(user, it, cursor))
    :supplier_activity(id) => agree(before, db, it => activity.of_supplier(user, it, id))
    :request_activity(number) => agree(before, db, it => activity.of_request(user, it, number))
    :runs => agree(before, db, it => run_review.list(user, it))
    :run(number) => agree(before, db, it => run_review.one(user, it, number))
    :me => agree(before, db, it => account.me(user, it))
  }
}

// A refusal could give a number away too, so those are compared as well.
type Outcome<T, E> = replied(T) | refused(E)

fn outcome<T, E>(ask: fn() -> T fails E) -> Outcome<T, E> {
  :replied(ask() catch failure { return :refused(failure) })
}

fn agree<T, E>(one: State, other: State, ask: fn(State) -> T fails E) -> ProofOnly<Bool> {
  (first, second) = (outcome(() => ask(one)), outcome(() => ask(other)))
  proof_only(identical(first, second))
}
