// Who may see and do what. Queries and mutations get their rows from these functions, and don't
// test the user's role themselves.
import calls
import unicode
import server/backend { User }
import server/private_rows
import ./roles { Role }
import ./state { EventKind, Logged, Runs, State, Supplier }
import ./history
import ./ledger_files { LedgerFile }
import ./payment_runs { Run }
import ./run_steps { Order, Step }

pub table Action | refusal: Str {
  enter          | "Only a clerk can enter suppliers, contacts and requests."
  call           | "Only a clerk can record a confirming call."
  decide         | "Only a controller can decide on a change."
  retire         | "Only a clerk or a controller can retire a contact."
  comment        | "Only a clerk or a controller can write a note."
  read_runs      | "Only a controller or an auditor can see payment runs."
  manage_runs    | "Only a controller can load, approve, cancel or download a payment run."
}

pub table may(role: Role, action: Action) -> Bool {
  :clerk                  | :enter or :call         => true
  :controller             | :decide or :manage_runs => true
  :controller or :auditor | :read_runs              => true
  :clerk or :controller   | :retire or :comment     => true
  _                       | _                       => false
}

// A rank that no role has may do nothing.
fn rank_may(rank: Int, action: Action) -> Bool {
  role = roles.with_rank(rank)
  role.rank == rank and may(role, action)
}

expect not rank_may(each(-1, 3, 9), :enter)

pub fn allowed(user: User) -> List<Action> {
  Action.all.filter(action => rank_may(user.role, action))
}

pub fn permit(tx: backend.Tx, action: Action) {
  if not rank_may(tx.role, action) { fail calls.forbidden(action.refusal) }
}

pub fn permit_reading(user: User, action: Action) {
  if not rank_may(user.role, action) { fail calls.forbidden(action.refusal) }
}

// Everyone who has been invited may read the register.
pub fn all_suppliers(db: State, _user: User) -> List<Supplier> { db.suppliers.all().values() }

pub fn supplier_count(db: State, _user: User) -> Int { db.suppliers.size() }

pub fn suppliers_on_hold(db: State) -> List<Supplier> {
  db.suppliers.all_by(it => it.on_hold).values()
}

pub fn suppliers_with_account(db: State, _user: User, number_id: Str) -> List<Supplier> {
  claim every found in result { identical(db.suppliers.row(found.id), some(found)) }
  claim every id: Text, number: Int {
    if db.request_at(id, number)?.account.number_id == number_id {
      any found in result { found.id == id }
    }
  }

  rows = db.suppliers.all_with_key(it => it.account, number_id).to_list()
  if rows.any(((id, found)) => found.id != id) { panic("a supplier is saved under its own id") }
  rows.map(((_, found)) => copy found)
}

// The fraudulent requests that asked for an account, for any supplier.
pub fn frauds_to(db: State, _user: User, number_id: Str) -> List<Int> {
  claim every number: Int { result.has(number) == db.is_fraud_to(number, number_id) }

  var frauds = List<Int>()
  for row in db.suppliers.all_with_key(it => it.fraud_account, number_id) {
    invariant every number in frauds { db.is_fraud_to(number, number_id) }
    invariant every id: Text, number: Int {
      if db.request_at(id, number) is some(it)
          and it.status is :fraudulent
          and it.account.number_id == number_id {
        frauds.has(number) or _rest.rows_left().has(id)
      }
    }

    frauds += row.value().register.frauds_to(number_id)
  }

  frauds.sorted()
}

pub fn suppliers_defrauded_from(db: State, _user: User, line_key: Str) -> List<Supplier> {
  db.suppliers.all_with_key(it => it.fraud_phone, line_key).values()
}

pub fn supplier(db: State, _user: User, id: Str) -> Supplier {
  found = db.suppliers.get(id) else fail calls.not_found("There's no such supplier.")
  if found.id != id { panic("a supplier is saved under its own id") }
  found
}

pub fn supplier_numbered(db: State, _user: User, vendor_number: Str) -> Supplier? {
  claim if result is some(it) {
    identical(db.suppliers.row(it.id), some(it))
      and unicode.name_key(it.profile.vendor_number) == unicode.name_key(vendor_number)
  }

  claim every id: Text {
    if db.suppliers.row(id) is some(it)
        and unicode.name_key(it.profile.vendor_number) == unicode.name_key(vendor_number) {
      identical(result, some(it)) and it.id == id
    }
  }

  (id, found) = try db.suppliers.find(it => it.vendor_number, unicode.name_key(vendor_number))
  if found.id != id { panic("a supplier is saved under its own id") }
  found
}

pub fn supplier_of(db: State, user: User, request: Int) -> Supplier {
  (id, _) = db.suppliers.find(it => it.request, request)
    else fail calls.not_found("There's no such request.")
  supplier(db, user, id)
}

// An event, under its supplier's id and its own.
pub type HistoryRow = ((Text, Text), Logged)

pub fn history_of(db: State, _user: User, supplier_id: Str) -> List<HistoryRow> {
  db.history.all().under(supplier_id).reversed().to_list()
}

// The id of the event in which a request was last released, or was marked fraudulent.
pub fn last_decision(db: State, _user: User, request: Int, kind: EventKind) -> Text? {
  require kind is :release | :fraud
  claim if result is some(id) {
    any key: (Text, Text) { key.1 == id and history.tells(db, key, kind, request) }
  }

  db.history.all_with_key(it => it.decision, (request, kind.name)).keys().last()?.1
}

// Newest first, from the event with this id, if there is one.
pub fn latest_events(db: State, _user: User, through: Text?, count: Int) -> List<HistoryRow> {
  var events = db.history.all_by(it => it.order)
  if through is some(id) { events = events.through(id) }
  events.reversed().limit(count).to_list()
}

pub fn whole_number(db: State, user: User, number_id: Str) -> Text? {
  claim (result is not none)
    == (user.role == Role.controller.rank or user.role == Role.auditor.rank)

  if roles.with_rank(user.role) is not (:controller | :auditor) { return none }
  stored = db.numbers.get(number_id) else panic("an account's number is never removed")
  copy (stored.read(private_rows.read_as(stored.owner)) else panic("an owner can read their row"))
}

pub fn runs(db: State, user: User) -> read Runs {
  permit_reading(user, :read_runs)
  db.runs
}

pub type StepRow = (Order, Step)

// Newest first. There are none for someone who may not see runs.
pub fn latest_steps(db: State, user: User, below: Order?, count: Int) -> List<StepRow> {
  if not rank_may(user.role, :read_runs) { return [] }
  db.runs.all_by(it => it.step).before(below).reversed().limit(count).map(row => {
    order = row.walk_key()
    (order, row.read(it => copy run_steps.of(it)[order.2]))
  })
}

// The role is tested first, so that a refusal doesn't say which runs exist.
pub fn run(db: State, user: User, number: Int) -> Run {
  runs(db, user).get(number) else fail calls.not_found("There's no such payment run.")
}

pub fn run_file(db: State, user: User, number: Int) -> LedgerFile {
  claim if succeeds {
    user.role == Role.controller.rank or user.role == Role.auditor.rank
  }

  claim if succeeds { identical(db.run_file(number), some(result)) }

  permit_reading(user, :read_runs)
  stored = db.run_files.get(number) else panic("each run has its file")
  copy (stored.read(private_rows.read_as(stored.owner)) else panic("an owner can read their row"))
}
