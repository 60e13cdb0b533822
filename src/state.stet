// What the server saves, and the rules that it follows. Rows are held in memory, and each change is
// synced to a log on disk before the reply is sent.
import codec
import sha256
import unicode
import server/members
import server/private_rows { Private }
import server/saved_state
import server/store
import ./roles { Role }
import ./details { Name, Profile }
import ./ledger_files { LedgerFile }
import ./payment_runs { Run }
import ./register { Account, Register, Request, Stamp }
import ./audit
import ./changes
import ./run_changes
import ./run_steps
import ./soundness { is_sound }
import ../share/phones

pub data Supplier {
  id: Text,
  profile: Profile,
  first_account: Account,
  register: Register = Register {},
}

pub fn Supplier.account(self) -> Account {
  claim if every _, request in @register.requests { request.status is not :released(_, _) } {
    result == @first_account
  }

  claim every number, request in @register.requests {
    is_newest = every other, it in @register.requests {
      other <= number or it.status is not :released(_, _)
    }

    if request.status is :released(_, _) and is_newest { result == request.account }
  }

  number = @register.change_in_force() else return @first_account
  @register.requests[number].account
}

// The account that a request would replace, or did.
pub fn Supplier.account_before(self, request: Int) -> Account {
  earlier = @register.requests.keys().filter(it => it < request and @register.is_released(it))
  number = earlier.max() else return @first_account
  @register.requests[number].account
}

pub data SupplierIndexes {
  vendor_number: store.Index<Text>,
  request: store.Index<Int>,
  account: store.Index<Text>,        // The `number_id` of each account that has been given for it.
  fraud_account: store.Index<Text>,  // Of those, the ones that a fraud asked for.
  fraud_phone: store.Index<Text>,
  on_hold: store.Index<Text>,  // Only those that are on hold have a key, which is their name.
}

pub SupplierIndexes is store.Indexes<Text, Supplier> {
  fn add_keys(edit self, _id: Text, supplier: Supplier) {
    claim every number: Int {
      @request.has(number) == ((old @request).has(number) or supplier.register.requests.has(number))
    }

    claim every _, it in supplier.register.requests { @account.has(it.account.number_id) }
    claim every _, it in supplier.register.requests {
      if it.status is :fraudulent { @fraud_account.has(it.account.number_id) }
    }

    claim every key: Text {
      @vendor_number.has(key)
        == ((old @vendor_number).has(key)
          or key == unicode.name_key(supplier.profile.vendor_number))
    }

    @vendor_number.add_unique(unicode.name_key(supplier.profile.vendor_number))
    @account.add(supplier.first_account.number_id)
    if supplier.register.is_on_hold() { @on_hold.add(supplier.profile.name) }
    for number, request in supplier.register.requests {
      @request.add_unique(number)
      @account.add(request.account.number_id)
      if request.status is :fraudulent { @fraud_account.add(request.account.number_id) }
    }

    for id, contact in supplier.register.contacts {
      if supplier.register.fraud_behind(id) is not none {
        @fraud_phone.add(phones.line_key(contact.details.phone))
      }
    }
  }
}

// An index's keys aren't private, so a number is found by its digest.
pub data NumberIndexes { digest: store.Index<Text> }

pub NumberIndexes is store.Indexes<Text, Private<Text>> {
  fn add_keys(edit self, _id: Text, number: Private<Text>) {
    @digest.add_unique(digest_of(number.read_for_index(@digest)))
  }
}

pub fn digest_of(number: Str) -> Text { codec.hex(sha256.sha256(number)) }

pub type EventKind = supplier | contact | request | call | release | hold | close | fraud | note

// `text` follows a person's name, as in "entered CR-12". `request` is the one that it's about.
pub data Event { kind: EventKind, text: Text, request: Int? = none, note: Text = "" }
pub data Logged { event: Event, stamp: Stamp }

pub data HistoryIndexes {
  order: store.Index<Text>,
  decision: store.Index<(Int, Text)>,  // A release or a fraud, by its request and its kind's name.
}

pub HistoryIndexes is store.Indexes<(Text, Text), Logged> {
  fn add_keys(edit self, key: (Text, Text), logged: Logged) {
    @order.add(key.1)
    if logged.event.kind is :release | :fraud and logged.event.request is some(request) {
      @decision.add((request, logged.event.kind.name))
    }
  }
}

pub data RunIndexes {
  paid_account: store.Index<Text>,  // The `number_id` of each account with an approved payment.
  step: store.Index<run_steps.Order>,
}

pub RunIndexes is store.Indexes<Int, Run> {
  fn add_keys(edit self, number: Int, run: Run) {
    for transfer in run.transfers() { @paid_account.add(transfer.number_id) }
    for order in run_steps.orders(number, run) { @step.add(order) }
  }
}

pub type Runs = store.Table<Int, Run, store.InMemory, RunIndexes>

pub type State {
  // By user id. Show these to others, and not email addresses.
  pub names: store.Table<Text, Name> = store.Table(),
  pub suppliers: store.Table<Text, Supplier, store.InMemory, SupplierIndexes> = store.Table(),
  // Whole account numbers, by an account's `number_id`.
  pub numbers: store.Table<Text, Private<Text>, store.InMemory, NumberIndexes> = store.Table(),
  // By the supplier's id and then the event's, which sorts after earlier ones.
  pub history: store.Table<(Text, Text), Logged, store.InMemory, HistoryIndexes> = store.Table(),
  pub last_request: Int = 0,
  // Both are by the run's number.
  pub runs: Runs = store.Table(),
  pub run_files: store.Table<Int, Private<LedgerFile>> = store.Table(),
}

pub State is store.Tables

pub spec fn State.request_at(self, supplier_id: Text, number: Int) -> Request? {
  (try @suppliers.row(supplier_id)).register.requests.get(number)
}

// Whether any supplier has a confirmed or released change to this account.
pub spec fn State.confirms_account(self, number_id: Str) -> Bool {
  any id: Text {
    @suppliers.row(id) is some(it) and soundness.confirms_account(it.register, number_id)
  }
}

pub spec fn State.is_fraud_to(self, number: Int, number_id: Str) -> Bool {
  any id: Text {
    @request_at(id, number) is some(it)
      and it.status is :fraudulent
      and it.account.number_id == number_id
  }
}

pub spec fn State.run_file(self, number: Int) -> LedgerFile? {
  stored = try @run_files.row(number)
  stored.read(private_rows.read_as(stored.owner))
}

pub const database = saved_state.Database<State>.new()

// Users sign in with an email address that they've shown is theirs. Their session is in a cookie.
pub const store_options: saved_state.Options = saved_state.Options {
  members: members.Options {
    token_transport: :cookie,
    names: :confirmed_emails,
    // So that an admin who leaves can be removed by another. Any admin can then demote or disable
    // the rest.
    top_role: Role.admin.rank,
  },
}

pub State is saved_state.Stored {
  keeps_members = true
  keeps_jobs = true
  staff_role = Role.admin.rank  // The lowest rank for an export that takes `Staff`.

  // This runs after every change. If a rule is broken, nothing is saved. A `keeps_rule` is also
  // proved of every mutation, by the `proved require` after it, and a `guard_rule` isn't.
  fn rules(before: State, after: State, edit tx: saved_state.Tx) {
    actor = changes.Actor { id: tx.user_id, rank: tx.role, now: tx.now }
    entry_rules(before, after, edit tx)
    step_rules(before, after, actor, edit tx)
    history_rules(before, after, actor, edit tx)
    run_rules(before, after, actor, edit tx)

    // A new table won't compile until it's listed here, and it belongs on one side of this rule.
    State { names, suppliers, numbers, history, last_request, runs, run_files } = after
    leaves_runs = runs.all_changes(before.runs, (_, _, _) => false)
      and run_files.all_changes(before.run_files, (_, _, _) => false)
    leaves_the_rest = last_request == before.last_request
      and suppliers.all_changes(before.suppliers, (_, _, _) => false)
      and numbers.all_changes(before.numbers, (_, _, _) => false)
      and history.all_changes(before.history, (_, _, _) => false)
      and names.all_changes(before.names, (_, _, _) => false)
    kept_apart = tx.keeps_rule("a run changes nothing else", leaves_runs or leaves_the_rest)
    proved require kept_apart

    only_own_name = names.all_changes(before.names, (member_id, _, _) => member_id == tx.user_id)
    tx.guard_rule(
      "only an admin can set someone else's name",
      only_own_name or tx.role >= Role.admin.rank,
    )
  }

  // A server doesn't start on data that breaks this.
  fn invariants(before: State, after: State, edit checks: saved_state.Checks) {
    all_sound =
      after.suppliers.all_changes(before.suppliers, (_, _, now) => is_sound(register_of(now)))
    checks.guard_rule("every register is sound", all_sound)
  }
}

// ## The register's rules

// What's on file stays sound, and is only added to.
fn entry_rules(before: State, after: State, edit tx: saved_state.Tx) {
  State { suppliers, numbers, last_request, .. } = after

  // A proof starts from any rows at all, so it can only show that a sound register stays so.
  stays_sound = suppliers.all_changes(before.suppliers, (_, was, now) => {
    not is_sound(register_of(was)) or is_sound(register_of(now))
  })

  kept_sound = tx.keeps_rule("a register stays sound", stays_sound)
  proved require kept_sound

  is_intact = suppliers.all_changes(before.suppliers, (_, was, now) => keeps_entries(was, now))
  kept_entries = tx.keeps_rule("what has been entered is never rewritten", is_intact)
  proved require kept_entries

  kept_numbers = tx.keeps_rule(
    "an account number is never rewritten",
    numbers.all_old_rows(before.numbers, _ => false),
  )
  proved require kept_numbers

  // Supplier.account takes the highest number to be the request that was entered last.
  is_numbered = last_request >= before.last_request
    and suppliers.all_changes(before.suppliers, (_, was, now) => {
      changes.numbers_new_requests(
        register_of(was),
        register_of(now),
        before.last_request,
        last_request,
      )
    })

  kept_numbering = tx.keeps_rule("requests are numbered as they're entered", is_numbered)
  proved require kept_numbering
}

// Each step is taken by the right person, in its turn, and has its whole effect.
fn step_rules(before: State, after: State, actor: changes.Actor, edit tx: saved_state.Tx) {
  State { suppliers, .. } = after
  is_permitted = suppliers.all_changes(before.suppliers, (_, was, now) => {
    (was?.profile == now?.profile or actor.is_clerk())
      and changes.may_change_contacts(actor, register_of(was), register_of(now))
      and changes.may_change_requests(actor, register_of(was), register_of(now))
  })

  kept_roles = tx.keeps_rule("people act in their own name, and within their role", is_permitted)
  proved require kept_roles

  moves_in_order = suppliers.all_changes(before.suppliers, (_, was, now) => {
    changes.moves_are_in_order(register_of(was), register_of(now))
      and changes.holds_have_cause(before, after, register_of(was), register_of(now))
  })

  kept_moves = tx.keeps_rule("a request's status moves in order", moves_in_order)
  proved require kept_moves

  stops_frauds = suppliers.all_changes(before.suppliers, (_, was, now) => {
    changes.frauds_stop_their_accounts(after, register_of(was), register_of(now))
  })

  kept_frauds = tx.keeps_rule("a fraud leaves no change to its account confirmed", stops_frauds)
  proved require kept_frauds

  is_introduced = suppliers.all_changes(before.suppliers, (_, was, now) => {
    changes.introductions_are_in_order(register_of(was), register_of(now))
  })

  kept_introductions = tx.keeps_rule("a new contact is properly introduced", is_introduced)
  proved require kept_introductions

  calls_in_order = suppliers.all_changes(before.suppliers, (_, was, now) => {
    changes.calls_are_in_order(register_of(was), register_of(now))
  })

  kept_calls = tx.keeps_rule("a call is to someone safe, and has its effect", calls_in_order)
  proved require kept_calls
}

// ## The history's rules

fn history_rules(before: State, after: State, actor: changes.Actor, edit tx: saved_state.Tx) {
  State { suppliers, history, .. } = after
  only_grows = history.all_changes(before.history, (_, was, now) => {
    was is none
      and now is some(logged)
      and actor.signed(logged.stamp)
      and (actor.is_clerk() or actor.is_controller())
  })

  kept_history =
    tx.keeps_rule("the history is only added to, by a clerk or a controller", only_grows)
  proved require kept_history

  is_logged = suppliers.all_changes(before.suppliers, (id, was, now) => {
    audit.Save { before, after, supplier_id: id }.tells_of(was, now)
  })

  kept_log = tx.keeps_rule("every change to a supplier is in its history", is_logged)
  proved require kept_log

  // This is the same test with the events' words too, which is checked but not proved.
  is_described = suppliers.all_changes(before.suppliers, (id, was, now) => {
    history.count_under(id) > before.history.count_under(id)
      and audit.Save { before, after, supplier_id: id, checks_wording: true }.tells_of(was, now)
  })

  tx.guard_rule("the history's wording says what changed", is_described)
}

// ## The rules of payment runs

fn run_rules(before: State, after: State, actor: changes.Actor, edit tx: saved_state.Tx) {
  State { runs, run_files, .. } = after
  runs_in_order = runs.all_changes(before.runs, (_, was, now) => {
    actor.is_controller() and run_changes.is_in_order(actor, was, now)
  })

  kept_runs = tx.keeps_rule("a run only moves forward, in a controller's own name", runs_in_order)
  proved require kept_runs

  are_payable =
    runs.all_changes(before.runs, (_, _, now) => run_changes.approves_only_payable(after, now))
  kept_payments = tx.keeps_rule("an approved payment agrees with the register", are_payable)
  proved require kept_payments

  files_stay = run_files.all_old_rows(before.run_files, _ => false)
  kept_files = tx.keeps_rule("a run's file is never rewritten", files_stay)
  proved require kept_files
}

// ## For the rules

// A supplier that has yet to be added counts as having an empty register.
fn register_of(supplier: Supplier?) -> Register { supplier?.register else Register {} }

pub fn keeps_entries(before: Supplier?, after: Supplier?) -> Bool {
  was = before else return true
  after is some(now)
    and now.profile.vendor_number == was.profile.vendor_number
    and now.first_account == was.first_account
    and changes.keeps_contacts(was.register, now.register)
    and changes.keeps_requests(was.register, now.register)
}
