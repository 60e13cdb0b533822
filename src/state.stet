// What the server saves, and the rules that it follows. Rows are held in memory, and each change is
// synced to a log on disk before the reply is sent.
import codec
import sha256
import unicode
import server/members
import server/private_rows { Private }
import server/saved_state
import server/store
import ./roles { Role }
import ./details { Name, Profile }
import ./register { Account, Register }

pub data Supplier {
  id: Text,
  profile: Profile,
  first_account: Account,
  register: Register = Register {},
}

pub fn Supplier.account(self) -> Account {
  number = @register.change_in_force() else return @first_account
  @register.requests[number].account
}

pub data SupplierIndexes { vendor_number: store.Index<Text> }

pub SupplierIndexes is store.Indexes<Text, Supplier> {
  fn add_keys(edit self, _id: Text, supplier: Supplier) {
    @vendor_number.add_unique(unicode.name_key(supplier.profile.vendor_number))
  }
}

// An index's keys aren't private, so a number is found by its digest.
pub data NumberIndexes { digest: store.Index<Text> }

pub NumberIndexes is store.Indexes<Text, Private<Text>> {
  fn add_keys(edit self, _id: Text, number: Private<Text>) {
    @digest.add_unique(digest_of(number.read_for_index(@digest)))
  }
}

pub fn digest_of(number: Str) -> Text { codec.hex(sha256.sha256(number)) }

pub type State {
  // By user id. Show these to others, and not email addresses.
  pub names: store.Table<Text, Name> = store.Table(),
  pub suppliers: store.Table<Text, Supplier, store.InMemory, SupplierIndexes> = store.Table(),
  // Whole account numbers, by an account's `number_id`.
  pub numbers: store.Table<Text, Private<Text>, store.InMemory, NumberIndexes> = store.Table(),
}

pub State is store.Tables

pub const database = saved_state.Database<State>.new()

// Users sign in with an email address that they've shown is theirs. Their session is in a cookie.
pub const store_options: saved_state.Options = saved_state.Options {
  members: members.Options {
    token_transport: :cookie,
    names: :confirmed_emails,
    // So that an admin who leaves can be removed by another. Any admin can then demote or disable
    // the rest, so say that in your README.
    top_role: Role.admin.rank,
  },
}

pub State is saved_state.Stored {
  keeps_members = true
  keeps_jobs = true
  staff_role = Role.admin.rank  // The lowest rank for an export that takes `Staff`.

  // This runs after every change, whichever mutation, job or sign-up made it. If a rule is broken,
  // nothing is saved. To add a rule, copy one of these, and test it in state.tests.
  fn rules(before: State, after: State, edit tx: saved_state.Tx) {
    // A new table won't compile until it's listed here. Give it a rule, or write `name: _`.
    State { names, suppliers: _, numbers } = after

    only_own_name = names.all_changes(before.names, (member_id, _, _) => member_id == tx.user_id)
    tx.guard_rule(
      "only an admin can set someone else's name",
      only_own_name or tx.role >= Role.admin.rank,
    )

    tx.guard_rule(
      "an account number is never rewritten",
      numbers.all_old_rows(before.numbers, _ => false),
    )
  }
}
