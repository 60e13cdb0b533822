// Bank accounts. Whole numbers are kept apart, in a private table, so that the clerk who makes a
// confirming call has to hear the number from the contact.
import calls
import server/backend { Tx, User }
import server/private_rows { Private }
import ../share/account_numbers
import ./access
import ./details { BankDetails }
import ./state { State }
import ./register { Account }

// `number` is whole only for those who may see that.
pub data ShownAccount { holder: Text, bank: Text, number: Text }

pub fn save(edit db: State, edit tx: Tx, typed: BankDetails) -> Account {
  claim if succeeds { has_number(db, result.number_id, typed.account_number) }
  claim if succeeds { result.holder == typed.holder and result.bank == typed.bank }

  check_leaves_out(typed.account_number, typed.holder, "holder")
  check_leaves_out(typed.account_number, typed.bank, "bank")
  number = account_numbers.normalized(typed.account_number)
  known_id = find_number(db, typed.account_number)
  number_id = known_id else tx.new_id()
  if known_id is none { db.numbers.insert(number_id, Private("controllers", number)) }
  Account {
    holder: typed.holder,
    bank: typed.bank,
    number_id,
    ending: account_numbers.ending(number),
    country: account_numbers.country(number),
  }
}

// For a text that every clerk will see.
pub fn check_leaves_out(account_number: Str, text: Str, field: Str) {
  if account_numbers.is_given_away(account_number, text) {
    fail calls.invalid(
      "Take the account number out of this, since other clerks mustn't see it.",
      field: field,
    )
  }
}

pub fn find_number(db: State, typed: Str) -> Text? {
  claim every id: Text { (result == id) == has_number(db, id, typed) }

  db.numbers.find(it => it.digest, state.digest_of(account_numbers.normalized(typed)))?.0
}

// Whether the whole of what was typed is the number that's saved under this id, going by their
// SHA-256 digests.
pub spec fn has_number(db: State, number_id: Str, typed: Str) -> Bool {
  db.numbers.row(number_id) is some(stored)
    and stored.read(private_rows.read_as(stored.owner)) is some(saved)
    and state.digest_of(saved) == state.digest_of(account_numbers.normalized(typed))
}

pub fn masked(account: Account) -> Text { "•••• {account.ending}" }

pub fn summary(account: Account) -> Text { "{account.bank} {masked(account)}" }

pub fn shown(db: State, user: User, account: Account) -> ShownAccount {
  whole =
    access.whole_number(db, user, account.number_id).map(number => account_numbers.printed(number))
  ShownAccount { holder: account.holder, bank: account.bank, number: whole else masked(account) }
}
