// Bank accounts. Whole numbers are kept apart, in a private table, so that the clerk who makes a
// confirming call has to hear the number from the contact.
import server/backend { Tx, User }
import server/private_rows { Private }
import ../share/account_numbers
import ./access
import ./details { BankDetails }
import ./state { State }
import ./register { Account }

// `number` is whole only for those who may see that.
pub data ShownAccount { holder: Text, bank: Text, number: Text }

pub fn save(edit db: State, edit tx: Tx, typed: BankDetails) -> Account {
  number = account_numbers.normalized(typed.account_number)
  number_id = find_number(db, number) else tx.new_id()
  if not db.numbers.has(number_id) { db.numbers.insert(number_id, Private("controllers", number)) }
  Account {
    holder: typed.holder,
    bank: typed.bank,
    number_id,
    ending: account_numbers.ending(number),
    country: account_numbers.country(number),
  }
}

pub fn find_number(db: State, typed: Str) -> Text? {
  db.numbers.find(it => it.digest, state.digest_of(account_numbers.normalized(typed)))?.0
}

pub fn masked(account: Account) -> Text { "•••• {account.ending}" }

pub fn summary(account: Account) -> Text { "{account.bank} {masked(account)}" }

pub fn shown(db: State, user: User, account: Account) -> ShownAccount {
  whole = access.whole_number(db, user, account).map(number => account_numbers.printed(number))
  ShownAccount { holder: account.holder, bank: account.bank, number: whole else masked(account) }
}
