// Listing, adding and renaming suppliers.
import calls { Edit }
import fields
import unicode
import server/backend { Tx, User }
import ../share/cases { Warning }
import ./access
import ./bank_accounts { ShownAccount }
import ./details { BankDetails, Profile }
import ./state { Event, State, Supplier }
import ./history
import ./requests { RequestRow }
import ./warnings

pub data SupplierRow {
  key id: Text,
  name: Text,
  vendor_number: Text,
  is_on_hold: Bool,
  account: Text,
  safe_contacts: Int,
}

pub SupplierRow is fields.Fields

pub data SupplierPage {
  id: Text,
  profile: Profile,
  is_on_hold: Bool,
  account: ShownAccount,
  warnings: List<Warning>,
  change_in_force: Int?,
  requests: List<RequestRow>,
}

export query list(user: User, db: State) -> List<SupplierRow> {
  access.all_suppliers(db, user).map(supplier => SupplierRow {
    id: supplier.id,
    name: supplier.profile.name,
    vendor_number: supplier.profile.vendor_number,
    is_on_hold: supplier.register.is_on_hold(),
    account: bank_accounts.summary(supplier.account()),
    safe_contacts: supplier.register.safe_contact_count(),
  })
}

export query one(user: User, db: State, id: Text) -> SupplierPage {
  supplier = access.supplier(db, user, id)
  SupplierPage {
    id,
    profile: supplier.profile,
    is_on_hold: supplier.register.is_on_hold(),
    account: bank_accounts.shown(db, user, supplier.account()),
    warnings: warnings.of_first_account(db, user, supplier),
    change_in_force: supplier.register.change_in_force(),
    requests: requests.rows_of(db, supplier),
  }
}

export mutation add(edit db: State, edit tx: Tx, profile: Profile, account: BankDetails) -> Text {
  access.permit(tx, :enter)
  check_number_is_free(db, profile)
  id = tx.new_id()
  first_account = bank_accounts.save(edit db, edit tx, account)
  event = Event {
    kind: :supplier,
    text: "added the supplier, with account {bank_accounts.masked(first_account)}",
  }

  db.suppliers.insert(id, Supplier { id, profile, first_account })
  history.add(edit db, edit tx, id, event)
  id
}

export mutation rename(
  user: User,
  edit db: State,
  edit tx: Tx,
  id: Text,
  change: Edit<Profile>,
) -> Profile {
  access.permit(tx, :enter)
  supplier = access.supplier(db, user, id)
  profile = change.over(supplier.profile)
  if profile == supplier.profile { return profile }
  if profile.vendor_number != supplier.profile.vendor_number {
    fail calls.invalid("A vendor number can't be changed.")
  }

  event = Event { kind: :supplier, text: "renamed {supplier.profile.label()} to {profile.label()}" }
  history.save(edit db, edit tx, Supplier { ..supplier, profile }, event)
  profile
}

// A second row for the same supplier would be a way around a hold.
fn check_number_is_free(db: State, profile: Profile) {
  found = db.suppliers.find(it => it.vendor_number, unicode.name_key(profile.vendor_number))
  if found is some((_, other)) {
    fail calls.invalid("{other.profile.name} already has that number.", field: "vendor_number")
  }
}
