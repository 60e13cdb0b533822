// The list of suppliers.
import fields
import server/backend { User }
import ./access
import ./state { State }

pub data SupplierRow { key id: Text, name: Text, vendor_number: Text }

pub SupplierRow is fields.Fields

export query list(user: User, db: State) -> List<SupplierRow> {
  access.all_suppliers(db, user).map(supplier => SupplierRow {
    id: supplier.id,
    name: supplier.profile.name,
    vendor_number: supplier.profile.vendor_number,
  })
}
