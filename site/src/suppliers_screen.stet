// Every supplier, and whether it may be paid.
import icons { Icon }
import extra/data_table { DataTable, FilterOption, column }
import ../../src/account
import ../../src/suppliers
import ./layout { Shell }
import ./parts { HoldBadge }
import ./supplier_forms { NewSupplierDialog }

const hold_options: List<FilterOption> = [
  FilterOption { value: "true", label: "On hold" },
  FilterOption { value: "false", label: "Clear to pay" },
]

view SuppliersScreen() at "/suppliers" in Shell {
  live me = await Server.account.me()
  live rows = await Server.suppliers.list()
  live columns = [
    column("name", "Supplier"),
    column("vendor_number", "Vendor number"),
    column("is_on_hold", "Payments", options: hold_options, cell_class: "card-top"),
    column("account", "Account on record"),
    column("safe_contacts", "Safe contacts"),
  ]
  live table = data_table.table(@rows, row => row.id, @columns, default_sort: "name")
  var is_adding = false

  <title>"Suppliers"</title>
  <header>
    <hgroup>
      <h1>"Suppliers"</h1>
      <p>"A supplier is on hold while any request to change its account is open."</p>
    </hgroup>
    <a class="button ghost" href="/hold-list.csv" rel="external">
      <Icon name={icons.download}/>"Hold list"
    </a>
    if @me.may.has(:enter) {
      <button class="primary" on.click={@is_adding = true}>
        <Icon name={icons.plus}/>"New supplier"
      </button>
    }
  </header>
  <DataTable table={@table} label="Suppliers" empty="No suppliers have been added yet.">
    view cell(row, field) {
      match field {
        "name" => <a class="row-link" href="/suppliers/{row.id}">{row.name}</a>
        "is_on_hold" => <HoldBadge is_on_hold={row.is_on_hold}/>
        "safe_contacts" if row.safe_contacts == 0 => <span class="danger">"None"</span>
        else => "{@table.cell_text(row, field)}"
      }
    }
  </DataTable>
  if @is_adding { <NewSupplierDialog on.close={@is_adding = false}/> }
}
