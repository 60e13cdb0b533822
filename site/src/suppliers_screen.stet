// Every supplier, and whether it may be paid.
import extra/data_table { DataTable, column }
import ../../src/suppliers
import ./layout { Shell }

view SuppliersScreen() at "/" in Shell {
  live rows = await Server.suppliers.list()
  live columns = [column("name", "Supplier"), column("vendor_number", "Vendor number")]
  live table = data_table.table(@rows, row => row.id, @columns, default_sort: "name")

  <title>"Suppliers"</title>
  <header><h1>"Suppliers"</h1></header>
  <DataTable table={@table} label="Suppliers" empty="No suppliers have been added yet."/>
}
