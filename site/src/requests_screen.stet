// Every request, open or not.
import locale
import extra/data_table { DataTable, FilterOption, column }
import ../../src/account
import ../../src/requests
import ../../share/stages { Stage }
import ./layout { Shell }
import ./parts { NewRequestLink, StageBadge }

view RequestsScreen() at "/requests" in Shell {
  live me = await Server.account.me()
  live rows = await Server.requests.list()
  live stages = Stage.all.map(stage => FilterOption { value: stage.name, label: stage.title })
  live columns = [
    column("reference", "Request"),
    column("supplier", "Supplier"),
    column("stage", "Status", options: @stages, cell_class: "card-top"),
    column("account", "New account"),
    column("received", "Received"),
    column("entered_by", "Entered by"),
  ]
  live table = data_table.table(@rows, row => row.reference, @columns, default_sort: "-reference")

  <title>"Requests"</title>
  <header>
    <hgroup>
      <h1>"Requests"</h1>
      <p>"Every request to change a supplier's account, and what became of it."</p>
    </hgroup>
    if @me.may.has(:enter) { <NewRequestLink href="/new-request"/> }
  </header>
  <DataTable table={@table} label="Requests" empty="No requests have been entered yet.">
    view cell(row, field) {
      match field {
        "reference" => <a class="row-link" href="/requests/{row.number}">{row.reference}</a>
        "stage" => <StageBadge stage={row.stage}/>
        "received" => "{locale.date(row.received)}"
        else => "{@table.cell_text(row, field)}"
      }
    }
  </DataTable>
}
