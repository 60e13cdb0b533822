// Every payment run, and loading a new one.
import icons { Icon }
import locale
import uploads
import extra/data_table { DataTable, FilterOption, column }
import ../../share/amounts
import ../../src/account
import ../../src/payment_runs { Stage }
import ../../src/run_review
import ../../src/runs
import ./layout { Shell }

view RunsScreen() at "/runs" in Shell {
  live me = await Server.account.me()
  live rows = await Server.run_review.list()
  live stages = Stage.all.map(stage => FilterOption { value: stage.name, label: stage.title })
  live columns = [
    column("reference", "Run"),
    column("stage", "Status", options: @stages, cell_class: "card-top"),
    column("line_count", "Lines"),
    column("approved", "Approved"),
    column("loaded_by", "Loaded by"),
    column("loaded_at", "Loaded"),
  ]
  live table = data_table.table(@rows, row => row.reference, @columns, default_sort: "-reference")

  action load(file: File) {
    overlap if running

    _ = await uploads.send(file, () => await Server.runs.load(file))
  }

  <title>"Payment runs"</title>
  <header>
    <hgroup>
      <h1>"Payment runs"</h1>
      <p>
        "Each is a CSV file from the ledger, with the columns Vendor number, Account and Amount."
      </p>
    </hgroup>
    if @me.may.has(:manage_runs) {
      <uploads.FileButton
        class="primary"
        accept=".csv,text/csv"
        multiple={false}
        on.files={for file in value { load(file) }}
      >
        <Icon name={icons.upload}/>"Load a file"
      </uploads.FileButton>
    }
  </header>
  <uploads.UploadList/>
  <DataTable table={@table} label="Payment runs" empty="No runs have been loaded yet.">
    view cell(row, field) {
      match field {
        "reference" => <a class="row-link" href="/runs/{row.number}">{row.reference}</a>
        "stage" => <span class="badge {row.stage.tone}">{row.stage.title}</span>
        "approved" => "{row.approved.map(it => amounts.printed(it)) else ""}"
        "loaded_at" => "{locale.date_time(row.loaded_at)}"
        else => "{@table.cell_text(row, field)}"
      }
    }
  </DataTable>
}
