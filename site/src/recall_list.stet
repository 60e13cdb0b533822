// The approved payments to a request's account, for asking the bank to recall them.
import locale
import extra/data_table { column }
import ../../share/amounts
import ../../src/recalls { Recall }

pub view RecallList(recall: Recall) {
  live columns = [
    column("reference", "Run"),
    column("approved_at", "Approved"),
    column("supplier", "Supplier", cell_class: "wrap"),
    column("amount", "Amount"),
  ]
  live table = data_table.table(recall.payments, row => "{row.id}", @columns)

  <section class="panel recall">
    <h2>"Approved payments to this account"</h2>
    if recall.payments.is_empty() {
      <p class="muted">"There are none."</p>
    } else {
      <data_table.Table table={@table} label="Approved payments">
        view cell(row, field) {
          match field {
            "reference" => <a href="/runs/{row.run}">{row.reference}</a>
            "approved_at" => "{locale.moment_date(row.approved_at)}"
            "amount" => "{amounts.printed(row.amount)}"
            else => "{@table.cell_text(row, field)}"
          }
        }
      </data_table.Table>
      if @table.page_count > 1 { <data_table.Footer table={@table}/> }
      <p class="total">"Total: " <strong>{amounts.printed(recall.total)}</strong></p>
    }
  </section>
}
