// One payment run: what the register says about each line, with the stopped ones first.
import locale
import extra/data_table { DataTable, column }
import ../../share/amounts
import ../../share/references { reference, run_reference }
import ../../src/account
import ../../src/review { Signature }
import ../../src/run_lines { LineRow, Total }
import ../../src/run_review
import ./layout { Shell }
import ./run_buttons { RunButtons }

view RunScreen(number: Int) at "/runs/{number}" in Shell {
  live run = await Server.run_review.one(number)
  live me = await Server.account.me()

  <title>{run_reference(number)}</title>
  <header>
    <hgroup>
      <h1 class="row">
        {run_reference(number)} <span class="badge {@run.stage.tone}">{@run.stage.title}</span>
      </h1>
      <Signed step="Loaded" signature={@run.loaded}/>
      if @run.approved is some(signature) { <Signed step="Approved" signature={signature}/> }
      if @run.cancelled is some(it) { <Signed step="Cancelled" signature={it.signature}/> }
    </hgroup>
    if @me.may.has(:manage_runs) { <RunButtons run={@run}/> }
  </header>
  if @run.cancelled is some(it) {
    <p class="alert reason">"Why it was cancelled: {it.reason}"</p>
  }
  if not @run.now_stopped.is_empty() {
    <p class="alert danger">
      "{@run.now_stopped.size.with_noun("approved payment", "approved payments")} would now be stopped, so this run can't be downloaded."
    </p>
  }
  <Totals totals={@run.totals}/>
  if not @run.now_stopped.is_empty() {
    <Lines title="Would now be stopped" rows={@run.now_stopped} class="now-stopped"/>
  }
  <Lines
    title="Stopped"
    rows={@run.stopped}
    empty={if @run.stage is :open { "No line is stopped." } else { "No line was stopped." }}
    class="stopped"
  />
  <Lines
    title={if @run.stage is :open { "To pay" } else { @run.stage.title }}
    rows={@run.to_pay}
    empty="No line can be paid."
    class="to-pay"
  />
}

view Signed(step: Str, signature: Signature) {
  <p class="signed">"{step} by {signature.by}, {locale.date_time(signature.at)}"</p>
}

view Totals(totals: [Total]) {
  <dl class="stats totals">
    for total in totals key total.result {
      <div>
        <dt>{total.result.title}</dt>
        <dd>{total.count.with_commas()}</dd>
        if total.amount is some(amount) { <dd>{amounts.printed(amount)}</dd> }
      </div>
    }
  </dl>
}

view Lines(title: Str, rows: List<LineRow>, empty: Str = "", ...section) {
  live columns = [
    column("number", "Line"),
    column("result", "Result", cell_class: "card-top"),
    column("vendor_number", "Vendor number"),
    column("supplier", "Supplier", cell_class: "wrap"),
    column("account", "Account"),
    column("amount", "Amount"),
    column("why", "Why", hidden: rows.all(row => row.why.is_empty()), cell_class: "wrap"),
  ]
  live table = data_table.table(rows, row => "{row.number}", @columns, default_sort: "number")

  <section ...>
    <h2>{title}</h2>
    if rows.is_empty() {
      <p class="muted">{empty}</p>
    } else {
      <DataTable table={@table} label={title}>
        view cell(row, field) {
          match field {
            "number" => "{row.number}"
            "result" => <span class="badge {row.result.tone}">{row.result.title}</span>
            "account" => <span class="digits">{row.account}</span>
            "amount" => "{row.amount.map(it => amounts.printed(it)) else ""}"
            "why" => <Why row={row}/>
            else => "{@table.cell_text(row, field)}"
          }
        }
      </DataTable>
    }
  </section>
}

view Why(row: LineRow) {
  <span class="why">
    {row.why}
    for i, request in row.requests key request {
      if i > 0 { ", " } else { " " }
      <a href="/requests/{request}">{reference(request)}</a>
    }
  </span>
}
