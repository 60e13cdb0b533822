// What a controller can do with a payment run.
import calls
import icons { Icon }
import widgets/dialog
import ../../share/amounts
import ../../share/references { run_reference }
import ../../src/run_review { RunPage }
import ../../src/runs

pub view RunButtons(run: RunPage) {
  live approving = calls.deciding_on(run.results)
  live name = run_reference(run.results.number)

  <div class="row decisions">
    if run.stage is :approved and run.now_stopped.is_empty() {
      <a class="button primary" href="/runs/{run.results.number}/approved.csv" rel="external">
        <Icon name={icons.download}/>"Download for the bank"
      </a>
    }
    if run.stage is :open and not run.to_pay.is_empty() {
      <button
        class="primary"
        on.click={
          total = amounts.printed(run.to_pay.filter_map(row => row.amount).sum())
          detail = "That's {run.to_pay.size.with_noun("payment", "payments")}, for {total}. Any stopped line is left out, and the results are fixed for good."
          if await dialog.confirm("Approve {@name}?", detail: detail, accept: "Approve") {
            await Server.runs.approve(@approving.seen)
          }
        }
      >
        <Icon name={icons.check}/>"Approve…"
      </button>
    }
  </div>
}
