// What a controller can do with a payment run.
import calls
import icons { Icon }
import widgets/dialog
import ../../share/amounts
import ../../share/references { run_reference }
import ../../src/run_review { RunPage }
import ../../src/runs { RunStage }
import ./parts { FormDialog, LongField }

pub view RunButtons(run: RunPage) {
  live approving = calls.deciding_on(run.results)
  live cancelling = calls.deciding_on(RunStage { number: run.results.number, stage: run.stage })
  live name = run_reference(run.results.number)
  var is_cancelling = false
  var reason = ""  // This outlasts its dialog, so that Escape loses nothing.

  fn finish() {
    @reason = ""
    @is_cancelling = false
  }

  <div class="row decisions">
    if run.stage is not :cancelled {
      <button class="ghost" on.click={@is_cancelling = true}>"Cancel the run…"</button>
    }
    if run.stage is :approved and run.now_stopped.is_empty() {
      <a class="button primary" href="/runs/{run.results.number}/approved.csv" rel="external">
        <Icon name={icons.download}/>"Download for the bank"
      </a>
    }
    if run.stage is :open and not run.to_pay.is_empty() {
      <button
        class="primary"
        on.click={
          total = amounts.printed(run.to_pay.filter_map(row => row.amount).sum())
          detail = "That's {run.to_pay.size.with_noun("payment", "payments")}, for {total}. Any stopped line is left out, and the results are fixed for good."
          if await dialog.confirm("Approve {@name}?", detail: detail, accept: "Approve") {
            await Server.runs.approve(@approving.seen)
          }
        }
      >
        <Icon name={icons.check}/>"Approve…"
      </button>
    }
  </div>
  if @is_cancelling {
    <FormDialog title="Cancel {@name}?" on.close={@is_cancelling = false}>
      <form
        on.submit={
          await Server.runs.cancel(@cancelling.seen, form)
          finish()
        }
      >
        <p>"It stays on file, but can never be approved or downloaded."</p>
        if run.stage is :approved {
          <p class="alert warning">
            "Only cancel it if it never went to the bank. Its payments won't be listed for a recall after a fraud."
          </p>
        }
        <LongField label="Reason" name="reason" value={edit @reason} required/>
        <footer>
          <button type="button" on.click={finish()}>"Keep the run"</button>
          <button class="danger">"Cancel the run"</button>
        </footer>
      </form>
    </FormDialog>
  }
}
