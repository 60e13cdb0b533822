// A controller's buttons, and the dialogs that say what each will do before it's done.
import calls
import icons { Icon }
import widgets/toasts
import ../../share/references { reference }
import ../../src/decisions
import ../../src/review { Review }
import ../../src/verdicts { Verdict }
import ./contact_card { WarningList }
import ./fallout { FalloutFacts }
import ./parts { AccountFacts, CancelButton, FormDialog, LongField }
import ./recall_list { RecallList }

table verb(verdict: Verdict) -> Str {
  :send_back => "Send back"
  :close     => "Close"
  :fraud     => "Mark fraudulent"
}

table meaning(verdict: Verdict) -> Str {
  :send_back => "It will need a new call and a new release, and the supplier will be on hold until then."
  :close     => "This is for a request that was entered by mistake or withdrawn. It can't be reopened, and its contacts won't be trusted."
  :fraud     => "This can't be undone. Nobody whom it introduced will be trusted again, and every confirmed or released change to its account goes back on hold."
}

pub view DecisionButtons(request: Review) {
  var is_releasing = false
  var ruling: Verdict? = none

  // These outlast their dialogs, so that Escape loses nothing.
  var note = ""
  var reasons = List.filled(Verdict.all.size, Text(""))

  <div class="row decisions">
    for verdict in request.options.verdicts key verdict {
      <button
        class={if verdict is :fraud { "danger" } else { "ghost" }}
        on.click={@ruling = verdict}
      >
        "{verb(verdict)}…"
      </button>
    }
    if request.options.may_release {
      <button class="primary" on.click={@is_releasing = true}>
        <Icon name={icons.check}/>"Release…"
      </button>
    }
  </div>
  if @is_releasing {
    <ReleaseDialog request={request} note={edit @note} on.close={@is_releasing = false}/>
  }
  if @ruling is some(verdict) {
    // allow(old-index): Each verdict keeps its place in the list.
    <VerdictDialog
      request={request}
      verdict={verdict}
      reason={edit @reasons[Int(verdict)]}
      on.close={@ruling = none}
    />
  }
}

view ReleaseDialog(request: Review, edit note: Text, on.close) {
  live decision = calls.deciding_on(request.case.grounds())
  live needs_reason = request.case.warnings.any(warning => warning.is_serious)

  fn finish() {
    @note = ""
    on.close()
  }

  <FormDialog title="Release {reference(request.case.number)}?" on.close={on.close()}>
    <form
      on.submit={
        await Server.decisions.release(@decision.seen, form)
        toasts.show("The change is released.", kind: :success)
        finish()
      }
    >
      if request.case.newer_change is some(newer) {
        <p>
          "{reference(newer)} is newer and already released, so the account to pay won't change."
        </p>
      } else {
        <p>"Payments to {request.supplier.name} will go to this account:"</p>
      }
      <div class="panel"><AccountFacts account={request.new_account}/></div>
      <WarningList warnings={request.case.warnings}/>
      <LongField
        label={if @needs_reason { "Why is it safe, despite the warnings?" } else { "Note" }}
        name="note"
        value={edit @note}
      />
      <footer>
        <CancelButton on.click={finish()}/>
        <button class="primary">"Release"</button>
      </footer>
    </form>
  </FormDialog>
}

view VerdictDialog(request: Review, verdict: Verdict, edit reason: Text, on.close) {
  live grounds = request.case.grounds(for_fraud: verdict is :fraud)
  live decision = calls.deciding_on(@grounds)

  fn finish() {
    @reason = ""
    on.close()
  }

  <FormDialog
    title="{reference(request.case.number)}: {verb(verdict).lower_ascii()}?"
    on.close={on.close()}
  >
    <form
      on.submit={
        await Server.decisions.rule_against(@decision.seen, verdict, form)
        finish()
      }
    >
      <p>{meaning(verdict)}</p>
      <FalloutFacts fallout={@grounds.if_fraudulent else request.case.if_sent_back}/>
      if verdict is :fraud and request.recall is some(recall) { <RecallList recall={recall}/> }
      <LongField label="Reason" name="reason" value={edit @reason} required autofocus/>
      <footer>
        <CancelButton on.click={finish()}/>
        <button class={if verdict is :fraud { "danger" } else { "primary" }}>
          {verb(verdict)}
        </button>
      </footer>
    </form>
  </FormDialog>
}
