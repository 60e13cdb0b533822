// One request: how far it has got, what it asks for, and whom to phone about it.
import locale
import ../../share/references { reference }
import ../../src/details { Arrival }
import ../../src/review { Review, Signature }
import ./call_panel { CallPanel }
import ./contact_card { WarningList }
import ./layout { Shell }
import ./parts { AccountFacts, HoldBadge, StageBadge }
import ./recall_list { RecallList }
import ./decision_buttons { DecisionButtons }
import ../../src/account
import ../../src/activity
import ./timeline { HistoryPanel, NoteForm }

view RequestScreen(number: Int) at "/requests/{number}" in Shell {
  live request = await Server.review.of_request(number)
  live entries = await Server.activity.of_request(number)
  live me = await Server.account.me()

  <title>"{reference(number)} · {@request.supplier.name}"</title>
  <header>
    <hgroup>
      <h1 class="row">{reference(number)} <StageBadge stage={@request.case.stage}/></h1>
      <p class="row">
        <a href="/suppliers/{@request.supplier_id}">{@request.supplier.name}</a>
        <HoldBadge is_on_hold={@request.is_on_hold}/>
      </p>
    </hgroup>
    <DecisionButtons request={@request}/>
  </header>
  <ThreeSteps request={@request}/>
  if situation(@request) is some(text) {
    <p class="alert situation {@request.case.stage.tone}">{text}</p>
  }
  if @request.options.obstacle is some(text) { <p class="alert">{text}</p> }
  <div class="with-aside">
    <div class="panels">
      <div class="pair">
        <section class="panel old-account">
          <h2>"Old account"</h2> <AccountFacts account={@request.old_account}/>
        </section>
        <section class="panel new-account">
          <h2>"New account"</h2> <AccountFacts account={@request.new_account}/>
        </section>
      </div>
      if not @request.case.warnings.is_empty() {
        <section class="panel signs">
          <h2>"Warning signs"</h2>
          <WarningList warnings={@request.case.warnings}/>
        </section>
      }
      if @request.recall is some(recall) { <RecallList recall={recall}/> }
      <CallPanel request={@request}/>
    </div>
    <div class="panels">
      <HowItArrived arrival={@request.arrival}/>
      <HistoryPanel entries={@entries}>
        if @me.may.has(:comment) { <NoteForm number={number}/> }
      </HistoryPanel>
    </div>
  </div>
}

fn situation(request: Review) -> Text? {
  if request.progress.reopened_by is some(cause) {
    why = match request.shared_account {
      some(it) if it.change == request.case.number => "It asks for the same account as {it.fraud}."
      some(it) => "Its confirmation relied on {reference(cause)}, which asks for the same account as {it.fraud}."
      none => "Its confirmation relied on {reference(cause)}, which was then marked fraudulent or put back on hold."
    }

    return "{why} It needs a new call and a new release."
  }

  match request.case.stage {
    :disputed => "A trusted contact has denied asking for this. A controller has to decide on it."
    :fraudulent => "This request was fraudulent. Nobody whom it introduced can confirm anything."
    :released if request.change_in_force is some(newer) and newer != request.case.number =>
      "This change has been replaced by {reference(newer)}."
    else => none
  }
}

view ThreeSteps(request: Review) {
  live progress = request.progress
  live stage = request.case.stage

  <ol class="three-steps" aria-label="Progress">
    <Step title="Entered" signature={@progress.entered} is_next={false} whose="A clerk"/>
    <Step
      title={if @progress.confirmed is none { "Confirm by phone" } else { "Confirmed by phone" }}
      signature={@progress.confirmed}
      is_next={@stage is :needs_call | :back_on_hold}
      whose="A second clerk"
    />
    <Step
      title={if @progress.released is none { "Release" } else { "Released" }}
      signature={@progress.released}
      is_next={@stage is :needs_release}
      whose="A controller"
    />
  </ol>
}

view Step(title: Str, signature: Signature?, is_next: Bool, whose: Str) {
  <li class.done={signature is not none} aria-current={if is_next { "step" }}>
    <strong>{title}</strong>
    <small>
      match signature {
        some(it) => "{it.by}, {locale.moment_date(it.at)}"
        none if is_next => "{whose} is next"
        none => "Not done"
      }
    </small>
  </li>
}

view HowItArrived(arrival: Arrival) {
  <section class="panel arrival">
    <h2>"How it arrived"</h2>
    <dl class="facts">
      <dt>"By"</dt><dd>{arrival.channel.title}</dd>
      <dt>"Says it's from"</dt><dd>{arrival.sender}</dd>
      <dt>"Received"</dt><dd>{locale.date(arrival.received)}</dd>
    </dl>
    if not arrival.note.is_blank() { <blockquote>{arrival.note}</blockquote> }
  </section>
}
