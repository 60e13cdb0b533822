// Whom to phone about a request, and the dialog that records the call.
import icons { Icon }
import widgets/toasts
import ../../share/references { reference }
import ../../src/callbacks
import ../../src/directory { ShownContact }
import ../../src/register { Outcome }
import ../../src/review { Options, Review }
import ./contact_card { ContactCard, WarningList }
import ./fallout { FalloutFacts }
import ./layout { Field }
import ./parts { CancelButton, FormDialog }

pub view CallPanel(request: Review) {
  live confirmer = request.contacts.first_where(it => it.id == request.progress.confirming_contact)
  live others = request.contacts.filter(it => it.id != request.progress.confirming_contact)
  live trusted = @others.filter(it => it.standing is :safe).sorted_by(it => it.warnings.size)
  live untrusted = @others.filter(it => it.standing is not :safe)
  live takes_calls = request.case.stage.is_open or request.options.may_record_denial
  var calling: ShownContact? = none

  if @confirmer is some(contact) {
    <section class="panel confirmer">
      <h2>"Confirmed by"</h2>
      <Callable contacts={[contact]} options={request.options} on.call={@calling = value}/>
    </section>
  }
  if @takes_calls and (@confirmer is none or not @trusted.is_empty()) {
    <section class="panel to-phone">
      <h2>"Safe to phone"</h2>
      if @trusted.is_empty() {
        <p>
          "Nobody is. Don't use a number from the request. Find one in an independent source, and "
          <a href="/suppliers/{request.supplier_id}">"add it to the supplier's contacts"</a>
          "."
        </p>
      }
      <Callable contacts={@trusted} options={request.options} on.call={@calling = value}/>
    </section>
  }
  if request.case.stage.is_open and not @untrusted.is_empty() {
    <section class="panel not-to-phone">
      <h2>"Can't confirm this request"</h2>
      <Callable contacts={@untrusted} options={request.options}/>
    </section>
  }
  if @calling is some(contact) {
    <CallDialog request={request} contact={contact} on.close={@calling = none}/>
  }
}

view Callable(contacts: [ShownContact], options: Options, on.call: ShownContact) {
  live label = if options.may_call { "Record a call" } else { "Record a denial" }

  <ul class="contacts">
    for contact in contacts {
      <ContactCard contact={contact}>
        if options.may_record_denial and contact.standing is :safe {
          <button
            class="small"
            aria-label="{@label} {if options.may_call { "to" } else { "by" }} {contact.details.name}"
            on.click={on.call(contact)}
          >
            <Icon name={icons.phone_call}/>
            {@label}
          </button>
        }
      </ContactCard>
    }
  </ul>
}

// These are named after the cases of callbacks.Answer, which the form reads.
table Reply | title: Str {
  read_out  | "They read out a new account"
  denied    | "They didn't ask for any change"
  no_answer | "I couldn't reach them"
}

view CallDialog(request: Review, contact: ShownContact, on.close) {
  var chosen: Reply? = none

  <FormDialog title="Phone {contact.details.name}" on.close={on.close()}>
    // allow(unchecked-edit): This only adds a call.
    <form
      on.submit={
        outcome = await Server.callbacks.record(request.case.number, contact.id, form)
        announce(outcome)
        on.close()
      }
    >
      <ol class="script">
        <li>
          "Dial "
          <strong>{contact.details.phone}</strong>
          " yourself. A call that comes in doesn't count."
        </li>
        <li>"Ask whether they've changed their bank details."</li>
        if request.options.may_call {
          <li>"Have them read the new account to you. Don't read it to them."</li>
        }
      </ol>
      <WarningList warnings={contact.warnings}/>
      <fieldset class="choices">
        <legend>"What happened?"</legend>
        for reply in Reply.all key reply {
          if reply is not :denied and not request.options.may_call { continue }
          <label>
            <input
              type="radio"
              name="answer"
              value={reply.name}
              required
              on.change={@chosen = reply}
            /> {reply.title}
          </label>
        }
      </fieldset>
      if @chosen is some(:read_out) and request.options.may_call {
        <Field
          label="The IBAN, or bank code and account number, that you heard"
          name="answer.read_out"
          class="digits"
          required
          autocomplete="off"
          data-never-store=""
        />
      }
      if request.case.stage is :released {
        <p class="alert warning">
          "{reference(request.case.number)} is released. A denial undoes that, and puts {request.supplier.name} on hold for a controller to decide."
        </p>
        <FalloutFacts fallout={request.case.if_sent_back}/>
      }
      <Field label="Note" name="note" autocomplete="off"/>
      <footer>
        <CancelButton on.click={on.close()}/>
        <button class="primary">"Save the call"</button>
      </footer>
    </form>
  </FormDialog>
}

fn announce(outcome: Outcome) {
  match outcome {
    :confirmed => toasts.show("That matches. A controller can now release it.", kind: :success)
    :mismatch => toasts.show(
      "That isn't the account in this request, so the call didn't confirm it.",
      kind: :error,
      duration: 0s,
    )
    :denied => toasts.show("The denial is recorded, for a controller to decide on.", kind: :warning)
    :no_answer => toasts.show("The attempt is recorded.")
  }
}
