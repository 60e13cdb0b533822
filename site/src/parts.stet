// Small views that several screens use.
import icons { Icon }
import widgets/dialog
import ../../src/bank_accounts { ShownAccount }
import ../../share/stages { Stage }
import ./layout { Field }

pub view StageBadge(stage: Stage) { <span class="badge {stage.tone}">{stage.title}</span> }

pub view HoldBadge(is_on_hold: Bool) {
  if is_on_hold {
    <span class="badge warning"><Icon name={icons.lock}/>"On hold"</span>
  } else {
    <span class="badge success">"Clear to pay"</span>
  }
}

pub view AccountFacts(account: ShownAccount) {
  <dl class="facts">
    <dt>"Holder"</dt><dd>{account.holder}</dd>
    <dt>"Bank"</dt><dd>{account.bank}</dd>
    <dt>"Number"</dt><dd class="digits">{account.number}</dd>
  </dl>
}

// The fields of a BankDetails.
pub view BankFields() {
  <div class="pair">
    <Field label="Account holder" name="holder" required autocomplete="off"/>
    <Field label="Bank" name="bank" required autocomplete="off"/>
  </div>
  <Field
    label="IBAN, or bank code and account number"
    name="account_number"
    class="digits"
    required
    autocomplete="off"
    data-never-store=""
  />
}

pub view LongField(label: Str, ...textarea) {
  <div><label>{label} <textarea ...></textarea></label></div>
}

pub view FormDialog(title: Str, on.close, children: view()) {
  <dialog.AlertDialog aria-label={title} class="form-dialog" on.close={on.close()}>
    <h2>{title}</h2>
    children()
  </dialog.AlertDialog>
}

pub view CancelButton(...button) {<button type="button" ...>"Cancel"</button>}

pub view NewRequestLink(...a) {
  <a class="button primary" ...><Icon name={icons.plus}/>"Enter a request"</a>
}
