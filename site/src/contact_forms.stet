// The dialogs that add a contact and retire one.
import ../../src/contacts
import ../../src/directory { ShownContact }
import ../../src/register { Evidence }
import ../../src/requests { RequestRow }
import ../../src/suppliers { SupplierPage }
import ./layout { Field }
import ./parts { CancelButton, FormDialog, LongField }

// These are named after the cases of Source, which the form reads.
table SourceKind | title: Str              | hint: Str {
  independent    | "An independent source" | "You found it yourself, somewhere that a sender couldn't tamper with."
  contact        | "Another contact"       | "Someone on this list gave it to you."
  request        | "A change request"      | "It was in the email, the letter or an attachment."
}

pub view NewContactDialog(supplier: SupplierPage, known: [ShownContact], on.close) {
  <FormDialog title="Add a contact" on.close={on.close()}>
    // allow(unchecked-edit): This only adds a contact.
    <form
      on.submit={
        await Server.contacts.add(supplier.id, form)
        on.close()
      }
    >
      <ContactFields/>
      <SourceFields requests={supplier.requests} known={known}/>
      <Field
        label="Where exactly?"
        name="contact.note"
        placeholder="Such as: page 4 of the 2024 contract"
      />
      <footer>
        <CancelButton on.click={on.close()}/>
        <button class="primary">"Add contact"</button>
      </footer>
    </form>
  </FormDialog>
}

pub view ContactFields() {
  <div class="pair">
    <Field label="Contact's name" name="contact.name" required autocomplete="off"/>
    <Field label="Job title" name="contact.job_title" autocomplete="off"/>
  </div>
  <Field label="Phone" name="contact.phone" type="tel" required autocomplete="off"/>
}

// Nothing is chosen to begin with, since a careless default would make a stranger trusted.
view SourceFields(requests: [RequestRow], known: [ShownContact]) {
  var chosen: SourceKind? = none

  <fieldset class="choices">
    <legend>"Where did this number come from? This can't be changed later."</legend>
    for kind in SourceKind.all key kind {
      <label>
        <input
          type="radio"
          name="source"
          value={kind.name}
          aria-label={kind.title}
          required
          on.change={@chosen = kind}
        />
        <span>{kind.title} <small>{kind.hint}</small></span>
      </label>
    }
  </fieldset>
  match @chosen {
    some(:independent) => <Choice label="Which source?" name="source.independent">
      for evidence in Evidence.all key evidence {
        <option value={evidence.name}>{evidence.title}</option>
      }
    </Choice>
    some(:contact) => <Choice label="Which contact?" name="source.contact">
      for contact in known if not contact.is_retired {
        <option value="{contact.id}">"{contact.details.name}, {contact.details.phone}"</option>
      }
    </Choice>
    some(:request) => <Choice label="Which request?" name="source.request">
      for request in requests {
        <option value="{request.number}">"{request.reference}, {request.account}"</option>
      }
    </Choice>
    none => <p class="muted">
      "If it reached you in any other way, don't add it. Ask a trusted contact for it."
    </p>
  }
}

view Choice(label: Str, children: view(), ...select) {
  <div>
    <label>
      {label}
      <select required ...><option value="">"Choose…"</option> children()</select>
    </label>
  </div>
}

pub view RetireDialog(supplier_id: Str, contact: ShownContact, on.close) {
  <FormDialog title="Retire {contact.details.name}?" on.close={on.close()}>
    <form
      on.submit={
        await Server.contacts.retire(supplier_id, contact.id, form)
        on.close()
      }
    >
      <p>
        "They won't be able to confirm or introduce anyone again. What they've already confirmed stands, so if you doubt it, a controller should send it back."
      </p>
      <LongField label="Reason" name="reason" required/>
      <footer>
        <CancelButton on.click={on.close()}/>
        <button class="danger">"Retire contact"</button>
      </footer>
    </form>
  </FormDialog>
}
