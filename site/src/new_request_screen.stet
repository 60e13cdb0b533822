// The form that enters a request.
import locale
import router
import unicode
import widgets/combobox { Option, SearchableSelect }
import ../../share/references { supplier_label }
import ../../src/access { Action }
import ../../src/account
import ../../src/details { Channel }
import ../../src/requests
import ../../src/suppliers { SupplierRow }
import ./contact_forms { ContactFields }
import ./layout { Field, Shell }
import ./parts { BankFields, CancelButton, LongField }

view NewRequestScreen(supplier: Text? = none) at "/new-request" in Shell {
  live me = await Server.account.me()
  live rows = await Server.suppliers.list()

  <title>"Enter a request"</title>
  <header>
    <hgroup>
      <h1>"Enter a request"</h1>
      <p>"Enter every request, even one that looks fake. The supplier goes on hold at once."</p>
    </hgroup>
  </header>
  if not @me.may.has(:enter) {
    <p class="alert">{Action.enter.refusal}</p>
  } else if @rows.is_empty() {
    <p class="empty"><a href="/suppliers">"Add a supplier first."</a></p>
  } else {
    <RequestForm rows={@rows} initial={@rows.first_where(it => it.id == supplier).map(option_for)}/>
  }
}

view RequestForm(rows: [SupplierRow], initial: Option?) {
  // allow(unchecked-edit): This only adds a request.
  <form
    class="long-form"
    on.submit={
      number = await Server.requests.enter(form)
      router.push("/requests/{number}")
    }
  >
    <section class="panel">
      <h2>"What it asks for"</h2>
      <SupplierField rows={rows} initial={initial}/>
      <BankFields/>
    </section>
    <ArrivalFields/>
    <OwnContactFields/>
    <footer>
      <CancelButton on.click={router.return_to("/")}/>
      <button class="primary">"Enter and hold payments"</button>
    </footer>
  </form>
}

view SupplierField(rows: [SupplierRow], initial: Option?) {
  var typed = ""
  live options = matching(rows, @typed)

  <div>
    <label>
      "Supplier"
      // The widget searches for "" once a supplier is chosen, so a click or a key that may open its
      // list again reads the field.
      <SearchableSelect
        name="supplier_id"
        options={@options}
        initial={initial}
        mode={:auto_highlight}
        no_options="No supplier matches that."
        placeholder="Search by name or vendor number"
        required
        on.search={@typed = value}
        on.click={@typed = value}
        on.keydown={@typed = value}
      />
    </label>
  </div>
}

// Enter picks the first, so that's the one with exactly this vendor number, if there is one.
fn matching(rows: [SupplierRow], typed: Str) -> List<Option> {
  wanted = unicode.name_key(typed)
  rows
    .filter(row => unicode.name_key(option_for(row).label).contains(wanted))
    .sorted_by(row => unicode.name_key(row.vendor_number) != wanted)
    .map(option_for)
}

fn option_for(row: SupplierRow) -> Option {
  Option { value: row.id, label: supplier_label(row.name, row.vendor_number) }
}

view ArrivalFields() {
  var today = locale.local_date(Clock.now())

  <section class="panel">
    <h2>"How it arrived"</h2>
    <div class="pair">
      <label>
        "By"
        <select name="arrival.channel">
          for channel in Channel.all key channel {
            <option value={channel.name}>{channel.title}</option>
          }
        </select>
      </label>
      <Field label="Received" name="arrival.received" type="date" value={@today} required/>
    </div>
    <Field label="Who it says it's from" name="arrival.sender" required autocomplete="off"/>
    <LongField
      label="What it says"
      name="arrival.note"
      placeholder="Leave out the account number, which the caller mustn't see."
    />
    <label>
      <input type="checkbox" name="arrival.is_urgent"/> "It presses for urgency or secrecy"
    </label>
  </section>
}

view OwnContactFields() {
  var names_someone = false

  <section class="panel">
    <hgroup>
      <h2>"Whom it says to phone"</h2>
      <p>
        "Record the number, so that nobody uses it to confirm this request. You can add more on the supplier's page."
      </p>
    </hgroup>
    <label><input type="checkbox" checked={edit @names_someone}/> "It gives a phone number"</label>
    if @names_someone { <ContactFields/> }
  </section>
}
