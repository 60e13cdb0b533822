// The form that enters a request.
import locale
import router
import widgets/combobox { Option, SearchableSelect }
import ../../src/access { Action }
import ../../src/account
import ../../src/details { Channel }
import ../../src/requests
import ../../src/suppliers
import ./contact_forms { ContactFields }
import ./layout { Field, Shell }
import ./parts { BankFields, CancelButton, LongField }

view NewRequestScreen(supplier: Text? = none) at "/new-request" in Shell {
  live me = await Server.account.me()
  live rows = await Server.suppliers.list()
  live options =
    @rows.map(row => Option { value: row.id, label: "{row.name} ({row.vendor_number})" })

  <title>"Enter a request"</title>
  <header>
    <hgroup>
      <h1>"Enter a request"</h1>
      <p>"Enter every request, even one that looks fake. The supplier goes on hold at once."</p>
    </hgroup>
  </header>
  if not @me.may.has(:enter) {
    <p class="alert">{Action.enter.refusal}</p>
  } else if @options.is_empty() {
    <p class="empty"><a href="/suppliers">"Add a supplier first."</a></p>
  } else {
    <RequestForm options={@options} initial={@options.first_where(it => it.value == supplier)}/>
  }
}

view RequestForm(options: [Option], initial: Option?) {
  // allow(unchecked-edit): This only adds a request.
  <form
    class="long-form"
    on.submit={
      number = await Server.requests.enter(form)
      router.push("/requests/{number}")
    }
  >
    <section class="panel">
      <h2>"What it asks for"</h2>
      <div>
        <label>
          "Supplier"
          <SearchableSelect
            name="supplier_id"
            options={options}
            initial={initial}
            mode={:auto_highlight}
            placeholder="Search by name or vendor number"
            required
          />
        </label>
      </div>
      <BankFields/>
    </section>
    <ArrivalFields/>
    <OwnContactFields/>
    <footer>
      <CancelButton on.click={router.return_to("/")}/>
      <button class="primary">"Enter and hold payments"</button>
    </footer>
  </form>
}

view ArrivalFields() {
  var today = locale.local_date(Clock.now())

  <section class="panel">
    <h2>"How it arrived"</h2>
    <div class="pair">
      <label>
        "By"
        <select name="arrival.channel">
          for channel in Channel.all key channel {
            <option value={channel.name}>{channel.title}</option>
          }
        </select>
      </label>
      <Field label="Received" name="arrival.received" type="date" value={@today} required/>
    </div>
    <Field label="Who it says it's from" name="arrival.sender" required autocomplete="off"/>
    <LongField
      label="What it says"
      name="arrival.note"
      placeholder="Leave out the account number, which the caller mustn't see."
    />
    <label>
      <input type="checkbox" name="arrival.is_urgent"/> "It presses for urgency or secrecy"
    </label>
  </section>
}

view OwnContactFields() {
  var names_someone = false

  <section class="panel">
    <hgroup>
      <h2>"Whom it says to phone"</h2>
      <p>
        "Record the number, so that nobody uses it to confirm this request. You can add more on the supplier's page."
      </p>
    </hgroup>
    <label><input type="checkbox" checked={edit @names_someone}/> "It gives a phone number"</label>
    if @names_someone { <ContactFields/> }
  </section>
}
