// One supplier: whether it may be paid, whom it's safe to phone, and what has happened to it.
import icons { Icon }
import locale
import ../../share/references { reference }
import ../../src/account
import ../../src/requests { RequestRow }
import ../../src/suppliers { SupplierPage }
import ./contact_card { WarningList }
import ./layout { Shell }
import ./parts { AccountFacts, HoldBadge, NewRequestLink, StageBadge }
import ./supplier_forms { RenameDialog }
import ../../src/directory
import ./contacts_panel { ContactsPanel, TrustTree }
import ../../src/activity
import ./timeline { HistoryPanel }

view SupplierScreen(id: Text) at "/suppliers/{id}" in Shell {
  live me = await Server.account.me()
  live supplier = await Server.suppliers.one(id)
  live known = await Server.directory.of_supplier(id)
  live entries = await Server.activity.of_supplier(id)
  var is_renaming = false

  <title>{@supplier.profile.name}</title>
  <header>
    <hgroup>
      <h1>{@supplier.profile.name}</h1>
      <p class="row">
        {@supplier.profile.vendor_number} <HoldBadge is_on_hold={@supplier.is_on_hold}/>
      </p>
    </hgroup>
    if @me.may.has(:enter) {
      <button class="ghost" on.click={@is_renaming = true}>"Rename"</button>
      <NewRequestLink href="/new-request?supplier={id}"/>
    }
  </header>
  if @supplier.is_on_hold { <HoldNotice requests={@supplier.requests}/> }
  <div class="with-aside">
    <div class="panels">
      <ContactsPanel supplier={@supplier} contacts={@known.contacts} may={@me.may}/>
      // The key opens each branch again when a contact is added or a request moves.
      if not @known.links.is_empty() {
        <TrustTree directory={@known} key={@known.links.count(it => it.parent is not none)}/>
      }
    </div>
    <div class="panels">
      <AccountOnRecord supplier={@supplier}/>
      <Requests requests={@supplier.requests}/>
      <HistoryPanel entries={@entries}/>
    </div>
  </div>
  if @is_renaming {
    <RenameDialog supplier={@supplier} on.close={@is_renaming = false}/>
  }
}

view HoldNotice(requests: [RequestRow]) {
  live open = requests.filter(it => it.stage.is_open).map(it => copy it.reference)

  <div class="alert warning hold-notice">
    <Icon name={icons.lock}/>
    <p><strong>"Don't pay this supplier. "</strong> "Still open: {@open.join(", ")}."</p>
  </div>
}

view AccountOnRecord(supplier: SupplierPage) {
  <section class="panel account-on-record">
    <h2>
      if supplier.is_on_hold { "Account on record" } else { "Account to pay" }
    </h2>
    <WarningList warnings={supplier.warnings}/>
    <AccountFacts account={supplier.account}/>
    <p class="muted">
      match supplier.change_in_force {
        some(number) => "It was set by {reference(number)}."
        none => "This is the supplier's first account."
      }
    </p>
  </section>
}

view Requests(requests: [RequestRow]) {
  <section class="panel">
    <h2>"Change requests"</h2>
    if requests.is_empty() {
      <p class="muted">"Nobody has asked to change this supplier's account."</p>
    }
    <ul class="list requests">
      for request in requests {
        <li>
          <div>
            <a href="/requests/{request.number}">"{request.reference} · {request.account}"</a>
            <small>"Received {locale.date(request.received)}"</small>
          </div>
          <StageBadge stage={request.stage}/>
        </li>
      }
    </ul>
  </section>
}
