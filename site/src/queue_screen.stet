// The first screen: what's open, with what this person can do next at the top.
import icons { Icon }
import widgets/relative_time { RelativeTime }
import ../../src/account
import ../../src/queue { Queue, Waiting }
import ./layout { Shell }
import ./parts { NewRequestLink, StageBadge }

view QueueScreen() at "/" in Shell {
  live me = await Server.account.me()
  live open = await Server.queue.open()

  // A request only ever waits for a call or a decision, so auditors and admins never have a turn.
  live takes_steps = @me.may.has(:call) or @me.may.has(:decide)

  <title>"Queue"</title>
  <header>
    <hgroup>
      <h1>"Queue"</h1>
      <p>"Each of these holds a supplier's payments until a controller decides on it."</p>
    </hgroup>
    if @me.may.has(:enter) { <NewRequestLink href="/new-request"/> }
  </header>
  if @open.supplier_count == 0 {
    <GettingStarted/>
    return
  }
  <Figures open={@open}/>
  <div class="panels">
    if @takes_steps {
      <WaitingList
        title="Your turn"
        items={@open.mine}
        if_empty="Nothing is waiting for you."
        class="mine"
      />
    }
    <WaitingList
      title={if @takes_steps { "Waiting for others" } else { "Open requests" }}
      items={@open.others}
      if_empty="There are none."
      class="others"
    />
  </div>
}

view Figures(open: Queue) {
  live stages = (open.mine + open.others).map(waiting => waiting.request.stage)

  <dl class="stats">
    <div><dt>"Suppliers on hold"</dt><dd>"{open.on_hold_count} of {open.supplier_count}"</dd></div>
    <div>
      <dt>"Need a call"</dt><dd>"{@stages.count(it => it is :needs_call | :back_on_hold)}"</dd>
    </div>
    <div><dt>"Need release"</dt><dd>"{@stages.count(it => it is :needs_release)}"</dd></div>
    <div><dt>"Denied by a contact"</dt><dd>"{@stages.count(it => it is :disputed)}"</dd></div>
  </dl>
}

view WaitingList(title: Str, items: [Waiting], if_empty: Str, ...section) {
  <section class="panel" ...>
    <h2>{title}</h2>
    if items.is_empty() { <p class="muted">{if_empty}</p> }
    <ul class="list">
      for waiting in items key waiting.request.number { <WaitingRow waiting={waiting}/> }
    </ul>
  </section>
}

view WaitingRow(waiting: Waiting) {
  live request = waiting.request

  <li class="waiting">
    <div>
      <a href="/requests/{@request.number}">"{@request.supplier} · {@request.reference}"</a>
      <small>
        "To {@request.account} · entered by {@request.entered_by} "
        <RelativeTime at={waiting.since} is_past/>
      </small>
      if waiting.warnings.first() is some(first) {
        <small class="first-warning">
          <Icon
            name={icons.triangle_alert}
            class={if first.is_serious { "danger" } else { "warning" }}
          />
          " {first.text}"
          if waiting.warnings.size > 1 { " And {waiting.warnings.size - 1} more." }
        </small>
      }
    </div>
    if waiting.has_nobody_to_phone { <span class="badge danger">"Nobody to phone"</span> }
    <StageBadge stage={@request.stage}/>
  </li>
}

view GettingStarted() {
  <section class="panel long-form">
    <h2>"Getting started"</h2>
    <ol class="script">
      <li>"An admin invites at least two clerks and a controller."</li>
      <li>"A clerk adds each supplier, with the account that you pay today."</li>
      <li>"A clerk adds a contact for each, from an independent source such as its contract."</li>
    </ol>
    <p>
      "When a request to change an account arrives, one clerk enters it, another phones a trusted contact, and a controller releases it."
    </p>
  </section>
}
