// A contact, with the chain of introductions that leads to them.
import icons { Icon }
import locale
import ../../share/cases { Warning }
import ../../src/directory { ShownContact }
import ../../src/tracing { Link }

// The children are its buttons.
pub view ContactCard(contact: ShownContact, children: view()) {
  live person = contact.details

  <li class="contact">
    <div class="row">
      <strong>{@person.name}</strong>
      <span class="muted">{@person.job_title}</span>
      <span class="end badge {contact.standing.tone}">{contact.standing.title}</span>
    </div>
    <div class="row">
      if contact.standing is :safe and Href.tel(@person.phone) is some(dial) {
        <a class="phone" href={dial}><Icon name={icons.phone}/>{@person.phone}</a>
      } else {
        <span class="phone muted"><Icon name={icons.phone_off}/>{@person.phone}</span>
      }
      <span class="end row">children()</span>
    </div>
    <ol class="chain" aria-label="How we know {@person.name}">
      for i, link in contact.chain key i { <li><LinkChip link={link}/></li> }
    </ol>
    <small class="muted">
      <span class="explanation">{contact.explanation}</span>
      " Added by {contact.added_by} on {locale.moment_date(contact.added_at)}."
      if not @person.note.is_blank() { " “{@person.note}”" }
    </small>
    <WarningList warnings={contact.warnings}/>
  </li>
}

view LinkChip(link: Link) {
  live is_broken = link.stage is some(stage) and stage is not :released

  <span class="link-chip" class.anchor={link.source is :independent(_)} class.broken={@is_broken}>
    <LinkIcon link={link}/>
    {link.label}
  </span>
}

pub view LinkIcon(link: Link) {
  match link.source {
    :independent(_) => <Icon name={icons.shield_check}/>
    :request(_) => <Icon name={icons.mail}/>
    :contact(_) => <Icon name={icons.user}/>
  }
}

pub view WarningList(warnings: [Warning]) {
  if warnings.is_empty() { return }
  <ul class="warnings">
    for i, warning in warnings key i {
      <li class.serious={warning.is_serious}>
        <Icon
          name={if warning.is_serious { icons.octagon_alert } else { icons.triangle_alert }}
          class={if warning.is_serious { "danger" } else { "warning" }}
        />
        {warning.text}
      </li>
    }
  </ul>
}
