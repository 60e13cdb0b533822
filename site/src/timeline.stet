// Who did what, and when.
import icons { Icon }
import locale
import ../../share/references { run_reference }
import ../../src/activity { Entry }
import ../../src/run_steps { Deed }
import ../../src/state { EventKind }

pub view Timeline(entries: [Entry], names_subject: Bool = false) {
  <ol class="timeline">
    for entry in entries {
      <li>
        match entry.subject {
          :supplier(_, _, kind) => <EventIcon kind={kind}/>
          :run(_, deed) => <DeedIcon deed={deed}/>
        }
        <div>
          <p><strong>{entry.by}</strong> " {entry.text}"</p>
          if not entry.note.is_blank() { <q>{entry.note}</q> }
          <small class="muted">
            if names_subject {
              match entry.subject {
                :supplier(id, name, _) => <a href="/suppliers/{id}">{name}</a>
                :run(number, _) => <a href="/runs/{number}">{run_reference(number)}</a>
              }
              " · "
            }
            {locale.date_time(entry.at)}
          </small>
        </div>
      </li>
    }
  </ol>
}

const first_shown = 6

// The children go above the entries.
pub view HistoryPanel(entries: [Entry], children: view()) {
  var shows_all = false
  live count = if @shows_all { entries.size } else { min(entries.size, first_shown) }

  <section class="panel">
    <h2>"History"</h2>
    children()
    <Timeline entries={entries[..@count]}/>
    if @count < entries.size {
      <button class="ghost small" on.click={@shows_all = true}>"Show all {entries.size}"</button>
    }
  </section>
}

pub view NoteForm(number: Int) {
  <form
    class="row"
    on.submit={
      await Server.activity.add_note(number, form)
      form.reset()
    }
  >
    <div>
      <input
        name="remark"
        aria-label="New note"
        placeholder="Add a note"
        required
        autocomplete="off"
      />
    </div>
    <button>"Add"</button>
  </form>
}

view EventIcon(kind: EventKind) {
  <span class="marker {kind.name}-marker">
    match kind {
      :supplier => <Icon name={icons.factory}/>
      :contact => <Icon name={icons.user}/>
      :request => <Icon name={icons.mail}/>
      :call => <Icon name={icons.phone}/>
      :release => <Icon name={icons.check}/>
      :hold => <Icon name={icons.lock}/>
      :close => <Icon name={icons.x}/>
      :fraud => <Icon name={icons.octagon_alert}/>
      :note => <Icon name={icons.message_square}/>
    }
  </span>
}

view DeedIcon(deed: Deed) {
  <span class="marker" class.approval-marker={deed is :approved(_, _)}>
    match deed {
      :loaded(_) => <Icon name={icons.upload}/>
      :approved(_, _) => <Icon name={icons.banknote}/>
      :cancelled(_) => <Icon name={icons.ban}/>
    }
  </span>
}
