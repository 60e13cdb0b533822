// Who did what, and when.
import icons { Icon }
import locale
import ../../src/activity { Entry }

pub view Timeline(entries: [Entry], names_supplier: Bool = false) {
  <ol class="timeline">
    for entry in entries {
      <li>
        <EntryIcon entry={entry}/>
        <div>
          <p><strong>{entry.by}</strong> " {entry.text}"</p>
          if not entry.note.is_blank() { <q>{entry.note}</q> }
          <small class="muted">
            if names_supplier {
              <a href="/suppliers/{entry.supplier_id}">{entry.supplier}</a> " · "
            }
            {locale.date_time(entry.at)}
          </small>
        </div>
      </li>
    }
  </ol>
}

const first_shown = 6

// The children go above the entries.
pub view HistoryPanel(entries: [Entry], children: view()) {
  var shows_all = false
  live count = if @shows_all { entries.size } else { min(entries.size, first_shown) }

  <section class="panel">
    <h2>"History"</h2>
    children()
    <Timeline entries={entries[..@count]}/>
    if @count < entries.size {
      <button class="ghost small" on.click={@shows_all = true}>"Show all {entries.size}"</button>
    }
  </section>
}

pub view NoteForm(number: Int) {
  <form
    class="row"
    on.submit={
      await Server.activity.add_note(number, form)
      form.reset()
    }
  >
    <div>
      <input
        name="remark"
        aria-label="New note"
        placeholder="Add a note"
        required
        autocomplete="off"
      />
    </div>
    <button>"Add"</button>
  </form>
}

view EntryIcon(entry: Entry) {
  <span class="marker {entry.kind.name}-marker">
    match entry.kind {
      :supplier => <Icon name={icons.factory}/>
      :contact => <Icon name={icons.user}/>
      :request => <Icon name={icons.mail}/>
      :call => <Icon name={icons.phone}/>
      :release => <Icon name={icons.check}/>
      :hold => <Icon name={icons.lock}/>
      :close => <Icon name={icons.x}/>
      :fraud => <Icon name={icons.octagon_alert}/>
      :note => <Icon name={icons.message_square}/>
    }
  </span>
}
