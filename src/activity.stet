// Reading the history and the payment runs' steps, newest first, and adding a note to the history.
import server/backend { Tx, User }
import ../share/references { reference }
import ./access
import ./account
import ./activity_pages { Cursor }
import ./details { Reason }
import ./history
import ./run_steps { Deed, Order, Step }
import ./state { Event, EventKind, Logged, State }

pub type Subject = supplier(id: Text, name: Text, kind: EventKind) | run(number: Int, deed: Deed)

pub data Entry { key id: Text, subject: Subject, by: Text, at: Moment, text: Text, note: Text }

// `next` is what to pass as `before` for the following page.
pub data EntryPage { entries: List<Entry>, next: Text? }

const page_size = 50

export query all(user: User, db: State, before: Text?) -> EntryPage {
  start = Cursor.read(before else "")
  events = access.latest_events(db, user, start?.event, page_size + 1)
  steps = access.latest_steps(db, user, start?.steps_below, page_size + 1)
  page = activity_pages.cut(events, steps, start?.steps_below, page_size)
  EntryPage {
    entries: page.rows.map(row => match row {
      :event((key, logged)) => entry(db, user, key, logged)
      :step((order, step)) => run_entry(db, order, step)
    }),
    next: page.next.map(cursor => cursor.text()),
  }
}

export query of_supplier(user: User, db: State, supplier_id: Text) -> List<Entry> {
  access.history_of(db, user, supplier_id).map(((key, logged)) => entry(db, user, key, logged))
}

export query of_request(user: User, db: State, number: Int) -> List<Entry> {
  access.history_of(db, user, access.supplier_of(db, user, number).id)
    .filter(((_, logged)) => logged.event.request == number)
    .map(((key, logged)) => entry(db, user, key, logged))
}

export mutation add_note(user: User, edit db: State, edit tx: Tx, number: Int, remark: Reason) {
  access.permit(tx, :comment)
  supplier = access.supplier_of(db, user, number)
  event = Event {
    kind: :note,
    text: "wrote a note on {reference(number)}",
    request: number,
    note: remark,
  }

  history.add(edit db, edit tx, supplier.id, event)
}

fn entry(db: State, user: User, key: (Text, Text), logged: Logged) -> Entry {
  (supplier_id, id) = key
  name = access.supplier(db, user, supplier_id).profile.name
  Entry {
    id,
    subject: :supplier(supplier_id, name, logged.event.kind),
    by: account.name_of(db, logged.stamp.by),
    at: logged.stamp.at,
    text: logged.event.text,
    note: logged.event.note,
  }
}

fn run_entry(db: State, order: Order, step: Step) -> Entry {
  (_, number, position) = order
  Entry {
    id: "{number}-{position}",
    subject: :run(number, step.deed),
    by: account.name_of(db, step.stamp.by),
    at: step.stamp.at,
    text: step.deed.wording(number),
    note: if step.deed is :cancelled(reason) { reason } else { "" },
  }
}
