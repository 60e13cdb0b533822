// Reading the history, newest first, and adding a note to it.
import server/backend { Tx, User }
import ../share/references { reference }
import ./access
import ./account
import ./details { Reason }
import ./history
import ./state { Event, EventKind, Logged, State }

pub data Entry {
  key id: Text,
  supplier_id: Text,
  supplier: Text,
  kind: EventKind,
  by: Text,
  at: Moment,
  text: Text,
  note: Text,
}

// `next` is what to pass as `before` for the following page.
pub data EntryPage { entries: List<Entry>, next: Text? }

const page_size = 50

export query all(user: User, db: State, before: Text?) -> EntryPage {
  page = access.history_page(db, user, before else "", page_size)
  EntryPage {
    entries: page.items.map(((key, logged)) => entry(db, user, key, logged)),
    next: page.next,
  }
}

export query of_supplier(user: User, db: State, supplier_id: Text) -> List<Entry> {
  access.history_of(db, user, supplier_id).map(((key, logged)) => entry(db, user, key, logged))
}

export query of_request(user: User, db: State, number: Int) -> List<Entry> {
  access.history_of(db, user, access.supplier_of(db, user, number).id)
    .filter(((_, logged)) => logged.event.request == number)
    .map(((key, logged)) => entry(db, user, key, logged))
}

export mutation add_note(user: User, edit db: State, edit tx: Tx, number: Int, remark: Reason) {
  access.permit(tx, :comment)
  supplier = access.supplier_of(db, user, number)
  event = Event {
    kind: :note,
    text: "wrote a note on {reference(number)}",
    request: number,
    note: remark,
  }

  history.add(edit db, edit tx, supplier.id, event)
}

fn entry(db: State, user: User, key: (Text, Text), logged: Logged) -> Entry {
  (supplier_id, id) = key
  Entry {
    id,
    supplier_id,
    supplier: access.supplier(db, user, supplier_id).profile.name,
    kind: logged.event.kind,
    by: account.name_of(db, logged.stamp.by),
    at: logged.stamp.at,
    text: logged.event.text,
    note: logged.event.note,
  }
}
