// The history of each supplier. A mutation that changes one has to say here what it did.
import server/backend { Tx }
import ./register { Outcome, Stamp }
import ./state { Event, EventKind, State, Supplier }

pub fn stamp(tx: Tx) -> Stamp { Stamp { by: tx.user_id, at: tx.now } }

pub fn save(edit db: State, edit tx: Tx, supplier: Supplier, event: Event) {
  db.suppliers.put(supplier.id, supplier)
  add(edit db, edit tx, supplier.id, event)
}

pub fn add(edit db: State, edit tx: Tx, supplier_id: Str, event: Event) {
  claim has_new(old db, db, supplier_id, event.kind, event.request)

  db.history.insert((supplier_id, tx.new_id()), state.Logged { event, stamp: stamp(tx) })
}

pub table wording(outcome: Outcome) -> Str {
  :confirmed => "they confirmed it"
  :mismatch  => "they gave a different account"
  :denied    => "they denied asking for it"
  :no_answer => "there was no answer"
}

// ## For proofs

pub spec fn has_new(
  before: State,
  after: State,
  supplier_id: Str,
  kind: EventKind,
  request: Int?,
) -> Bool {
  any key: (Text, Text) {
    key.0 == supplier_id
      and before.history.row(key) is none
      and after.history.row(key) is some(logged)
      and logged.event.kind == kind
      and logged.event.request == request
  }
}

pub spec fn only_grew(before: State, after: State, by: Stamp) -> Bool {
  every key: (Text, Text) {
    identical(after.history.row(key), before.history.row(key))
      or (before.history.row(key) is none and after.history.row(key)?.stamp == by)
  }
}

pub spec fn tells(db: State, key: (Text, Text), kind: EventKind, request: Int) -> Bool {
  db.history.row(key) is some(logged)
    and logged.event.kind == kind
    and logged.event.request == request
}
