// The history of each supplier. A mutation that changes one has to say here what it did.
import server/backend { Tx }
import ./register { Stamp }
import ./state { Event, State, Supplier }

pub fn stamp(tx: Tx) -> Stamp { Stamp { by: tx.user_id, at: tx.now } }

pub fn save(edit db: State, edit tx: Tx, supplier: Supplier, event: Event) {
  db.suppliers.put(supplier.id, supplier)
  add(edit db, edit tx, supplier.id, event)
}

pub fn add(edit db: State, edit tx: Tx, supplier_id: Str, event: Event) {
  db.history.insert((supplier_id, tx.new_id()), state.Logged { event, stamp: stamp(tx) })
}
