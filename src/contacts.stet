// Adding and retiring a supplier's contacts.
import calls
import server/backend { Tx, User }
import ./access
import ./details { ContactDetails, Reason }
import ./history
import ./register { Contact, Source }
import ./soundness { is_sound }
import ./state { Event, State, Supplier }
import ./steps
import ./tracing

export mutation add(
  user: User,
  edit db: State,
  edit tx: Tx,
  supplier_id: Text,
  source: Source,
  contact: ContactDetails,
) {
  access.permit(tx, :enter)
  var supplier = access.supplier(db, user, supplier_id)
  if source is :independent(_) and contact.note.is_blank() {
    fail calls.invalid(
      "Say where you found the number, so that others can check it.",
      field: "contact.note",
    )
  }

  introduce(edit db, edit tx, edit supplier, source, contact)
  db.suppliers.put(supplier.id, supplier)
}

// The caller saves the supplier.
pub fn introduce(
  edit db: State,
  edit tx: Tx,
  edit supplier: Supplier,
  source: Source,
  person: ContactDetails,
) {
  // State.rules asks that a register stays sound. Saying so here spares its proof a search through
  // this function, for each mutation that calls it.
  claim if is_sound(old supplier.register) { is_sound(supplier.register) }

  contact = Contact { details: person, source, added: history.stamp(tx) }
  steps.add_contact(edit supplier.register, contact) catch refusal {
    fail calls.invalid(refusal.message)
  }

  history.add(edit db, edit tx, supplier.id, Event {
    kind: :contact,
    text: "added {person.name}, {person.phone} (source: {tracing.label(supplier.register, source)})",
    request: if source is :request(number) { number } else { none },
    note: person.note,
  })
}

export mutation retire(
  user: User,
  edit db: State,
  edit tx: Tx,
  supplier_id: Text,
  contact: Int,
  reason: Reason,
) {
  access.permit(tx, :retire)
  var supplier = access.supplier(db, user, supplier_id)
  steps.retire(edit supplier.register, contact) catch refusal {
    fail calls.invalid(refusal.message)
  }

  text = "retired {tracing.label(supplier.register, :contact(contact))}"
  history.save(edit db, edit tx, supplier, Event { kind: :contact, text, note: reason })
}
