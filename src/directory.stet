// A supplier's contacts, as the page shows them.
import server/backend { User }
import ../share/cases { Warning }
import ./access
import ./account
import ./details { ContactDetails }
import ./state { State, Supplier }
import ./tracing { Link, Standing, Topic }
import ./warnings

pub data ShownContact {
  key id: Int,
  details: ContactDetails,
  standing: Standing,
  explanation: Text,
  chain: List<Link>,
  warnings: List<Warning>,  // A contact who isn't safe has only those about a retired number.
  is_retired: Bool,
  added_by: Text,
  added_at: Moment,
}

pub data Directory { contacts: List<ShownContact>, links: List<Link> }

export query of_supplier(user: User, db: State, supplier_id: Text) -> Directory {
  supplier = access.supplier(db, user, supplier_id)
  Directory {
    contacts: shown_contacts(db, user, supplier, none),
    links: tracing.all_links(supplier.register),
  }
}

// `about` is the request that someone would be phoning about.
pub fn shown_contacts(
  db: State,
  user: User,
  supplier: Supplier,
  about: Int?,
) -> List<ShownContact> {
  topic = about.map(number => Topic(supplier.register, number))
  var shown = List<ShownContact>()
  for id, contact in supplier.register.contacts {
    standing = tracing.standing(supplier.register, id, topic)
    shown.push(ShownContact {
      id,
      details: contact.details,
      standing,
      explanation: tracing.explain(supplier.register, id, topic),
      chain: tracing.chain(supplier.register, id),
      warnings: if standing is :safe {
        warnings.of_contact(db, user, supplier, id, about)
      } else {
        warnings.about_retired_number(supplier.register, id)
      },
      is_retired: contact.is_retired,
      added_by: account.name_of(db, contact.added.by),
      added_at: contact.added.at,
    })
  }

  shown
}
