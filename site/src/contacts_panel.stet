// A supplier's contacts, as a list and as a tree of introductions.
import icons { Icon }
import extra/tree_view
import extra/viewers/trees
import ../../src/access { Action }
import ../../src/directory { Directory, ShownContact }
import ../../src/register { Source }
import ../../src/suppliers { SupplierPage }
import ../../src/tracing { Link }
import ./contact_card { ContactCard, LinkIcon }
import ./contact_forms { NewContactDialog, RetireDialog }
import ./parts { StageBadge }

pub view ContactsPanel(supplier: SupplierPage, contacts: [ShownContact], may: [Action]) {
  var is_adding = false
  var retiring: ShownContact? = none

  <section class="panel">
    <div class="row">
      <h2>"Contacts"</h2>
      if may.has(:enter) {
        <button class="end small" on.click={@is_adding = true}>
          <Icon name={icons.plus}/>"New contact"
        </button>
      }
    </div>
    if not contacts.any(contact => contact.standing is :safe) {
      <p class="alert warning">
        "Nobody is safe to phone, so no change can be confirmed. A clerk should add a contact from an independent source."
      </p>
    }
    <ul class="contacts">
      for contact in contacts.sorted_by(it => Int(it.standing)) {
        <ContactCard contact={contact}>
          if may.has(:retire) and not contact.is_retired {
            <button
              class="ghost small"
              aria-label="Retire {contact.details.name}"
              on.click={@retiring = contact}
            >
              "Retire"
            </button>
          }
        </ContactCard>
      }
    </ul>
  </section>
  if @is_adding {
    <NewContactDialog supplier={supplier} known={contacts} on.close={@is_adding = false}/>
  }
  if @retiring is some(contact) {
    <RetireDialog supplier_id={supplier.id} contact={contact} on.close={@retiring = none}/>
  }
}

pub view TrustTree(directory: Directory) {
  live outline = trees.from_records(
    directory.links,
    link => trees.Item { id: node_id(link.source), label: link.label, starts_open: true },
    link => link.parent.map(source => node_id(source)),
  )
  live tree = tree_view.tree(@outline)

  <section class="panel">
    <hgroup>
      <h2>"Who introduced whom"</h2>
      <p>
        "A released request sits under the contact who confirmed it. Any other stands alone, and passes on no trust."
      </p>
    </hgroup>
    <tree_view.Rows tree={@tree} label="Introductions" class="trust-tree">
      view row(it) {
        <tree_view.TreeRow tree={@tree} row={it}>
          if directory.links.first_where(link => node_id(link.source) == it.id) is some(link) {
            <TreeNode link={link} contacts={directory.contacts}/>
          }
        </tree_view.TreeRow>
      }
    </tree_view.Rows>
  </section>
}

view TreeNode(link: Link, contacts: [ShownContact]) {
  <span class="tree-node">
    <LinkIcon link={link}/>
    <b>{link.label}</b>
    if link.stage is some(stage) {
      <StageBadge stage={stage}/>
    } else if link.source is :contact(id) and contacts.get(id) is some(contact) {
      <span class="status {contact.standing.tone}">{contact.standing.title}</span>
    }
  </span>
}

fn node_id(source: Source) -> Text {
  match source {
    :independent(evidence) => evidence.name
    :request(number) => "request-{number}"
    :contact(id) => "contact-{id}"
  }
}
