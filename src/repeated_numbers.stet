// Listing a phone number that's listed already. It doesn't become safe by being entered again. But
// a request may well quote the real switchboard, so a clerk who had no hand in the number can vouch
// for it, by finding it in an independent source. `Register.bases` traces trust through repeats.
//
// Two checks can refuse an entry, and both stop a clerk vouching for their open request's number.
// - `is_doubtful` goes by trust, so it applies only while none of the number's entries is trusted.
//   It alone refuses a trusted source that isn't independent, and a clerk who only relisted the
//   number under such a source.
// - `vouches_for_own_number` goes by who brought the number in. It alone still refuses them once
//   the number is trusted, because its request is released or someone else has vouched for it.
import ./contact_specs { had_a_hand_in, has_unproven_line, is_self_vouched, is_vouched_for }
import ./register { Contact, Register, origin }
import ./soundness { chain_start }

// Whether the number is listed only for untrusted contacts, and this entry doesn't vouch for it.
pub fn is_doubtful(register: Register, contact: Contact) -> Bool {
  claim result == (has_unproven_line(register, contact) and not is_vouched_for(register, contact))

  entries = register.entries_on(contact.line())
  if entries.is_empty() or entries.any(id => register.trusts(id)) { return false }
  contact.source is not :independent(_)
    or entries.any(id => brought_in(register, id, contact.added.by))
}

// An entry from an independent source outlasts any verdict on the requests that gave its number, so
// it takes another clerk even while they're released.
pub fn vouches_for_own_number(register: Register, contact: Contact) -> Bool {
  claim result == is_self_vouched(register, contact)

  if contact.source is not :independent(_) { return false }
  entries = register.entries_on(contact.line())
  for done, id in entries {
    invariant every earlier in entries[..done] {
      chain_start(register.contacts, earlier) is not :independent
        and not had_a_hand_in(register, earlier, contact.added.by)
    }

    if origin(register.contacts, id) is :independent { return false }
    if brought_in(register, id, contact.added.by) { return true }
  }

  false
}

fn brought_in(register: Register, id: Int, clerk: Str) -> Bool {
  register.contacts[id].added.by == clerk
    or (origin(register.contacts, id) is :request(number)
      and register.requests.get(number)?.entered.by == clerk)
}

// A number's first entry from an independent source, and the requests that it was known from.
pub data Vouching { entry: Int, givers: Set<Int> }

// A number that was on file before any request gave it has none.
pub fn vouchings_by_line(register: Register) -> Map<Text, Vouching> {
  var on_file = Set<Text>(), givers = Map<Text, Set<Int>>(), vouchings = Map<Text, Vouching>()
  for entry, basis in register.bases() {
    contact = register.contacts[entry]
    line = contact.line()
    if basis is :independent { on_file.add(line) }
    if basis is :request(giver) and not on_file.has(line) {
      givers.get_or_insert(line, Set()).add(giver)
    }

    // Only the first vouching counts, so listing the number again doesn't shed its warning.
    if contact.source is not :independent(_) or vouchings.has(line) { continue }
    if givers.get(line) is some(so_far) { vouchings[line] = Vouching { entry, givers: so_far } }
  }

  vouchings
}
