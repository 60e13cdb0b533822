# Notes

## Open questions for the owner
1. **Are a request's "contacts" only those that it introduced?** We assume so. Someone who merely
   confirmed a request that proved fraudulent stays on the list, with a caution beside their name,
   until a clerk or a controller retires them. The other changes that they confirmed stand. The same
   goes for a separately trusted contact whose number a fraud also gave, since fakes quote real ones.
2. **Should a second person approve each new contact?** For now, one clerk's word on where a contact
   came from is enough. The caller and the controller are cautioned if the contact is new.
3. **Should a new supplier's first account be confirmed too?** It isn't a change, so we assume that
   it was checked when the supplier was taken on.
4. **May the clerk who entered a request vouch for its phone number?** They can today, if it was
   another clerk who listed that number as the request's. The change then carries a serious warning.

## Rules that must always hold
1. A contact that a request introduced can never confirm it, even through a chain of other contacts.
2. A confirmation only counts while its contact is trusted. A contact is trusted if their chain of
   introductions begins at an independent source, or at a request that is released. Listing a
   number again doesn't change where it came from: unless it has been found in an independent
   source, its later entries, and whoever they introduce, are only trusted while its first is.
3. Entering, confirming and releasing a change take three different people, even if roles change.
4. Marking a request fraudulent puts every change that relied on its contacts back on hold, and then
   every change that relied on theirs. It touches no other change, and it can't be undone.
5. A supplier is on hold for as long as any of its requests is open.
6. A supplier's account is its first one, or else that of a released change.
7. Nobody can rewrite or remove a request, a call, a contact's number, or who introduced them.
8. Nobody acts in another person's name, or outside their role.
9. Every change to a supplier has an event that says what it was. The history is never rewritten.
10. Only controllers and auditors are shown a saved account number in full. Visitors see nothing.
11. A confirmation is a recorded call in which the caller typed the request's whole account number,
    and that no denial has followed.
12. A retired contact can't confirm or introduce anyone, and stays retired. What they did earlier
    stands.
13. A supplier keeps its vendor number for good, and no other supplier has it.

| Role | May |
|-|-|
| Clerk | Add and rename suppliers, add and retire contacts, enter requests, record calls, write notes |
| Controller | Release a change, send it back, close it or mark it fraudulent, retire contacts, write notes |
| Auditor | Only read |
| Admin | Invite people, give roles and disable accounts. Admins can read the register, but not change it |

## Other rules
- Nobody joins without an invitation.
- A contact belongs to one supplier.
- An account is an IBAN with the right check digits, or a bank code followed by an account number.
  Spacing and case don't matter, but the two forms of one account count as different numbers.
- A request is refused if it's dated in the future, if an open request for that supplier asks for the
  same account, or if its text, its sender, or its contact's name, job title or note has the last
  eight characters of that account's number, whatever spaces or marks are between them. So is any
  account, including a supplier's first, whose holder or bank has them.
- A mistaken request is closed by a controller and entered again. A released one has to be sent back
  before it can be closed. A closed one can't be reopened, but can still be marked fraudulent.
  Until then its contacts don't count as first entries, so the corrected request can give them again.
- Calls that get another number, a denial or no answer are recorded too, while the request is open.
- A denial cancels any confirmation, and no call can confirm the request until a controller sends it
  back.
- Sending a released change back also puts the changes that relied on it back on hold. Each needs a
  new call and a new release.
- The account on record is that of the released request that was entered last.
- Releasing a change that has a serious warning takes a written reason.
- A contact from an independent source needs a note of where the number was found.
- Two phone numbers count as the same if their last seven digits are.
- A number that's known only from a request that isn't released can be entered as trusted only by
  another clerk, from an independent source. No other second entry can confirm the request that
  first gave the number, and that one carries a serious warning, as does anyone whose trust comes
  through it.
