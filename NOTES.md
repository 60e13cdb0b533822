# Notes

## Open questions for the owner
Questions 1 to 5 can each leave a fraudster's account "Clear to pay". Please answer them before the
app is relied on for a payment run.

1. **Are a request's "contacts" only those that it introduced?** We assume so. Someone who merely
   confirmed a request that proved fraudulent stays "Safe to phone", with a caution beside their
   name, until they're retired. The other changes that they confirmed stand, and whoever they
   introduced gets no caution. The same goes for a number that a fraud gave, if it was on file
   first, has been found in an independent source, or is listed for another supplier, since fakes
   quote real ones. The alternative is to put all of those changes back on hold.
2. **Should a fraud also hold every other change to its account?** If a separate released request,
   for any supplier, asked for the same account, that account stays "Clear to pay" with no warning.
   Only open requests get one. The spec speaks only of contacts.
3. **Should a denial of a released change put it back on hold?** Today the call is refused, even if
   the release came while the clerk was on the phone. So is a denial that's heard by the clerk who
   entered the request. They can only write a note, which alerts nobody.
4. **Should a second person approve each new contact?** For now, one clerk's word on where a contact
   came from is enough, and the caller may add the very contact whom they phone. The controller gets
   a mild caution that the contact is new.
5. **Should a new supplier's first account be confirmed too?** It isn't a change, so we assume that
   it was checked when the supplier was taken on. But one clerk can add a second "Acme" with any
   account, under a vendor number that looks like the first one's, such as V100 for V-100.
6. **May the clerk who entered a request vouch for its phone number?** They can today, if it was
   another clerk who listed that number as the request's. The change then carries a serious warning.
7. **Should a mistyped vendor number be correctable, and by whom?** Nobody can change one, since
   that would move a hold or an account to another vendor. Add the supplier again under the right
   number. The wrong row stays, and keeps its number.
8. **Does retiring a contact retire their number?** No, since people share switchboards. A number
   that was retired as stolen can be listed again, and is then "Safe to phone" with no caution.
9. **Should later notes and contacts be checked for an account number?** They aren't, and nor is a
   phone number, so someone can show the caller the number by mistake. A check would let a clerk
   test guesses at the number without leaving a trace.
10. **What reads the hold list?** It's written for a spreadsheet, so a vendor number such as 00123 is
    listed as '00123 to keep its zeros. A lookup or an import that expects 00123 would miss the hold.
11. **Should other spellings of one number count as the same?** An IBAN and its domestic form don't,
    so an honest contact can cause a mismatch, and a fraud's account can return with no warning. Nor
    does a phone number with a digit added at its end.

## Rules that must always hold
1. A contact that a request introduced can never confirm it, even through a chain of other contacts.
2. A confirmation only counts while its contact is trusted. A contact is trusted if their chain of
   introductions begins at an independent source, or at a request that is released. Listing a
   number again doesn't change where it came from: unless it has been found in an independent
   source, its later entries, and whoever they introduce, are only trusted while its first is.
3. Entering, confirming and releasing a change take three different people, even if roles change.
4. Marking a request fraudulent puts every change that relied on its contacts back on hold, and then
   every change that relied on theirs. It touches no other change, and it can't be undone.
5. A supplier is on hold for as long as any of its requests is open.
6. A supplier's account is its first one, or else that of a released change.
7. Nobody can rewrite or remove a request, a call, a contact's number, or who introduced them.
8. Nobody acts in another person's name, or outside their role.
9. Every change to a supplier has an event that says what it was. The history is never rewritten.
10. Only controllers and auditors are shown a saved account number in full. Visitors see nothing.
11. A confirmation is a recorded call in which the caller typed the request's whole account number,
    and that no denial has followed.
12. A retired contact can't confirm or introduce anyone, and stays retired. What they did earlier
    stands.
13. A supplier keeps its vendor number for good, and no other supplier has it.

| Role | May |
|-|-|
| Clerk | Add and rename suppliers, add and retire contacts, enter requests, record calls, write notes |
| Controller | Release a change, send it back, close it or mark it fraudulent, retire contacts, write notes |
| Auditor | Only read |
| Admin | Invite people, give roles and disable accounts. Admins can read the register, but not change it |

## Other rules
- Nobody joins without an invitation.
- A contact belongs to one supplier.
- An account is an IBAN with the right check digits, or a bank code followed by an account number.
  Spacing and case don't matter, but the two forms of one account count as different numbers.
- A request is refused if it's dated in the future, if an open request for that supplier asks for the
  same account, or if its text, its sender, or its contact's name, job title or note has the last
  eight characters of that account's number, whatever spaces or marks are between them. So is any
  account, including a supplier's first, whose holder or bank has them.
- A mistaken request is closed by a controller and entered again. A released one has to be sent back
  before it can be closed. A closed one can't be reopened, but can still be marked fraudulent.
  Until then its contacts don't count as first entries, so the corrected request can give them again.
- Calls that get another number, a denial or no answer are recorded too, while the request is open.
- A denial cancels any confirmation, and no call can confirm the request until a controller sends it
  back.
- Sending a released change back also puts the changes that relied on it back on hold. Each needs a
  new call and a new release.
- The account on record is that of the released request that was entered last.
- Releasing a change that has a serious warning takes a written reason.
- A contact from an independent source needs a note of where the number was found.
- Two phone numbers count as the same if their last seven digits are.
- A number that's known only from a request that isn't released can be entered as trusted only by
  another clerk, from an independent source. No other second entry can confirm the request that
  first gave the number, and that one carries a serious warning, as does anyone whose trust comes
  through it.
