# Notes

## Open questions for the owner
None.

## Rules that must always hold
1. A contact that a request introduced can never confirm it, even through a chain of other contacts.
2. A confirmation only counts while its contact is trusted. A contact is trusted if their chain of
   introductions begins at an independent source, or at a request that is released. Listing a
   number again doesn't change where it came from: unless it has been found in an independent
   source, its later entries, and whoever they introduce, are only trusted while its first is.
3. Entering, confirming and releasing a change take three different people, even if roles change.
4. When a request is marked fraudulent, no change to the same account stays confirmed or released,
   for any supplier. Those go back on hold, and so does every change that relied on their contacts or
   the fraud's, however remotely. It touches no other change, and it can't be undone.
5. A supplier is on hold for as long as any of its requests is open.
6. A supplier's account is its first one, or else that of a released change.
7. Nobody can rewrite or remove a request, a call, a contact's number, or who introduced them.
8. Nobody acts in another person's name, or outside their role.
9. Every change to a supplier has an event that says what it was. The history is never rewritten.
10. Only controllers and auditors are shown a saved account number in full. Visitors see nothing.
11. A confirmation is a recorded call in which the caller typed the request's whole account number,
    and that no denial has followed.
12. A retired contact can't confirm or introduce anyone, and stays retired. What they did earlier
    stands.
13. A supplier keeps its vendor number for good, and no other supplier has it.
14. Whatever clerks do, they never lift a hold, and if they change a supplier's account on record,
    that supplier is left on hold. They can change it only by recording a denial.
15. A payment is approved or downloaded only while its supplier isn't on hold and its account is the
    one on record.
16. What was approved is never rewritten. A run is approved once at most, and never after it's
    cancelled. Nothing else about it changes, and none is removed.
17. Nothing in a run makes any difference to what a clerk or an admin is shown. Runs change no
    supplier, hold or supplier's history.
18. Going from Activity's newest page to its oldest never skips or repeats an entry, even if more is
    done meanwhile.
19. A run's entries in Activity agree with its page on who, when and how much.
20. The supplier search never offers or picks a supplier that doesn't match.
21. No clerk can vouch for a number that first came from a request that they entered. Vouching is
    entering it from an independent source, and it's the only way to enter a number as trusted while
    it's listed only for untrusted contacts. A clerk had a hand in an entry if they listed it, or
    entered the request at which its chain begins. Here a chain doesn't run on through released
    requests. They can't vouch if they had a hand in:
    - any entry of the number, while none is trusted; or
    - an entry from before any chain from an independent source had the number, whatever its
      request's status, and whoever else has vouched.
22. Closing a request and entering it again never hides that its account was denied, or that a vouched
    number came from it.

| Role | May |
|-|-|
| Clerk | Add and rename suppliers, add and retire contacts, enter requests, record calls, write notes |
| Controller | Release a change, send it back, close it or mark it fraudulent, retire contacts, write notes, and load, read, approve, cancel and download payment runs |
| Auditor | Only read, including payment runs, which they can't download |
| Admin | Invite people, give roles and disable accounts. Admins can read the register, but not change it |

## Other rules
### Suppliers and requests
- An account is an IBAN with the right check digits, or a bank code followed by an account number.
  Spacing and case don't matter.
- Check digits run from 02 to 98, so 00, 01 and 99 are wrong ones everywhere. An account that was saved
  with those stays saved, and on record, but a call can't match it. A run's line for it is Unreadable,
  even if it was loaded earlier, and one that was approved earlier stops that run's download. It takes
  a new request, for the right IBAN, to pay that supplier again. The two count as different numbers,
  so a fraud or a denial of the saved one isn't recognized in the right one.
- The account on record is that of the released request that was entered last.
- A mistyped vendor number can't be corrected. The supplier is added again under the right one, and
  the wrong row stays, with its number.
- The hold list has each vendor number as it was entered, less any spaces around it.
- The search in "Enter a request" lists the suppliers whose label, such as "Birch (V-200)", contains
  what's in the field, ignoring case and the spaces around it, but not accents. One with exactly that
  vendor number goes first, and the rest keep their order. If none matches, it says so, and Enter picks
  nobody. An empty field lists everyone, and one that holds a chosen supplier lists only that one.
- A request is refused if it's dated in the future, if an open request for that supplier asks for the
  same account, or if its text, its sender, or its contact's name, job title or note has the last
  eight characters of that account's number, whatever spaces or marks are between them. So is any
  account, including a supplier's first, whose holder or bank has them. Other texts aren't checked,
  since a clerk could then test guesses without leaving a trace.
- A mistaken request is closed by a controller and entered again. A released one has to be sent back
  or denied first. A closed one can't be reopened, but can still be marked fraudulent.
  Until then its contacts don't count as first entries, so the corrected request can give them again.
- A request's steps are headed "Confirm by phone" and "Release" until they're done.

### Contacts and calls
- A contact from an independent source needs a note of where the number was found. One clerk's word
  on that is enough.
- A number can confirm the request that first gave it only under an entry from an independent source.
- Retiring a contact doesn't retire their number, since people share switchboards. Each other contact
  of that supplier who has the number gets a mild caution that names the retired one.
- A second clerk also records calls that get another number or no answer, while the request is open.
- Any clerk can record a denial of an open or released request, by any contact who could confirm it
  and would be trusted without its release. So if CR-1 names Mal, who confirms CR-2, which names Nia,
  neither can deny CR-1. A denial cancels any confirmation or release, and no call can confirm the
  request until a controller sends it back. The page shows what it will undo, but it's never refused
  because that has changed since.

### Decisions
- Sending a released change back, or recording its denial, also puts the changes that relied on it
  back on hold. Each needs a new call and a new release.
- Only a fraud spreads by account, and only at the moment that it's marked. It holds a change even if
  that has been replaced, and each one's page and history say why. A change to its account can be
  confirmed again, and released with a reason. One that merely relied on such a change needs a reason
  only if it has a serious warning of its own. A change that an earlier version's verdict left
  released stays so, with no warning, but a run stops payments to it.
- A decision is refused if the request's status, calls or warnings, or what sending it back would undo,
  have changed since the controller looked. Only a verdict of fraud also depends on the list of all
  that a fraud will hold, by supplier's name.
- A request's contacts are only those that it introduced. Someone who merely confirmed a fraud stays
  "Safe to phone", with a caution, until they're retired. The changes to other accounts that they
  confirmed stand, and whoever they introduced gets no caution. The same goes for a number that a
  fraud gave, if it was on file first or has been found in an independent source, since fakes quote
  real ones.
- Escape keeps what was typed in a decision's dialog, or the one that cancels a run, until the
  controller leaves that page. Each dialog has its own text. Its Cancel or Keep button discards that.

### Warnings
- Releasing a change that has a serious warning takes a written reason. A warning undoes no
  confirmation or release.
- **A vouched number.** Where a clerk vouched for a number that was known only from requests, every
  change that's confirmed through that entry, at any depth, has a serious warning that names each of
  those requests while it isn't released, even if it was when they vouched. For a closed request,
  that's for good. Later entries of the number carry the warning too, so listing it again doesn't shed
  that. The exception is a later request's own contact, who gets none about a request that's closed.
  Only an open request's page has "Warning signs", so a released one shows this warning under its
  confirming contact, unless they've been retired.
- **A denied account.** An open request has a serious warning for each other request of that supplier,
  for the same account, that a contact has denied, whatever became of it. It names that request and
  everyone who denied it. A mismatch isn't carried over, since that's how typos are found.
- **The caller's own contact.** A change has a serious warning if its caller added the confirming
  contact, or anyone in that contact's chain, after the request was entered. That's the whole chain
  that the page shows, which runs on through released requests.
- **A first account** isn't held by a fraud. While its number is the one on record, its supplier's page
  has a serious warning that names each fraud that asked for it.

### Payment runs
- A file is comma-separated. Its header has "Vendor number", "Account" and "Amount" once each, in any
  order or case, with any spaces around them. It's refused whole if it has a bad header, broken
  quotes or line ends, no payments, over 5,000 of them, readable or not, or over 2,000,000 bytes.
- The same file can be loaded twice, since one month's payments may equal the last. That makes two
  runs, and both can be approved.
- A byte order mark is ignored, and so is a line that's empty or only spaces. A line of commas is
  Unreadable. Line numbers count every line of the file, including those inside a quoted cell.
- A file that isn't UTF-8 is read as Latin-1, and its download has the same bytes in each cell.
- An amount is digits, and then perhaps a point and one or two more, above zero and below a billion.
  So "5.", ".5" and " 5" are Unreadable. There's one currency.
- Vendor numbers and accounts are compared as the register compares them. A line gets the first of
  these results that fits:
  1. **Unreadable:** it has the wrong number of cells, an invalid account or a bad amount.
  2. **Fraud's account:** a fraudulent request for any supplier asked for it, even if it's a first
     account. The exception is where the line's supplier has it on record by a change whose latest
     release came after all of those were marked. That goes by the history's order, not the clock.
  3. **Unknown supplier.**
  4. **On hold.**
  5. **Wrong account:** it isn't the one on record.
  6. **Pay.**
- A run's results follow the register until it's approved or cancelled. Either one fixes them.
- Any controller can approve a run's Pay lines, if it has any, even the one who loaded it. That's
  refused if any line's result isn't what they saw, including the requests that it names and the
  account on record that it shows. A supplier's new name doesn't count.
- The download has the header and the approved lines, with every cell as it was loaded. It has CR LF
  line ends, no byte order mark, and quotes only where they're needed. It's refused while any approved
  payment would be stopped, and works again once none would. Downloads aren't recorded.
- Cancelling takes a reason. It's refused if the run has been approved since the controller looked.
  A cancelled run's page doesn't say which payments would now be stopped.
- A downloaded run can be cancelled, since a bank may reject a file. That takes its payments off the
  lists for recalling money, and the dialog warns of it.
- Whatever a request's status, its page and its fraud dialog show controllers and auditors every
  approved payment to its account, for any supplier, leaving out cancelled runs. A change to that
  list never refuses a verdict.

### Activity
- Controllers and auditors get an entry for each loading, approval and cancellation of a run, which
  links to that run. They read "loaded PR-1, with 3 lines", "approved PR-1: 2 payments, for 150.30" and
  "cancelled PR-1", which has its reason as a note. A download or a refused step has no entry.
- Entries go by time, newest first. At one instant, runs go above the register's entries, and a later
  run above an earlier one. The register's entries always keep their order, and so do a run's own
  steps, even if the clock was set back between them.
- A page has 50 entries, and offers "Older" just when there are more for that reader.
